// What has to be true of a fork that's flattened, for claims to use.

import ../code { Block, Instruction, Predicate }
import ../meaning { Trace, are_dead }
import ../processor { Processor }
import ../report { Change }
import ./cost
import ./flatten
import ./fork { Fork }
import ./predicate_set { PredicateSet }
import ./walk { walk }

pub spec fn has_call(body: [Instruction]) -> Bool {
  any instruction in body { instruction.operation is :call(_) }
}

pub spec fn may_borrow(predicate: Predicate, processor: Processor) -> Bool {
  predicate < processor.predicate_count and not processor.reserved.has(predicate)
}

// A fork, the code that has replaced it, and the registers which that code could borrow.
pub data Flattening { fork: Fork, code: List<Instruction>, free: PredicateSet }

pub spec fn Flattening.keeps_the_rules(
  self,
  change: Change,
  blocks: [Block],
  processor: Processor,
) -> Bool {
  opaque

  @fork.is_in(blocks)
    and @has_the_same_effects(blocks)
    and @pays(change, blocks, processor)
    and @borrows_safely(blocks, processor)
    and every node in @fork.nodes[1..] { not has_call(blocks[node.block].body) }
}

pub spec fn Flattening.has_the_same_effects(self, blocks: [Block]) -> Bool {
  every start: Trace {
    start.run(@code).agrees(walk(@fork, blocks, start, @fork.nodes.size).trace, @free)
  }
}

// The change gives the true cost of the code, and no more than the true cost of the fork. A Change
// itself claims that the first is below the second.
pub spec fn Flattening.pays(self, change: Change, blocks: [Block], processor: Processor) -> Bool {
  require @fork.is_in(blocks)

  head = blocks[@fork.nodes[0].block]
  change.label == head.label
    and (head.exit is :branch(branch) and branch.profile?.runs == change.runs)
    and change.costs.flat.units == cost.price(@code, processor)
    and cost.costs_at_least(change.costs.branching, @fork, blocks, processor)
}

// All that's added to the fork's own instructions is logic that writes a free register. That's one
// which exists, isn't reserved, isn't named in the fork, and is dead at the join.
pub spec fn Flattening.borrows_safely(self, blocks: [Block], processor: Processor) -> Bool {
  (every instruction in @code {
    flatten.is_logic_on(instruction, @free) or flatten.is_from(instruction, @fork, blocks)
  })
    and (every predicate: Predicate {
      if @free.has(predicate) { may_borrow(predicate, processor) }
    })
    and flatten.is_free_in(@fork, blocks, @free)
    and are_dead(@free, blocks, @fork.join)
}
