// The rules that the pass has to keep, for claims to use.

import ../code { Block, BlockId, Exit, Instruction, Predicate }
import ../meaning { Place, Trace, are_dead }
import ../processor { Processor }
import ../report { Change }
import ./cost
import ./flatten
import ./fork { Fork }
import ./liveness
import ./predicate_set { PredicateSet }
import ./walk { walk }

pub spec fn has_call(body: [Instruction]) -> Bool {
  any instruction in body { instruction.operation is :call(_) }
}

// The block reads, writes or tests a predicate register that the processor doesn't have.
pub spec fn needs_more_registers(block: Block, processor: Processor) -> Bool {
  any predicate: Predicate {
    predicate >= processor.predicate_count and liveness.names(block, predicate)
  }
}

pub spec fn may_borrow(predicate: Predicate, processor: Processor) -> Bool {
  predicate < processor.predicate_count and not processor.reserved.has(predicate)
}

// From any start, and however long it runs, the new code does what the original does in at least as
// many blocks.
pub spec fn behaves_alike(new: [Block], original: [Block], processor: Processor) -> Bool {
  every start: Trace {
    every count: Size {
      any steps in count..64 * count + 1 {
        entry = Place { trace: start, block: 0 }
        are_level(entry.after(new, count), new, entry.after(original, steps), original, processor)
      }
    }
  }
}

// Two runs have had the same effects in the same order, and have both returned or come to the same
// label. Only a register that the pass may borrow can differ.
pub spec fn are_level(
  a: Place,
  new: [Block],
  b: Place,
  original: [Block],
  processor: Processor,
) -> Bool {
  a.trace.effects == b.trace.effects
    and are_same_block(a.block, new, b.block, original)
    and every predicate: Predicate {
      may_borrow(predicate, processor)
        or a.trace.predicates[predicate] == b.trace.predicates[predicate]
    }
}

pub spec fn are_same_block(a: BlockId?, new: [Block], b: BlockId?, original: [Block]) -> Bool {
  a is none and b is none
    or a is some(x)
      and b is some(y)
      and x < new.size
      and y < original.size
      and new[x].label == original[y].label
}

// A block of the new code is one of the original's, with the same instructions and the same exit.
pub spec fn is_untouched(block: Block, new: [Block], original: [Block]) -> Bool {
  any was in original {
    was.label == block.label
      and was.body == block.body
      and is_same_exit(block.exit, new, was.exit, original)
  }
}

pub spec fn is_same_exit(a: Exit, new: [Block], b: Exit, original: [Block]) -> Bool {
  are_same_block(a.target(true), new, b.target(true), original)
    and are_same_block(a.target(false), new, b.target(false), original)
    and if a is :branch(x) {
      b is :branch(y) and x.condition == y.condition and x.profile == y.profile
    } else {
      b is not :branch(_)
    }
}

// A block of the new code is the head of a fork, followed by that fork's flat code and a jump to
// its join. The fork was flattened by the rules, and this change is its report.
pub spec fn is_flattened(
  block: Block,
  change: Change,
  new: [Block],
  original: [Block],
  processor: Processor,
) -> Bool {
  any flat: Flattening {
    flat.keeps_the_rules(change, original, processor) and flat.has_made(block, new, original)
  }
}

pub spec fn Flattening.has_made(self, block: Block, new: [Block], original: [Block]) -> Bool {
  @fork.nodes.first() is some(node)
    and original.get(node.block) is some(head)
    and block.label == head.label
    and block.body == head.body + @code
    and is_same_exit(block.exit, new, @ending, original)
}

// A fork, the code that has replaced it, and the registers which that code could borrow.
pub data Flattening { fork: Fork, code: List<Instruction>, ending: Exit, free: PredicateSet }

pub spec fn Flattening.keeps_the_rules(
  self,
  change: Change,
  blocks: [Block],
  processor: Processor,
) -> Bool {
  opaque

  @fork.is_in(blocks)
    and @has_the_same_effects(blocks)
    and @pays(change, blocks, processor)
    and @borrows_safely(blocks, processor)
    and every node in @fork.nodes[1..] { not has_call(blocks[node.block].body) }
}

pub spec fn Flattening.has_the_same_effects(self, blocks: [Block]) -> Bool {
  every start: Trace {
    start.run(@code).agrees(walk(@fork, blocks, start, @fork.nodes.size).trace, @free)
  }
}

// The change gives the true cost of the code, and no more than the true cost of the fork. A Change
// itself claims that the first is below the second.
pub spec fn Flattening.pays(self, change: Change, blocks: [Block], processor: Processor) -> Bool {
  require @fork.is_in(blocks)

  head = blocks[@fork.nodes[0].block]
  change.label == head.label
    and (head.exit is :branch(branch) and branch.profile?.runs == change.runs)
    and change.costs.flat.units == cost.price(@code, processor)
    and cost.has_rates(@fork, blocks, 0)
    and cost.costs_at_least(change.costs.branching, @fork, [], blocks, processor, 0)
}

// All that's added to the fork's own instructions is logic that writes a free register. That's one
// which exists, isn't reserved, isn't named in the fork, and is dead at the join.
pub spec fn Flattening.borrows_safely(self, blocks: [Block], processor: Processor) -> Bool {
  (every instruction in @code {
    flatten.is_logic_on(instruction, @free) or flatten.is_from(instruction, @fork, blocks)
  })
    and (every predicate: Predicate {
      if @free.has(predicate) { may_borrow(predicate, processor) }
    })
    and flatten.is_free_in(@fork, blocks, @free)
    and are_dead(@free, blocks, @fork.join)
}
