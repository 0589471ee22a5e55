// The rules that the pass has to keep, for claims to use.

import ../code { Block, BlockId, Instruction, Predicate, Terminator }
import ../meaning { Place, Trace, are_dead }
import ../processor { Processor }
import ../report { Change }
import ./cost
import ./flatten
import ./fork { Fork }
import ./liveness
import ./predicate_set { PredicateSet }
import ./rates
import ./sharing
import ./walk { passing_the_nodes, walk }

pub spec fn has_call(body: [Instruction]) -> Bool {
  any instruction in body { instruction.operation is :call(_) }
}

// The block reads, writes or tests a predicate register that the processor doesn't have.
pub spec fn needs_more_registers(block: Block, processor: Processor) -> Bool {
  any predicate: Predicate {
    predicate >= processor.predicate_count and liveness.names(block, predicate)
  }
}

pub spec fn may_borrow(predicate: Predicate, processor: Processor) -> Bool {
  predicate < processor.predicate_count and not processor.reserved.has(predicate)
}

// From any start, and however long it runs, the new code does what the original does in at least as
// many blocks.
pub spec fn behaves_alike(new: [Block], original: [Block], processor: Processor) -> Bool {
  every start: Trace {
    every count: Size {
      any steps in count..64 * count + 1 {
        entry = Place { trace: start, block: 0 }
        are_level(entry.after(new, count), new, entry.after(original, steps), original, processor)
      }
    }
  }
}

// Two runs have had the same effects in the same order, and have both returned or come to the same
// label. Only a register that the pass may borrow can differ.
pub spec fn are_level(
  a: Place,
  new: [Block],
  b: Place,
  original: [Block],
  processor: Processor,
) -> Bool {
  a.trace.effects == b.trace.effects
    and are_same_block(a.block, new, b.block, original)
    and every predicate: Predicate {
      may_borrow(predicate, processor)
        or a.trace.predicates[predicate] == b.trace.predicates[predicate]
    }
}

pub spec fn are_same_block(a: BlockId?, new: [Block], b: BlockId?, original: [Block]) -> Bool {
  a is none and b is none
    or a is some(x)
      and b is some(y)
      and x < new.size
      and y < original.size
      and new[x].label == original[y].label
}

// A block of the new code is one of the original's, with the same instructions and the same
// terminator.
pub spec fn is_untouched(block: Block, new: [Block], original: [Block]) -> Bool {
  any was in original {
    was.label == block.label
      and was.body == block.body
      and is_same_terminator(block.exit, new, was.exit, original)
  }
}

pub spec fn is_same_terminator(
  a: Terminator,
  new: [Block],
  b: Terminator,
  original: [Block],
) -> Bool {
  are_same_block(a.target(true), new, b.target(true), original)
    and are_same_block(a.target(false), new, b.target(false), original)
    and if a is :branch(x) {
      b is :branch(y) and x.condition == y.condition and x.profile == y.profile
    } else {
      b is not :branch(_)
    }
}

// A block of the new code is the head of a fork, followed by that fork's flat code and its new
// terminator. The fork was flattened by the rules, and this change is its report.
pub spec fn is_flattened(
  block: Block,
  change: Change,
  new: [Block],
  original: [Block],
  processor: Processor,
) -> Bool {
  any flat: Flattening {
    flat.keeps_the_rules(change, original, processor) and flat.has_made(block, new, original)
  }
}

pub spec fn Flattening.has_made(self, block: Block, new: [Block], original: [Block]) -> Bool {
  @fork.nodes.first() is some(node)
    and original.get(node.block) is some(head)
    and block.label == head.label
    and block.body == head.body + @code
    and is_same_terminator(block.exit, new, @terminator, original)
}

// A fork, the code and the terminator that have replaced it, and the registers which they could
// borrow.
pub data Flattening {
  fork: Fork,
  code: List<Instruction>,
  terminator: Terminator,
  free: PredicateSet,
}

pub spec fn Flattening.keeps_the_rules(
  self,
  change: Change,
  blocks: [Block],
  processor: Processor,
) -> Bool {
  opaque

  @fork.is_in(blocks)
    and @has_the_same_effects(blocks)
    and @ends_as_reported(change, blocks)
    and (@fork.exit is not none or sharing.comes_last(@code, @fork, blocks))
    and @pays(change, blocks, processor)
    and @borrows_safely(blocks, processor)
    and every node in @fork.nodes[1..] { not has_call(blocks[node.block].body) }
}

// It goes on to the same block as the fork did, which is the join or the exit, having done the
// same.
pub spec fn Flattening.has_the_same_effects(self, blocks: [Block]) -> Bool {
  every start: Trace {
    end = walk(@fork, blocks, start, @fork.nodes.size)
    start.run(@code).agrees(end.trace, @free)
      and start.run(@code).leave(@terminator).block == @fork.block_at(end.position)
  }
}

// It ends in a jump to the join, or else in a branch to the exit that the change names. That branch
// has the fork's runs, and the rates that the old branches imply.
pub spec fn Flattening.ends_as_reported(self, change: Change, blocks: [Block]) -> Bool {
  exit = @fork.exit else return @terminator == :jump(@fork.join) and change.exit is none
  @terminator is :branch(branch)
    and branch.if_true == exit
    and branch.if_false == @fork.join
    and blocks.get(exit) is some(block)
    and change.exit == block.label
    and branch.profile is some(profile)
    and profile.runs == change.runs
    and rates.is_exit_profile(profile, @fork, blocks)
}

// The change gives the true cost of the code, and no more than the true cost of the fork. A Change
// itself claims that the first is below the second.
pub spec fn Flattening.pays(self, change: Change, blocks: [Block], processor: Processor) -> Bool {
  require @fork.is_in(blocks)

  head = blocks[@fork.nodes[0].block]
  change.label == head.label
    and (head.exit is :branch(branch) and branch.profile?.runs == change.runs)
    and cost.is_flat_cost(change.costs.flat, @code, @terminator, processor)
    and cost.has_rates(@fork, blocks, 0)
    and cost.is_bound(change.costs.branching, :down, @fork, [], blocks, processor, 0)
}

// All that's added to the fork's own instructions is logic that writes a free register. That's one
// which exists, isn't reserved, isn't named in the fork, and is dead at the join and at the exit.
pub spec fn Flattening.borrows_safely(self, blocks: [Block], processor: Processor) -> Bool {
  (every instruction in @code {
    flatten.is_logic_on(instruction, @free) or flatten.is_from(instruction, @fork, blocks)
  })
    and (every predicate: Predicate {
      if @free.has(predicate) { may_borrow(predicate, processor) }
    })
    and flatten.is_free_in(@fork, blocks, @free)
    and are_dead(@free, blocks, @fork.join)
    and if @fork.exit is some(exit) { are_dead(@free, blocks, exit) } else { true }
}

// If the new branch is taken exactly when the fork left by its exit, both go on to the same block.
pub proof fn leaving_alike(flat: Flattening, blocks: [Block]) {
  size = flat.fork.nodes.size

  require flat.fork.is_in(blocks)
  require every start: Trace {
    start.run(flat.code).agrees(walk(flat.fork, blocks, start, size).trace, flat.free)
  }

  require if flat.fork.exit is some(exit) {
    flat.terminator is :branch(branch)
      and branch.if_true == exit
      and branch.if_false == flat.fork.join
      and every start: Trace {
        start.run(flat.code).holds(branch.condition)
          == (walk(flat.fork, blocks, start, size).position == flat.fork.exit_position())
      }
  } else {
    flat.terminator == :jump(flat.fork.join)
  }

  claim every start: Trace {
    end = walk(flat.fork, blocks, start, size)
    start.run(flat.code).agrees(end.trace, flat.free)
      and start.run(flat.code).leave(flat.terminator).block == flat.fork.block_at(end.position)
  } by {
    passing_the_nodes(flat.fork, blocks, start, size)
  }
}
