// Flattens short, unpredictable branches into predicated instructions, where that costs less than
// the processor's wrong guesses.

pub module

part proofs/ifconvert

import ./code { Block, BlockId, Branch, Function, Instruction, Predicate, Terminator }
import ./meaning { Place, Trace, are_dead }
import ./pass/facts
import ./pass/fork
import ./pass/liveness { Usage }
import ./pass/planner { Fate }
import ./pass/predicate_set { PredicateSet }
import ./pass/rules
import ./pass/walk
import ./processor { Processor }
import ./report { Change, Kept }

pub type BlockLimit = fork.BlockLimit

pub type RareLimit = fork.RareLimit

pub type Limits = fork.Limits

// Each branch of the input is counted in one of the changes, or else is in `kept`. Both lists are
// in the order of the blocks.
pub data Conversion { function: Function, changes: List<Change>, kept: List<Kept> }

// The code uses a predicate register that the processor doesn't have.
pub data NoSuchPredicate { label: Text, predicate: Predicate }

NoSuchPredicate is Shown {
  fn text(self) -> Text {
    "the block '{@label}' uses p{@predicate}, which the processor doesn't have"
  }
}

// Flattens each fork for which that's possible and pays. Its instructions move to the end of the
// block that branched, which then jumps to where the sides rejoined. If the fork has a rare way
// out, that block may branch to it instead. The other blocks keep their labels and their order, but
// not their positions.
pub fn convert(
  take function: Function,
  processor: Processor = Processor {},
  limits: Limits = Limits {},
) -> Conversion fails NoSuchPredicate {
  spec original = (old function).blocks

  claim fails == any block in original { rules.needs_more_registers(block, processor) }

  // Instructions take effect under exactly the conditions they did before, and in the same order.
  claim if succeeds {
    rules.behaves_alike(result.function.blocks, original, processor)
  }

  // Each block is as it was, or else is a flattened fork that's reported. Such a fork has no call,
  // borrows only registers that are free, and saves at least the gain that's reported. If it has an
  // exit, its new branch has the rates that the old ones imply. If it has none, its code ends with
  // its shared ending, just as that was written.
  claim if succeeds {
    new = result.function.blocks
    every block in new {
      rules.is_untouched(block, new, original) or any change in result.changes {
        rules.is_flattened(block, change, new, original, processor)
      }
    }
  }

  // No other gain is reported.
  claim if succeeds {
    new = result.function.blocks
    every change in result.changes {
      any block in new { rules.is_flattened(block, change, new, original, processor) }
    }
  }

  // A block that has a call is never absorbed, so no call moves or gets a guard.
  claim if succeeds {
    every was in original {
      if rules.has_call(was.body) {
        any block in result.function.blocks {
          block.label == was.label and was.body.is_prefix_of(block.body)
        }
      }
    }
  }

  usages = function.blocks.map(block => Usage.of(block))
  existing = predicate_set.below(processor.predicate_count)
  for at, usage in usages {
    if usage.mentioned().without(existing).lowest() is some(predicate) {
      fail NoSuchPredicate { label: function.blocks[at].label, predicate }
    }
  }

  fates = planner.plan(function.blocks, usages, processor, limits)
  spec (input, plan) = (function, fates)
  conversion = apply(function.into_blocks(), fates)
  proof behaving_alike(conversion.function.blocks, input, plan, processor)
  proof accounting(conversion.function.blocks, conversion.changes, original, plan, processor)
  conversion
}

fn apply(take blocks: List<Block>, take fates: List<Fate>) -> Conversion {
  proved require code.are_well_formed(blocks) and fates.size == blocks.size
  claim is_rewritten(result.function.blocks, blocks, fates)
  claim lists_the_changes(result.changes, fates, fates.size)

  if fates[0] is :absorbed { panic("a function's first block isn't a side of a fork") }
  spec (original, plan) = (blocks, fates)
  var changes = List<Change>(), kept = List<Kept>()
  var new_ids = List<BlockId?>.filled(blocks.size, none), count = 0
  for at, fate in take fates {
    invariant count == position(plan, at) and lists_the_changes(changes, plan, at)
    invariant every next in at..blocks.size {
      blocks[next] == original[next] and new_ids[next] is none
    }

    invariant every done in 0..at {
      if plan[done] is :absorbed {
        new_ids[done] is none
      } else {
        new_ids[done] == position(plan, done)
          and position(plan, done) < count
          and is_filled_in(blocks[position(plan, done)], original[done], plan[done])
      }
    }

    match take fate {
      :absorbed => continue
      :unchanged => {}
      :kept(reason) => kept.push(Kept { label: blocks[at].label, reason })
      :flattened(replacement) => {
        blocks[at].body.extend(replacement.code)
        blocks[at].exit = replacement.terminator
        changes.push(replacement.change)
      }
    }

    blocks.swap(count, at)
    new_ids[at] = BlockId(count)
    count += 1
  }

  blocks.truncate(count)
  for edit block in blocks { renumber(edit block.exit, new_ids, proof_only(plan)) }

  proof staying_well_formed(blocks, original, plan)
  Conversion { function: Function.rewritten(blocks), changes, kept }
}

fn renumber(edit terminator: Terminator, new_ids: [BlockId?], fates: ProofOnly<List<Fate>>) {
  proved require are_new_ids(new_ids, fates)
  claim is_renumbered(terminator, old terminator, fates)

  match edit terminator {
    :jump(target) => target = new_id(target, new_ids)
    :branch(branch) => {
      branch.if_true = new_id(branch.if_true, new_ids)
      branch.if_false = new_id(branch.if_false, new_ids)
    }
    :finish => {}
  }
}

fn new_id(block: BlockId, new_ids: [BlockId?]) -> BlockId {
  new_ids[block] else panic("nothing outside a fork leads to one of its sides")
}
