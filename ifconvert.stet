// Flattens short, unpredictable branches into predicated instructions, where that costs less than
// the processor's wrong guesses.

pub module

import ./code { Block, BlockId, Exit, Function, Predicate }
import ./pass/fork
import ./pass/liveness { Usage }
import ./pass/planner { Fate }
import ./pass/predicate_set
import ./processor { Processor }
import ./report { Change, Kept }

pub type BlockLimit = fork.BlockLimit

pub type Limits = fork.Limits

// Each branch of the input is counted in one of the changes, or else is in `kept`. Both lists are
// in the order of the blocks.
pub data Conversion { function: Function, changes: List<Change>, kept: List<Kept> }

// The code uses a predicate register that the processor doesn't have.
pub data NoSuchPredicate { label: Text, predicate: Predicate }

NoSuchPredicate is Shown {
  fn text(self) -> Text {
    "the block '{@label}' uses p{@predicate}, which the processor doesn't have"
  }
}

// Flattens each fork for which that's possible and pays. Its instructions move to the end of the
// block that branched, which then jumps to where the sides rejoined. The other blocks keep their
// labels and their order, but not their positions.
pub fn convert(
  take function: Function,
  processor: Processor = Processor {},
  limits: Limits = Limits {},
) -> Conversion fails NoSuchPredicate {
  usages = function.blocks.map(block => Usage.of(block))
  existing = predicate_set.below(processor.predicate_count)
  for at, usage in usages {
    if usage.mentioned().without(existing).lowest() is some(predicate) {
      fail NoSuchPredicate { label: function.blocks[at].label, predicate }
    }
  }

  fates = planner.plan(function.blocks, usages, processor, limits)
  apply(function.into_blocks(), fates)
}

fn apply(take blocks: List<Block>, take fates: List<Fate>) -> Conversion {
  var changes = List<Change>(), kept = List<Kept>()
  var new_ids = List<BlockId?>.filled(blocks.size, none), count = 0
  for at, fate in take fates {
    match take fate {
      :absorbed => continue
      :unchanged => {}
      :kept(reason) => kept.push(Kept { label: blocks[at].label, reason })
      :flattened(replacement) => {
        blocks[at].body.extend(replacement.code)
        blocks[at].exit = :jump(replacement.join)
        changes.push(replacement.change)
      }
    }

    blocks.swap(count, at)
    new_ids[at] = BlockId(count)
    count += 1
  }

  blocks.truncate(count)
  for edit block in blocks { renumber(edit block.exit, new_ids) }
  Conversion { function: Function.rewritten(blocks), changes, kept }
}

fn renumber(edit exit: Exit, new_ids: [BlockId?]) {
  match edit exit {
    :jump(target) => target = new_id(target, new_ids)
    :branch(branch) => {
      branch.if_true = new_id(branch.if_true, new_ids)
      branch.if_false = new_id(branch.if_false, new_ids)
    }
    :finish => {}
  }
}

fn new_id(block: BlockId, new_ids: [BlockId?]) -> BlockId {
  new_ids[block] else panic("nothing outside a fork leads to one of its sides")
}
