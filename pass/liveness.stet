// Works out which predicate registers hold values that the code may still need.

import ../code { Block, BlockId }
import ./flow { Flow }
import ./predicate_set { PredicateSet }

// What one block does with the predicate registers.
pub data Usage {
  needed: PredicateSet,    // It may read the value that these had when it was entered.
  replaced: PredicateSet,  // It always writes these.
  written: PredicateSet,   // It may write these.
}

// Every register that the block names is in `mentioned`.
pub spec fn Usage.covers(self, block: Block) -> Bool {
  predicate_set.tested_by(block.exit).is_within(@mentioned()) and every instruction in block.body {
    predicate_set.named_by(instruction).is_within(@mentioned())
  }
}

pub fn Usage.of(block: Block) -> Usage {
  claim result.covers(block)

  var needed = predicate_set.empty(), replaced = needed, written = needed
  for at, instruction in block.body {
    invariant replaced.is_within(written)
    invariant every done in 0..at {
      predicate_set.named_by(block.body[done]).is_within(needed.union(written))
    }

    needed = needed.union(predicate_set.read_by(instruction).without(replaced))
    written = written.union(predicate_set.written_by(instruction))

    // A guarded instruction may leave the old value in place.
    if instruction.guard is none {
      replaced = replaced.union(predicate_set.written_by(instruction))
    }
  }

  needed = needed.union(predicate_set.tested_by(block.exit).without(replaced))
  Usage { needed, replaced, written }
}

// Returns every register that the block names.
pub fn Usage.mentioned(self) -> PredicateSet { @needed.union(@written) }

// Returns the registers that are live on entry to each block. A block is revisited only when its
// set has grown, which can happen 64 times at most, so the time is linear however loops are nested.
pub fn live_on_entry(usages: [Usage], flow: Flow) -> List<PredicateSet> {
  var live = usages.map(usage => usage.needed)
  var waiting = List.filled_by(usages.size, at => BlockId(at))
  while waiting.pop() is some(block) {
    for source in flow.predecessors(block) {
      grown = live[source].union(live[block].without(usages[source].replaced))
      if grown == live[source] { continue }
      live[source] = grown
      waiting.push(source)
    }
  }

  live
}
