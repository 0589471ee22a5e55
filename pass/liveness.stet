// Works out which predicate registers hold values that the code may still need.

part proofs/liveness

import ../code { Block, BlockId, Instruction, Predicate }
import ../meaning { Place, Trace, are_dead }
import ./flow { Flow }
import ./predicate_set { PredicateSet }

// What one block does with the predicate registers.
pub data Usage {
  needed: PredicateSet,    // It may read the value that these had when it was entered.
  replaced: PredicateSet,  // It always writes these.
  written: PredicateSet,   // It may write these.
}

pub spec fn names(block: Block, predicate: Predicate) -> Bool {
  predicate_set.tested_by(block.exit).has(predicate) or names_in(block.body, predicate)
}

spec fn names_in(body: [Instruction], predicate: Predicate) -> Bool {
  any instruction in body { predicate_set.named_by(instruction).has(predicate) }
}

// Every register that the block names is in `mentioned`.
pub spec fn Usage.covers(self, block: Block) -> Bool {
  predicate_set.tested_by(block.exit).is_within(@mentioned()) and every instruction in block.body {
    predicate_set.named_by(instruction).is_within(@mentioned())
  }
}

// Of the registers that the block is entered with, it depends only on those in `needed`, and leaves
// no trace of those in `replaced`.
pub spec fn Usage.describes(self, block: Block) -> Bool {
  depends_only_on(block.body, @needed, @replaced)
    and predicate_set.tested_by(block.exit).is_within(@needed.union(@replaced))
}

pub spec fn depends_only_on(
  body: [Instruction],
  needed: PredicateSet,
  replaced: PredicateSet,
) -> Bool {
  opaque

  every a: Trace {
    every b: Trace {
      every ignored: PredicateSet {
        if a.agrees(b, ignored) and needed.avoids(ignored) {
          a.run(body).agrees(b.run(body), ignored.without(replaced))
        }
      }
    }
  }
}

pub fn Usage.of(block: Block) -> Usage {
  claim result.covers(block) and result.describes(block)
  claim every predicate: Predicate { result.mentioned().has(predicate) == names(block, predicate) }

  var needed = predicate_set.empty(), replaced = needed, written = needed
  for at, instruction in block.body {
    invariant every predicate: Predicate {
      if needed.has(predicate) or written.has(predicate) { names_in(block.body, predicate) }
    }

    invariant replaced.is_within(written) and depends_only_on(block.body[..at], needed, replaced)
    invariant every done in 0..at {
      predicate_set.named_by(block.body[done]).is_within(needed.union(written))
    }

    spec (was_needed, was_replaced) = (needed, replaced)
    needed = needed.union(predicate_set.read_by(instruction).without(replaced))
    written = written.union(predicate_set.written_by(instruction))

    // A guarded instruction may leave the old value in place.
    if instruction.guard is none {
      replaced = replaced.union(predicate_set.written_by(instruction))
    }

    proof reading_one_more(block.body, at, was_needed, was_replaced, needed, replaced)
  }

  spec was_needed = needed
  needed = needed.union(predicate_set.tested_by(block.exit).without(replaced))
  proof needing_more(block.body, was_needed, needed, replaced)
  Usage { needed, replaced, written }
}

// Returns every register that the block names.
pub fn Usage.mentioned(self) -> PredicateSet { @needed.union(@written) }

// Whatever is live after an edge is live before its source, unless the source replaces it.
spec fn flows_back(live: [PredicateSet], usages: [Usage], source: Int, target: Int) -> Bool {
  0 <= source < min(live.size, usages.size)
    and 0 <= target < live.size
    and live[target].is_within(live[source].union(usages[source].replaced))
}

// Returns the registers that are live on entry to each block. A block is revisited only when its
// set has grown, which can happen 64 times at most, so the time is linear however loops are nested.
pub fn live_on_entry(usages: [Usage], flow: Flow) -> List<PredicateSet> {
  claim is_settled(result, usages, flow)

  var live = usages.map(usage => usage.needed)
  var waiting = List.filled_by(usages.size, at => BlockId(at))
  while waiting.pop() is some(block) {
    invariant has_needs(live, usages)
    invariant every source in 0..usages.size {
      every target in 0..usages.size {
        if flow.has_edge(source, target) {
          flows_back(live, usages, source, target) or is_waiting(waiting, target)
        }
      }
    }

    sources = flow.predecessors(block)
    for at, source in sources {
      invariant every from in 0..usages.size {
        every target in 0..usages.size {
          if flow.has_edge(from, target) {
            flows_back(live, usages, from, target)
              or is_waiting(waiting, target)
              or target == block and is_waiting(sources[at..], from)
          }
        }
      }

      grown = live[source].union(live[block].without(usages[source].replaced))
      if grown == live[source] { continue }
      live[source] = grown
      waiting.push(source)
    }
  }

  live
}

spec fn is_waiting(waiting: [BlockId], block: Int) -> Bool {
  any each in waiting { each == block }
}

spec fn has_needs(live: [PredicateSet], usages: [Usage]) -> Bool {
  live.size == usages.size and every at in 0..live.size { usages[at].needed.is_within(live[at]) }
}

pub spec fn is_settled(live: [PredicateSet], usages: [Usage], flow: Flow) -> Bool {
  has_needs(live, usages) and every source in 0..usages.size {
    every target in 0..usages.size {
      if flow.has_edge(source, target) { flows_back(live, usages, source, target) }
    }
  }
}
