// Works out what becomes of each block, from the choices that choosing.stet makes for each branch.
// Both read only the original code, so an outer fork's guards are worked out as a whole, and not
// layered over those of the forks inside it.

import ../code { Block, BlockId }
import ../processor { Processor }
import ../report { Reason }
import ./choosing { Chooser }
import ./facts { Facts }
import ./flow
import ./fork { Limits }
import ./liveness { Usage }
import ./replacing { Replacement }
import ./rules

pub type Fate =
  | unchanged  // The block doesn't end in a branch.
  | kept(Reason)
  | flattened(Box<Replacement>)
  | absorbed  // The block is inside a flattened fork.

pub spec fn are_right(fates: [Fate], blocks: [Block], processor: Processor) -> Bool {
  fates.size == blocks.size and every at in 0..fates.size {
    match fates[at] {
      :flattened(replacement) => replacement.is_right_for(at, blocks, processor)
      :absorbed => not rules.has_call(blocks[at].body)
      :unchanged | :kept(_) => true
    }
  }
}

// Returns what becomes of each block.
pub fn plan(
  blocks: [Block],
  take usages: List<Usage>,
  processor: Processor,
  limits: Limits,
) -> List<Fate> {
  proved require usages.size == blocks.size and code.lead_to_each_other(blocks)
  proved require every at in 0..blocks.size {
    usages[at].covers(blocks[at]) and usages[at].describes(blocks[at])
  }

  claim are_right(result, blocks, processor)

  facts = Facts.new(blocks, usages, processor, limits)

  // Dead code isn't visited, and keeps this fate.
  var fates: List<Fate> = blocks.map(block => if block.exit is :branch(_) {
    Fate.kept(:never_runs)
  } else {
    Fate.unchanged
  })

  // An inner fork comes first in this order, so an outer one is compared with the best that can be
  // done without it.
  postorder = flow.postorder(blocks)
  var chooser = Chooser.new(blocks.size)
  for at in postorder {
    // A replacement is about the original blocks, so it stays right whatever else is flattened.
    invariant are_right(fates, blocks, processor)

    settle(at, facts, edit fates, edit chooser)
  }

  // If the new code enters an absorbed block, an exit has undone the change that absorbed it, so it
  // goes back to its own choice. Waiting until now means that no block is settled more than twice.
  var is_entered = List.filled(blocks.size, false)
  is_entered[0] = true
  for at in reverse postorder {
    if not is_entered[at] { continue }
    if fates[at] is :absorbed { settle(at, facts, edit fates, edit chooser) }
    terminator = if fates[at] is :flattened(replacement) {
      replacement.terminator
    } else {
      blocks[at].exit
    }

    terminator.each_target(target => { is_entered[target] = true })
  }

  fates
}

// Sets the fates of a block and any that it absorbs, as if no fork around it were flattened.
fn settle(at: BlockId, facts: Facts, edit fates: List<Fate>, edit chooser: Chooser) {
  proved require are_right(fates, facts.blocks, facts.processor)
  claim are_right(fates, facts.blocks, facts.processor)

  if facts.blocks[at].exit is not :branch(_) {
    fates[at] = :unchanged
    return
  }

  choice = chooser.choose(at, facts) catch reason {
    fates[at] = :kept(reason)
    return
  }

  fates[at] = :flattened(choice.replacement)
  for node in choice.fork.nodes[1..] { fates[node.block] = :absorbed }
}
