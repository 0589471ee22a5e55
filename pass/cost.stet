// Estimates what a fork costs each time it runs.

import ../code { Block, BlockId, Instruction, Rate, Share }
import ../processor { Cycles, Processor }
import ./fork { Fork }

pub fn straight_cost(code: [Instruction], processor: Processor) -> Cycles {
  var total: Cycles = 0
  for instruction in code { total += processor.cost_of(instruction.operation) }
  total
}

pub data Estimate {
  branching: Cycles,   // The expected cost of the fork as it was written.
  inner_gain: Cycles,  // How much of that is saved by flattening only the forks inside it.
}

// Returns none if one of the fork's branches has no profile. `gain_at` gives what's saved each time
// that a block runs, if it's the head of a flattened fork.
//
// Everything is rounded down. So the estimate is never too high, and rounding can't make a tie look
// like a gain.
pub fn estimate(
  fork: Fork,
  blocks: [Block],
  processor: Processor,
  gain_at: fn(BlockId) -> Cycles,
) -> Estimate? {
  var total = Estimate { branching: 0, inner_gain: 0 }
  var chances = [Share(0); 65]
  chances[0] = 1
  for at, node in fork.nodes {
    block = blocks[node.block]
    chance: Rate = chances[at]
    var cost: Cycles = if at == 0 { 0 } else { straight_cost(block.body, processor) }
    if block.exit is :branch(branch) {
      profile = try branch.profile
      cost += processor.branch + portion(processor.penalty, profile.missed)
      chances[node.if_true] += portion(chance, profile.taken)
      chances[node.if_false] += portion(chance, 1 - profile.taken)
      if at > 0 { total.inner_gain += portion(gain_at(node.block), chance) }
    } else {
      chances[node.if_true] += chance
    }

    total.branching += portion(cost, chance)
  }

  total
}

fn portion<Amount: Decimal>(whole: Amount, rate: Rate) -> Amount {
  whole.mul(rate, :down) else panic("a portion is no larger than the whole")
}
