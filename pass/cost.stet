// Estimates what a fork costs each time it runs.

part proofs/cost

import ../code { Block, BlockId, Instruction, Profile, Rate, Share }
import ../processor { Cycles, Processor }
import ./fork { Fork, Node }
import ./walk { body_at }

// In millionths of a cycle.
pub spec fn price(code: [Instruction], processor: Processor) -> Int {
  code.sum(instruction => processor.cost_of(instruction.operation).units)
}

// The profile of a node's branch.
spec fn profile_at(fork: Fork, blocks: [Block], at: Int) -> Profile? {
  node = fork.nodes.get(at) else return none
  block = blocks.get(node.block) else return none
  if block.exit is :branch(branch) { branch.profile } else { none }
}

// What one run of a node costs on average, in millionths of millionths of a cycle.
spec fn node_cost(fork: Fork, blocks: [Block], processor: Processor, at: Int) -> Int {
  claim result >= 0

  body = price(body_at(fork, blocks, at), processor) * million
  profile = profile_at(fork, blocks, at) else return body
  body + processor.branch.units * million + processor.penalty.units * profile.missed.units
}

// The expected cost from a node to the join, over paths of up to `depth` nodes. So that nothing is
// rounded, it's in `node_cost`'s units, and is multiplied by a million for each level of depth.
spec fn cost_from(fork: Fork, blocks: [Block], processor: Processor, at: Int, depth: Int) -> Int {
  opaque

  decreases max(depth, 0)
  claim result >= 0

  node = fork.nodes.get(at) else return 0
  if depth <= 0 { return 0 }
  taken = profile_at(fork, blocks, at)?.taken.units else million
  node_cost(fork, blocks, processor, at) * scale(depth)
    + taken * cost_from(fork, blocks, processor, node.if_true, depth - 1)
    + (million - taken) * cost_from(fork, blocks, processor, node.if_false, depth - 1)
}

const million = 1_000_000

spec fn scale(depth: Int) -> Int {
  decreases max(depth, 0)
  claim result >= 1

  if depth <= 0 { 1 } else { million * scale(depth - 1) }
}

// The fork's rates imply that it costs at least this much, on average, with its branches.
pub spec fn costs_at_least(
  cycles: Cycles,
  fork: Fork,
  blocks: [Block],
  processor: Processor,
) -> Bool {
  opaque

  depth = fork.nodes.size
  cycles.units * million * scale(depth) <= cost_from(fork, blocks, processor, 0, depth)
}

pub fn straight_cost(code: [Instruction], processor: Processor) -> Cycles {
  claim result.units == price(code, processor)

  var total: Cycles = 0
  for instruction in code { total += processor.cost_of(instruction.operation) }
  total
}

pub data Estimate {
  branching: Cycles,   // The expected cost of the fork as it was written.
  inner_gain: Cycles,  // How much of that is saved by flattening only the forks inside it.
}

// Returns none if one of the fork's branches has no profile. `gain_at` gives what's saved each time
// that a block runs, if it's the head of a flattened fork.
//
// Everything is rounded down. So the estimate is never too high, and rounding can't make a tie look
// like a gain.
pub fn estimate(
  fork: Fork,
  blocks: [Block],
  processor: Processor,
  gain_at: fn(BlockId) -> Cycles,
) -> Estimate? {
  proved require fork.is_in(blocks)
  claim if result is some(estimate) { costs_at_least(estimate.branching, fork, blocks, processor) }

  var total = Estimate { branching: 0, inner_gain: 0 }
  var chances = [Share(0); 65]
  chances[0] = 1
  proof starting(fork, blocks, processor, chances)
  for at, node in fork.nodes {
    // The total so far, and the exact cost of what each later chance leads to, are together no more
    // than the exact cost of the fork.
    invariant is_within_total(fork, blocks, processor, total.branching, chances, at)

    spec (was_total, was_chances) = (total.branching, chances)
    block = blocks[node.block]
    chance: Rate = chances[at]
    var cost: Cycles = if at == 0 { 0 } else { straight_cost(block.body, processor) }
    if block.exit is :branch(branch) {
      profile = try branch.profile
      cost += processor.branch + portion(processor.penalty, profile.missed)
      chances[node.if_true] += portion(chance, profile.taken)
      chances[node.if_false] += portion(chance, 1 - profile.taken)
      if at > 0 { total.inner_gain += portion(gain_at(node.block), chance) }
    } else {
      chances[node.if_true] += chance
    }

    total.branching += portion(cost, chance)
    spec taken = profile_at(fork, blocks, at)?.taken.units else million
    spec to_true = chance.units * taken / million
    spec to_false = chance.units * (million - taken) / million
    proof spending(
      fork, blocks, processor, at, was_total, was_chances, total.branching, chances, cost.units,
      to_true, to_false,
    )
  }

  total
}

fn portion<Amount: Decimal>(whole: Amount, rate: Rate) -> Amount {
  claim if whole.units >= 0 { result.units == whole.units * rate.units / million }

  whole.mul(rate, :down) else panic("a portion is no larger than the whole")
}
