// Estimates what a fork costs each time it runs.

part proofs/cost

import ../code { Block, Instruction, Profile, Rate, Terminator }
import ../processor { Cycles, Processor }
import ./fork { Fork, Position, position_count }
import ./walk { body_at, test_at }

// In millionths of a cycle.
pub spec fn price(code: [Instruction], processor: Processor) -> Int {
  code.sum(instruction => processor.cost_of(instruction.operation).units)
}

// The profile of a node's branch.
pub spec fn profile_at(fork: Fork, blocks: [Block], at: Int) -> Profile? {
  node = fork.nodes.get(at) else return none
  block = blocks.get(node.block) else return none
  if block.exit is :branch(branch) { branch.profile } else { none }
}

// Each branch has a profile, from this node on. Without that, a fork has no expected cost.
pub spec fn has_rates(fork: Fork, blocks: [Block], from: Int) -> Bool {
  every at in from..fork.nodes.size {
    test_at(fork, blocks, at) is none or profile_at(fork, blocks, at) is not none
  }
}

// A node's part in an inner fork that's flat. The head pays the flat cost in place of its branch,
// and a side pays nothing. Their rates still say where a run comes out.
//
// If the outer fork's exit is one of its sides, only part of it is inside. That part pays what it
// does as written, and the whole gain that the exit would undo is taken off at its head.
pub type Inner = head(Cycles) | side | undone(Cycles)

pub type Rounding = down | up

// What one run of a node costs on average, in millionths of millionths of a cycle, and where it
// goes next. `taken` is in millionths.
spec data Step { cost: Int, taken: Int, if_true: Position, if_false: Position }

spec fn step_at(
  fork: Fork,
  inner: [Inner?],
  blocks: [Block],
  processor: Processor,
  at: Int,
) -> Step {
  require 0 <= at < fork.nodes.size

  node = fork.nodes[at]
  body = price(body_at(fork, blocks, at), processor) * million
  profile = profile_at(fork, blocks, at)
  as_written = if profile is some(rates) {
    body + processor.branch.units * million + processor.penalty.units * rates.missed.units
  } else {
    body
  }

  cost = match inner.get(at) else none {
    some(:head(flat)) => body + flat.units * million
    some(:side) => 0
    some(:undone(gain)) => as_written - gain.units * million
    none => as_written
  }

  taken = profile?.taken.units else million
  Step { cost, taken, if_true: node.if_true, if_false: node.if_false }
}

// The expected cost from a node to the join or the exit, over paths of up to `depth` nodes. So that
// nothing is rounded, it's in a Step's units, and is multiplied by a million for each level of
// depth.
spec fn cost_from(
  fork: Fork,
  inner: [Inner?],
  blocks: [Block],
  processor: Processor,
  at: Int,
  depth: Int,
) -> Int {
  opaque

  decreases max(depth, 0)

  if depth <= 0 or not 0 <= at < fork.nodes.size { return 0 }
  step = step_at(fork, inner, blocks, processor, at)
  if_true = cost_from(fork, inner, blocks, processor, step.if_true, depth - 1)
  if_false = cost_from(fork, inner, blocks, processor, step.if_false, depth - 1)
  step.cost * scale(depth) + step.taken * if_true + (million - step.taken) * if_false
}

const million = 1_000_000

pub spec fn scale(depth: Int) -> Int {
  decreases max(depth, 0)
  claim result >= 1

  if depth <= 0 { 1 } else { million * scale(depth - 1) }
}

spec fn Rounding.allows(self, rounded: Int, exact: Int) -> Bool {
  if self is :down { rounded <= exact } else { rounded >= exact }
}

// The fork's rates imply that it costs at least this much on average, from a node to its end, or at
// most this much if the rounding is up. With no inner forks, that's with all of its branches.
pub spec fn is_bound(
  cycles: Cycles,
  rounding: Rounding,
  fork: Fork,
  inner: [Inner?],
  blocks: [Block],
  processor: Processor,
  at: Int,
) -> Bool {
  opaque

  depth = fork.nodes.size
  exact = cost_from(fork, inner, blocks, processor, at, depth)
  rounding.allows(cycles.units * million * scale(depth), exact)
}

pub fn straight_cost(code: [Instruction], processor: Processor) -> Cycles {
  claim result.units == price(code, processor)

  var total: Cycles = 0
  for instruction in code { total += processor.cost_of(instruction.operation) }
  total
}

// The cost of the instructions, and of a branch at the rate that's written on it, if they end in
// one. It's not too low at all, and is too high by less than a millionth of a cycle.
pub spec fn is_flat_cost(
  cycles: Cycles,
  code: [Instruction],
  terminator: Terminator,
  processor: Processor,
) -> Bool {
  :branch(branch) = terminator else return cycles.units == price(code, processor)
  profile = branch.profile else return false
  exact = (price(code, processor) + processor.branch.units) * million
    + processor.penalty.units * profile.missed.units
  exact <= cycles.units * million < exact + million
}

// Returns what flat code costs, with the branch that it may end in. That's rounded up.
pub fn flat_cost(code: [Instruction], terminator: Terminator, processor: Processor) -> Cycles {
  claim is_flat_cost(result, code, terminator, processor)

  straight = straight_cost(code, processor)
  :branch(branch) = terminator else return straight
  profile = branch.profile else panic("the branch to an exit has a profile")
  wrong_guesses = Cycles.units((processor.penalty.units * profile.missed.units).ceil_div(million))
  straight + processor.branch + wrong_guesses
}

// Returns the fork's expected cost, or none if a branch has no profile. Item n of `inner` is node
// n's part in a flat inner fork, if it has one.
//
// Only costs are rounded, and all the same way. So by default the estimate is never too high, and
// rounding can't make a tie look like a gain.
pub fn estimate(
  fork: Fork,
  inner: [Inner?],
  blocks: [Block],
  processor: Processor,
  rounding: Rounding = :down,
) -> Cycles? {
  proved require fork.is_in(blocks)
  claim if result is some(cycles) {
    is_bound(cycles, rounding, fork, inner, blocks, processor, 0)
  }

  claim (result is not none) == has_rates(fork, blocks, 0)

  // The expected cost from each node to the join or the exit.
  var ahead = [Cycles(0); position_count]
  for at, node in reverse fork.nodes {
    // The cost that's been worked out for each later node isn't off the wrong way.
    invariant every done in at..fork.nodes.size + 2 {
      is_bound(ahead[done], rounding, fork, inner, blocks, processor, done)
    }

    block = blocks[node.block]
    part = inner.get(at) else none
    var cost: Cycles = if at == 0 or part is some(:side) {
      0
    } else {
      straight_cost(block.body, processor)
    }

    if part is some(:head(flat)) { cost += flat }
    if part is some(:undone(gain)) { cost -= gain }
    if block.exit is :branch(branch) {
      profile = try branch.profile
      if part is none | some(:undone(_)) {
        cost += processor.branch + blend(processor.penalty, 0, profile.missed, rounding)
      }

      cost += blend(ahead[node.if_true], ahead[node.if_false], profile.taken, rounding)
    } else {
      cost += ahead[node.if_true]
    }

    proof adding_a_node(cost, rounding, ahead, fork, inner, blocks, processor, at)
    ahead[at] = cost
  }

  ahead[0]
}

// Returns the average of a cost that's paid at this rate, and another that's paid otherwise.
fn blend(cost: Cycles, otherwise: Cycles, rate: Rate, rounding: Rounding) -> Cycles {
  spec exact = cost.units * rate.units + otherwise.units * (million - rate.units)

  claim rounding.allows(result.units * million, exact)
  claim (result.units - 1) * million < exact < (result.units + 1) * million

  if cost == otherwise { return cost }
  gap = cost - otherwise
  extra = if rounding is :down { gap.mul(rate, :floor) } else { gap.mul(rate, :ceiling) }
  otherwise + (extra else panic("a rate is at most 1"))
}
