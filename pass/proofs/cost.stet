// Why the estimate is never off the wrong way. If that's so from each later node, it's so from this
// one.

part of cost

// Once the depth covers every path, more of it only changes the scale.
proof fn going_deeper(
  fork: Fork,
  inner: [Inner?],
  blocks: [Block],
  processor: Processor,
  at: Int,
  depth: Int,
) {
  require fork.is_in(blocks)
  require 0 <= at <= fork.exit_position(), depth >= max(fork.nodes.size - at, 0)
  decreases depth
  claim cost_from(fork, inner, blocks, processor, at, depth + 1)
    == million * cost_from(fork, inner, blocks, processor, at, depth)

  if at < fork.nodes.size {
    step = step_at(fork, inner, blocks, processor, at)
    going_deeper(fork, inner, blocks, processor, step.if_true, depth - 1)
    going_deeper(fork, inner, blocks, processor, step.if_false, depth - 1)
  }
}

proof fn scaling(rounding: Rounding, rounded: Int, exact: Int, factor: Int) {
  require rounding.allows(rounded, exact), factor >= 0
  claim rounding.allows(rounded * factor, exact * factor)
}

proof fn adding_a_node(
  cycles: Cycles,
  rounding: Rounding,
  ahead: [Cycles; position_count],
  fork: Fork,
  inner: [Inner?],
  blocks: [Block],
  processor: Processor,
  at: Int,
) {
  size = fork.nodes.size

  require fork.is_in(blocks), 0 <= at < size
  require every later in at + 1..size + 2 {
    is_bound(ahead[later], rounding, fork, inner, blocks, processor, later)
  }

  step = step_at(fork, inner, blocks, processor, at)
  (own, rate, a, b) = (step.cost, step.taken, step.if_true, step.if_false)

  average = own + rate * ahead[a].units + (million - rate) * ahead[b].units

  require rounding.allows(cycles.units * million, average)

  claim is_bound(cycles, rounding, fork, inner, blocks, processor, at)

  unit = scale(size)
  here = cost_from(fork, inner, blocks, processor, at, size)
  from_a = cost_from(fork, inner, blocks, processor, a, size)
  from_b = cost_from(fork, inner, blocks, processor, b, size)
  prove million * here == own * million * unit + rate * from_a + (million - rate) * from_b by {
    going_deeper(fork, inner, blocks, processor, at, size)
  }

  scaling(rounding, ahead[a].units * million * unit, from_a, rate)
  scaling(rounding, ahead[b].units * million * unit, from_b, million - rate)
}
