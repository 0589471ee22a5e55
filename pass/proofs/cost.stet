// Why the estimate is never too high. If that's so from each later node, it's so from this one.

part of cost

// Once the depth covers every path, more of it only changes the scale.
proof fn going_deeper(
  fork: Fork,
  inner: [Inner?],
  blocks: [Block],
  processor: Processor,
  at: Int,
  depth: Int,
) {
  require fork.is_in(blocks)
  require 0 <= at <= fork.exit_position(), depth >= max(fork.nodes.size - at, 0)
  decreases depth
  claim cost_from(fork, inner, blocks, processor, at, depth + 1)
    == million * cost_from(fork, inner, blocks, processor, at, depth)

  if at < fork.nodes.size {
    step = step_at(fork, inner, blocks, processor, at)
    going_deeper(fork, inner, blocks, processor, step.if_true, depth - 1)
    going_deeper(fork, inner, blocks, processor, step.if_false, depth - 1)
  }
}

proof fn scaling(low: Int, high: Int, factor: Int) {
  require low <= high, factor >= 0
  claim low * factor <= high * factor
}

proof fn adding_a_node(
  cycles: Cycles,
  ahead: [Cycles; 66],
  fork: Fork,
  inner: [Inner?],
  blocks: [Block],
  processor: Processor,
  at: Int,
) {
  size = fork.nodes.size

  require fork.is_in(blocks), 0 <= at < size
  require every later in at + 1..size + 2 {
    costs_at_least(ahead[later], fork, inner, blocks, processor, later)
  }

  step = step_at(fork, inner, blocks, processor, at)
  (own, rate, a, b) = (step.cost, step.taken, step.if_true, step.if_false)

  require cycles.units * million <= own + rate * ahead[a].units + (million - rate) * ahead[b].units

  claim costs_at_least(cycles, fork, inner, blocks, processor, at)

  prove fork.has_true_links(blocks, at)
  unit = scale(size)
  here = cost_from(fork, inner, blocks, processor, at, size)
  from_a = cost_from(fork, inner, blocks, processor, a, size)
  from_b = cost_from(fork, inner, blocks, processor, b, size)
  prove million * here == own * million * unit + rate * from_a + (million - rate) * from_b by {
    going_deeper(fork, inner, blocks, processor, at, size)
  }

  unfold costs_at_least(ahead[b], fork, inner, blocks, processor, b)
  (low_a, low_b) = (ahead[a].units, ahead[b].units)
  scaling(cycles.units * million, own + rate * low_a + (million - rate) * low_b, million * unit)
}
