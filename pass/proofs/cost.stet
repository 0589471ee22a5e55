// Why the estimate is never too high. What has been added up so far, together with the exact cost
// of what each later node's chance leads to, is never more than the exact cost of the fork.

part of cost

spec fn exact(fork: Fork, blocks: [Block], processor: Processor, at: Int) -> Int {
  cost_from(fork, blocks, processor, at, fork.nodes.size)
}

spec fn cost_ahead(
  fork: Fork,
  blocks: [Block],
  processor: Processor,
  chances: [Share; 65],
  from: Int,
) -> Int {
  decreases max(fork.nodes.size - from, 0)

  if not 0 <= from < min(fork.nodes.size, 65) { return 0 }
  chances[from].units * exact(fork, blocks, processor, from)
    + cost_ahead(fork, blocks, processor, chances, from + 1)
}

spec fn is_within_total(
  fork: Fork,
  blocks: [Block],
  processor: Processor,
  spent: Cycles,
  chances: [Share; 65],
  from: Int,
) -> Bool {
  opaque

  spent.units * million * million * scale(fork.nodes.size)
      + cost_ahead(fork, blocks, processor, chances, from)
    <= million * exact(fork, blocks, processor, 0)
}

// Once the depth covers every path, more of it only changes the scale.
proof fn going_deeper(fork: Fork, blocks: [Block], processor: Processor, at: Int, depth: Int) {
  require fork.is_in(blocks), 0 <= at <= fork.nodes.size, depth >= fork.nodes.size - at
  decreases depth
  claim cost_from(fork, blocks, processor, at, depth + 1)
    == million * cost_from(fork, blocks, processor, at, depth)

  if at < fork.nodes.size {
    going_deeper(fork, blocks, processor, fork.nodes[at].if_true, depth - 1)
    going_deeper(fork, blocks, processor, fork.nodes[at].if_false, depth - 1)
  }
}

proof fn nothing_ahead(
  fork: Fork,
  blocks: [Block],
  processor: Processor,
  chances: [Share; 65],
  from: Int,
) {
  require 0 <= from <= 65, every each in from..65 { chances[each].units == 0 }
  decreases 65 - from
  claim cost_ahead(fork, blocks, processor, chances, from) == 0

  if from < 65 { nothing_ahead(fork, blocks, processor, chances, from + 1) }
}

proof fn starting(fork: Fork, blocks: [Block], processor: Processor, chances: [Share; 65]) {
  require fork.nodes.size >= 1,
    chances[0].units == million,
    every each in 1..65 { chances[each].units == 0 }
  claim is_within_total(fork, blocks, processor, 0, chances, 0)

  nothing_ahead(fork, blocks, processor, chances, 1)
}

proof fn sharing_out(
  fork: Fork,
  blocks: [Block],
  processor: Processor,
  before: [Share; 65],
  after: [Share; 65],
  node: Node,
  to_true: Int,
  to_false: Int,
  from: Int,
) {
  require 0 <= from <= fork.nodes.size <= 64, have_gained(before, after, node, to_true, to_false)
  decreases fork.nodes.size - from
  claim cost_ahead(fork, blocks, processor, after, from)
    == cost_ahead(fork, blocks, processor, before, from)
      + (if node.if_true >= from {
        to_true * exact(fork, blocks, processor, node.if_true)
      } else {
        0
      })
      + (if node.if_false >= from {
        to_false * exact(fork, blocks, processor, node.if_false)
      } else {
        0
      })

  if from < fork.nodes.size {
    sharing_out(fork, blocks, processor, before, after, node, to_true, to_false, from + 1)
  }
}

spec fn have_gained(
  before: [Share; 65],
  after: [Share; 65],
  node: Node,
  to_true: Int,
  to_false: Int,
) -> Bool {
  every each in 0..65 {
    after[each].units
      == before[each].units
        + (if each == node.if_true { to_true } else { 0 })
        + (if each == node.if_false { to_false } else { 0 })
  }
}

// A part of a chance that's rounded down leads to no more cost than the exact part does.
proof fn rounding_down(part: Int, chance: Int, rate: Int, amount: Int) {
  require part * million <= chance * rate, amount >= 0
  claim million * (part * amount) <= chance * (rate * amount)
}

proof fn spending(
  fork: Fork,
  blocks: [Block],
  processor: Processor,
  at: Int,
  was_spent: Cycles,
  before: [Share; 65],
  spent: Cycles,
  after: [Share; 65],
  cost: Int,
  to_true: Int,
  to_false: Int,
) {
  require fork.is_in(blocks), 0 <= at < fork.nodes.size
  require is_within_total(fork, blocks, processor, was_spent, before, at)

  node = fork.nodes[at]
  chance = before[at].units
  taken = profile_at(fork, blocks, at)?.taken.units else million
  own = node_cost(fork, blocks, processor, at)

  require chance >= 0,
    cost * million <= own,
    (spent.units - was_spent.units) * million <= chance * cost
  require to_true * million <= chance * taken, to_false * million <= chance * (million - taken)
  require have_gained(before, after, node, to_true, to_false)

  claim is_within_total(fork, blocks, processor, spent, after, at + 1)

  size = fork.nodes.size
  unit = scale(size)
  added = spent.units - was_spent.units
  (here, on_true, on_false) = (
    exact(fork, blocks, processor, at),
    exact(fork, blocks, processor, node.if_true),
    exact(fork, blocks, processor, node.if_false),
  )
  prove fork.has_true_links(blocks, at)
  prove million * here == own * million * unit + taken * on_true + (million - taken) * on_false by {
    going_deeper(fork, blocks, processor, at, size)
  }

  sharing_out(fork, blocks, processor, before, after, node, to_true, to_false, at + 1)
  rounding_down(added * million, chance, own, million * unit)
  prove added * million * million * unit + to_true * on_true + to_false * on_false <= chance * here
  unfold is_within_total(fork, blocks, processor, was_spent, before, at)
}
