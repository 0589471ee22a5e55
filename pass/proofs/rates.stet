// Why the digits are the exact rates.

part of rates

// The number that these digits spell, in units of the last.
spec fn value(digits: Digits, first: Int, last: Int) -> Int {
  decreases max(last - first + 1, 0)
  claim result >= 0

  if not 0 <= first <= last <= 64 { return 0 }
  digits[first] * scale(last - first) + value(digits, first + 1, last)
}

spec fn has_places(digits: Digits, places: Int) -> Bool {
  every at in 1..65 { digits[at] < million and (at <= places or digits[at] == 0) }
}

spec fn is_count(
  digits: Digits,
  event: Event,
  fork: Fork,
  blocks: [Block],
  at: Int,
  places: Int,
) -> Bool {
  has_places(digits, places)
    and value(digits, 0, places) == count_from(event, fork, blocks, at, places)
}

proof fn adding_a_zero(digits: Digits, first: Int, last: Int) {
  require 0 <= first <= last + 1 <= 64, digits[last + 1] == 0
  decreases last + 1 - first
  claim value(digits, first, last + 1) == million * value(digits, first, last)

  if first <= last { adding_a_zero(digits, first + 1, last) }
}

// Once the depth covers every path, more of it only changes the scale.
proof fn going_deeper(event: Event, fork: Fork, blocks: [Block], at: Int, depth: Int) {
  require fork.is_in(blocks), at >= 0, depth >= max(fork.nodes.size - at, 0)
  decreases depth
  claim count_from(event, fork, blocks, at, depth + 1)
    == million * count_from(event, fork, blocks, at, depth)

  if at < fork.nodes.size {
    going_deeper(event, fork, blocks, fork.nodes[at].if_true, depth - 1)
    going_deeper(event, fork, blocks, fork.nodes[at].if_false, depth - 1)
  }
}

proof fn adding_a_place(
  digits: Digits,
  event: Event,
  fork: Fork,
  blocks: [Block],
  at: Int,
  places: Int,
) {
  require fork.is_in(blocks), at >= 0, max(fork.nodes.size - at, 0) <= places < 64
  require is_count(digits, event, fork, blocks, at, places)
  claim is_count(digits, event, fork, blocks, at, places + 1)

  adding_a_zero(digits, 0, places)
  going_deeper(event, fork, blocks, at, places)
}

proof fn adding_a_node(
  digits: Digits,
  ahead: [Digits],
  event: Event,
  fork: Fork,
  blocks: [Block],
  at: Int,
) {
  size = fork.nodes.size
  places = size - at

  require fork.is_in(blocks), 0 <= at < size, ahead.size == size + 2
  require every done in at + 1..size + 2 {
    is_count(ahead[done], event, fork, blocks, done, places - 1)
  }

  node = fork.nodes[at]
  taken = profile_at(fork, blocks, at)?.taken.units else million

  require has_places(digits, places)
  require value(digits, 0, places)
    == count_at(event, fork, blocks, at) * scale(places)
      + taken * value(ahead[node.if_true], 0, places - 1)
      + (million - taken) * value(ahead[node.if_false], 0, places - 1)

  claim is_count(digits, event, fork, blocks, at, places)
  claim every done in at + 1..size + 2 {
    is_count(ahead[done], event, fork, blocks, done, places)
  } by {
    adding_a_place(ahead[done], event, fork, blocks, done, places - 1)
  }
}

// A fraction is less than a whole, and is nothing only if all its digits are.
proof fn rounding_up(digits: Digits, first: Int, last: Int) {
  require 1 <= first <= last + 1 <= 65, has_places(digits, last)
  decreases last + 1 - first
  claim value(digits, first, last) < scale(last + 1 - first)
  claim (value(digits, first, last) == 0) == every at in first..last + 1 { digits[at] == 0 }

  if first <= last { rounding_up(digits, first + 1, last) }
}
