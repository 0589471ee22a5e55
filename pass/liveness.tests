import random
import ../code { Predicate }
import ./helpers { may_read, parse }
import ./samples

fn live_sets(blocks: [Block]) -> List<PredicateSet> {
  live_on_entry(blocks.map(block => Usage.of(block)), Flow.new(blocks))
}

test "only an unguarded write ends a value's life" {
  function = parse("a: p0 = r0 < 1, (p0) p1 = r0 < 2, jump b, b: p2 = p0 and p1, return")
  expect live_sets(function.blocks)[0] == predicate_set.only(1)
}

test "a value that the next turn of a loop reads is live all through it" {
  function = parse("a: (p63) r0 = 1, jump b, b: jump c, c: jump a")
  expect live_sets(function.blocks).all(live => live == predicate_set.only(63))
}

test "a register is live exactly when some path reads it first" (seed: u64) {
  var rng = random.new(seed)
  function = samples.function(edit rng)
  for at, live in live_sets(function.blocks) {
    for number in 0..=samples.register_count {
      predicate = Predicate(number)
      var seen = Set<BlockId>()
      expect live.has(predicate) == may_read(function.blocks, BlockId(at), predicate, edit seen)
    }
  }
}
