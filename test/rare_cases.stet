// Times `else if` chains whose cases are all rare, so that each of them could be the exit. To allow
// for the machine, each is compared with itself when no exits are allowed.

import ../code { Function }
import ../ifconvert { Limits }
import ./chains { Chain }

const case_count = 3200

const samples = [
  Chain { test_count: 16, taken: 5, missed: 5 },
  Chain { test_count: 16, taken: 5, missed: 40 },
  Chain { test_count: 32, taken: 1, missed: 8 },
  Chain { test_count: 32, taken: 1, missed: 40 },
]

fn time(function: Function, limits: Limits) -> Int {
  start = Clock.monotonic()
  _ = ifconvert.convert(function, limits: limits)
  (Clock.monotonic() - start).micros()
}

// Flattening a chain again for each of its exits would take about as many times longer as it has
// tests. The tries take turns, and their medians count, since a busy machine can slow any of them.
fn is_quick(chain: Chain, side: Str, is_turned: Bool) -> Bool {
  test_count = chain.test_count
  function = chain.repeated(case_count, _ => side, is_turned)
  limits = Limits { max_blocks: min(2 * test_count, 63) }
  var with_exits = List<Int>(), without = List<Int>()
  for _ in 0..7 {
    with_exits.push(time(function, limits))
    without.push(time(function, Limits { ..limits, rare_below: 0 }))
  }

  ratio = F64(with_exits.sorted()[3]) / F64(without.sorted()[3])
  way = if is_turned { "last" } else { "first" }
  Console.print("{chain}, `{side}` {way}: {ratio.to_fixed(1)} times as long with exits")
  ratio < 0.75 * F64(test_count)
}

fn main() -> u8 {
  var slow_count = 0
  for chain in samples {
    for side in ["r2 = 1", "r2 = r2 * 3", "(p1) r2 = 1"] {
      for is_turned in [false, true] { slow_count += Int(not is_quick(chain, side, is_turned)) }
    }
  }

  if slow_count == 0 { 0 } else { 1 }
}
