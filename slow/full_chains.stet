// Converts a million blocks of `else if` chains whose cases are all rare, and prints how long that
// takes. test/rare_cases.stet times smaller ones in the gate.

import ../ifconvert { Limits }
import ../test/chains { Chain }

const case_count = 500_000

// Returns whether each chain became one change.
fn convert_chains(chain: Chain, limits: Limits) -> Bool {
  test_count = chain.test_count
  function = chain.repeated(case_count, n => "r2 = {n}")
  start = Clock.monotonic()
  change_count = ifconvert.convert(function, limits: limits).changes.size
  time = Clock.monotonic() - start
  Console.print("{test_count} tests: {change_count} changes, converted in {time.ms()} ms")
  change_count == case_count / test_count
}

fn main() -> u8 {
  is_right = convert_chains(Chain { test_count: 16, taken: 5, missed: 5 }, Limits {})
    and convert_chains(Chain { test_count: 32, taken: 1, missed: 8 }, Limits { max_blocks: 63 })
  if is_right { 0 } else { 1 }
}
