// Converts a million blocks of `else if` chains whose cases are all rare, and prints how long that
// takes. test/rare_cases.stet times smaller ones in the gate.

import ../assembly
import ../ifconvert { Limits }

const case_count = 500_000

// Returns whether each chain became one change.
fn convert_chains(test_count: Int, rates: Str, limits: Limits) -> Bool {
  var text = ""
  for n in 0..case_count {
    text.add("s{n}:\np0 = r0 < r1\nbranch p0 to a{n} else s{n + 1} runs 1000 {rates}\n")
    text.add("a{n}:\nr2 = {n}\njump s{(n + 1).round_up(test_count)}\n")
  }

  function = assembly.parse("{text}s{case_count}:\nreturn\n")
  start = Clock.monotonic()
  change_count = ifconvert.convert(function, limits: limits).changes.size
  time = Clock.monotonic() - start
  Console.print("{test_count} tests: {change_count} changes, converted in {time.ms()} ms")
  change_count == case_count / test_count
}

fn main() -> u8 {
  is_right = convert_chains(16, "taken 5% missed 5%", Limits {})
    and convert_chains(32, "taken 1% missed 8%", Limits { max_blocks: 63 })
  if is_right { 0 } else { 1 }
}
