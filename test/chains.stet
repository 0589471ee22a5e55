// Writes `else if` chains whose cases are all rare, so that each of them could be the exit, for the
// scripts that time them.

import ../assembly
import ../code { Function }

// The rates are those of each case, as percentages.
pub data Chain { test_count: Int, taken: Int, missed: Int }

// Returns the test s{n} and its case. The next test is s{n + 1}, and a chain rejoins where the next
// one starts. In a chain that's turned, the case is the way that isn't taken.
pub fn Chain.link(self, n: Int, side: Str, is_turned: Bool = false) -> Text {
  ways: Text = if is_turned {
    "!p0 to s{n + 1} else a{n} runs 1000 taken {100 - @taken}%"
  } else {
    "p0 to a{n} else s{n + 1} runs 1000 taken {@taken}%"
  }

  "s{n}:\np0 = r0 < r1\nbranch {ways} missed {@missed}%\n"
    + "a{n}:\n{side}\njump s{(n + 1).round_up(@test_count)}\n"
}

// Returns one such chain after another, with this many cases in all. Case n runs `side(n)`.
pub fn Chain.repeated(
  self,
  case_count: Int,
  side: fn(Int) -> Text,
  is_turned: Bool = false,
) -> Function {
  var text = ""
  for n in 0..case_count { text.add(@link(n, side(n), is_turned)) }
  assembly.parse("{text}s{case_count}:\nreturn\n")
}
