// An `else if` chain has to fare the same, whichever way round each of its branches is written.

import ../code { Function }
import ../ifconvert { convert }
import ../pass/helpers { parse }
import ../processor { Processor }

// Writes the nth branch the other way round if bit n of `mixture` is set.
fn turned(function: Function, mixture: Int) -> Function {
  var blocks = copy function.blocks, bits = mixture
  for edit block in blocks {
    if edit block.exit is :branch(branch) {
      if bits % 2 == 1 {
        branch.condition = branch.condition.opposite()
        (branch.if_true, branch.if_false) = (branch.if_false, branch.if_true)
        if edit branch.profile is some(profile) { profile.taken = 1 - profile.taken }
      }

      bits /= 2
    }
  }

  Function.new(blocks)
}

test "a chain of four tests borrows two registers" {
  var text = ""
  for n in 0..4 {
    text.add(
      "t{n}: p0 = r1 == {n}, branch p0 to a{n} else t{n + 1} runs 1000 taken 20% missed 40%,"
    )
    text.add("a{n}: r2 = {n}, jump end,")
  }

  function = turned(parse("{text} t4: r2 = 4, jump end, end: return"), each(0..16))
  changes = convert(function, Processor { predicate_count: each(3, 8) }).changes
  expect changes.map(change => "{change}")
    == ["t0: removed 4 branches, from 24.80 to 15.00 cycles, saving 9796 in all"]
  expect changes[0].predicates_borrowed == 2
}
