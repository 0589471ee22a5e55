// Worked examples of an exit to a side of an inner fork that would otherwise be flat.

import ../ifconvert { convert }
import ../pass/helpers { no_exits, outcome, parse }

const ending = "r5 = r4 * r4, r5 = r5 * r3, store r5 at r6, jump next"

fn source(top_missed: Str = "50%", a_missed: Str = "2%", c: Str = "r4 = 0 - r2") -> Text {
  """
    top: p0 = r1 == 0, branch p0 to a else next runs 1000 taken 50% missed {top_missed}
    a: p1 = r2 < 0, branch p1 to c else d runs 500 taken 2% missed {a_missed}
    c: {c}, {ending}
    d: r4 = r2, {ending}
    next: return
    """
}

fn exit_to_c(costs: Str, saving: Int, missed: Str = "1%") -> List<Text> {
  [
    "top: removed 2 branches, added an exit to c, from {costs} cycles, saving {saving} in all",
    "c else next runs 1000 taken 1% missed {missed}",
  ]
}

fn just_a(top_cost: Str) -> List<Text> {
  [
    "a: removed 1 branch, from 9.32 to 9.00 cycles, saving 160 in all",
    "top: kept, since it costs {top_cost} cycles, and 19.00 if flat",
  ]
}

test "an exit undoes an inner change that saves less, and the side stays as written" {
  expect outcome(source()) == exit_to_c("14.08 to 12.16", 1920)
  expect convert(parse(source())).function == parse("""
    top: p0 = r1 == 0, (p0) p1 = r2 < 0, p2 = p0 and !p1, p3 = p0 and p1
    (p2) r4 = r2, (p2) r5 = r4 * r4, (p2) r5 = r5 * r3, (p2) store r5 at r6
    branch p3 to c else next runs 1000 taken 1% missed 1%
    c: r4 = 0 - r2, {ending}
    next: return
    """)
}

test "a tie keeps the inner change, and so does a way that isn't rare" {
  expect outcome(source("40%")) == exit_to_c("12.48 to 12.16", 320)
  expect outcome(source("39.0001%")) == exit_to_c("12.32 to 12.16", 160)
  expect outcome(source("39%")) == just_a("12.24")
  expect outcome(source(), limits: no_exits) == just_a("14.00")
}

test "an inner change is weighed by the outer fork's rates, and not by its own runs" {
  expect outcome(source("40%").replace("runs 500", "runs 500000"))
    == exit_to_c("12.48 to 12.16", 320)
}

fn with_a_fork_beyond(top_missed: Str) -> Text {
  fork = "p2 = r3 < 0, branch p2 to e else f runs 10 taken 50% missed 50%, e: r4 = 1, jump f, f:"
  source(top_missed, "15%", fork)
}

const beyond = "c: removed 1 branch, from 9.50 to 1.00 cycles, saving 85 in all"

test "a fork beyond the exit is still flattened" {
  expect outcome(with_a_fork_beyond("50%")) == exit_to_c("15.12 to 13.20", 1920, "7.5%") + [beyond]
}

test "a fork beyond the exit counts for the inner change that has it, and not for the exit" {
  // The exit would save 295 too.
  expect outcome(with_a_fork_beyond("39.8437%")) == [
    "a: removed 2 branches, from 11.59 to 11.00 cycles, saving 295 in all",
    "top: kept, since it costs 13.37 cycles, and 21.00 if flat",
  ]

  expect outcome(with_a_fork_beyond("39.8438%"))
    == exit_to_c("13.50 to 13.20", 295, "7.5%") + [beyond]
}
