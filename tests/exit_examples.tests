// Worked examples of forks that have a rare way out.

import ../assembly
import ../ifconvert { Limits, convert }
import ../pass/helpers { outcome, parse }
import ../processor { Processor }
import ../report { Kept, Reason }

const source = """
  top: p0 = r1 == 0, branch p0 to a else b runs 1000 taken 50% missed 50%
  a: r4 = r4 + r2, p1 = r4 > 100, branch p1 to out else next runs 500 taken 2% missed 2%
  b: r4 = r4 - 1, jump next
  next: store r4 at r5, return
  out: return
  """

fn exit_to_out(costs: Str, saving: Int, rates: Str) -> List<Text> {
  [
    "top: removed 2 branches, added an exit to out, from {costs} cycles, saving {saving} in all",
    "out else next runs 1000 {rates}",
  ]
}

fn usual() -> List<Text> { exit_to_out("11.16 to 5.16", 6000, "taken 1% missed 1%") }

fn kept(label: Str, reason: Reason) -> Text { "{Kept { label, reason }}" }

fn both_kept(reason: Reason) -> List<Text> { [kept("top", reason), kept("a", reason)] }

fn with_rates(rates: Str) -> Text { source.replace("taken 2% missed 2%", rates) }

fn with_out(body: Str) -> Text { source.replace("out: return", "out: {body}") }

test "the common part is flattened, and one branch is left to the rare path" {
  conversion = convert(parse(source))
  expect conversion.function == parse("""
    top: p0 = r1 == 0, (p0) r4 = r4 + r2, (p0) p1 = r4 > 100, p2 = p0 and p1, (!p0) r4 = r4 - 1
    branch p2 to out else next runs 1000 taken 1% missed 1%
    next: store r4 at r5, return
    out: return
    """)

  expect conversion.changes.map(change => change.exit) == ["out"] and conversion.kept == []
  expect "{conversion.changes[0]}"
    == "top: removed 2 branches, added an exit to out, from 11.16 to 5.16 cycles, saving 6000 in all"
}

test "the rare way may be the one that isn't taken" {
  text = with_rates("taken 98% missed 2%").replace("p1 to out else next", "!p1 to next else out")
  expect convert(parse(text)) == convert(parse(source))
}

test "a way is rare below 10%, or the caller's own limit" {
  expect outcome(with_rates("taken 9% missed 10%"))
    == exit_to_out("11.80 to 5.80", 6000, "taken 4.5% missed 5%")

  text = with_rates("taken 10% missed 10%")
  expect outcome(text) == both_kept(:no_join)
  expect outcome(text, limits: Limits { rare_below: 0.11 })
    == exit_to_out("11.80 to 5.80", 6000, "taken 5% missed 5%")
  expect outcome(source, limits: Limits { rare_below: 0 }) == both_kept(:no_join)
}

test "the new branch's wrong guesses count toward the flat cost, and a tie keeps the branches" {
  expect outcome(with_rates("taken 2% missed 0%"))
    == exit_to_out("11.00 to 5.16", 5840, "taken 1% missed 1%")
  expect outcome(with_rates("taken 2% missed 6%"))
    == exit_to_out("11.48 to 5.48", 6000, "taken 1% missed 3%")
  expect outcome(source.replace("missed 50%", "missed 12.5%")) == both_kept(:no_join)
  expect outcome(source.replace("missed 50%", "missed 12.5001%"))
    == exit_to_out("5.16 to 5.16", 0, "taken 1% missed 1%")
}

test "a rare path that rejoins is left out only if that saves more" {
  slow = with_out("r4 = r4 * 3, jump next")
  expect outcome(slow) == usual()
  expect outcome(slow, limits: Limits { rare_below: 0 })
    == ["top: removed 2 branches, from 11.19 to 7.00 cycles, saving 4190 in all"]
  expect outcome(with_out("r4 = r4 + 3, jump next"))
    == ["top: removed 2 branches, from 11.17 to 5.00 cycles, saving 6170 in all"]
}

test "a call may follow the exit, but a branch that's kept for a call gets none" {
  expect outcome(with_out("call f1, return")) == usual()
  expect outcome(with_out("call f1, jump next")) == both_kept(:has_call)
}

test "a branch that's kept for a call isn't removed by a fork that's too large to see the call" {
  text = with_out("call f1, jump next")
  expect outcome(text, limits: Limits { max_instructions: 3 })
    == [kept("top", :too_large), kept("a", :has_call)]
}

fn with_a_call_after(count: Size) -> Text {
  """
    top: p0 = r1 == 0, branch p0 to a else b runs 1000 taken 50% missed 50%
    a: p1 = r4 > 100, branch p1 to slow else next runs 0 taken 0% missed 0%
    b: r4 = r4 - 1, jump next
    slow: {"r5 = r5 + 1,".repeat(count)} call f1, jump next
    next: return
    """
}

test "a branch with a call stays even if it never ran, unless its fork is over the size limits" {
  text = with_a_call_after(63)
  expect outcome(text) == [kept("top", :too_large), kept("a", :never_runs)]
  expect convert(parse(text)).function == parse(text)
  expect outcome(with_a_call_after(64)) == [
    "top: removed 2 branches, added an exit to slow, from 10.50 to 4.00 cycles, saving 6500 in all",
    "slow else next runs 1000 taken 0% missed 0%",
  ]
}

test "a register that the rare path needs isn't borrowed" {
  text = with_out("(p2) r4 = 0, return")
  expect outcome(text, Processor { predicate_count: 3 }) == both_kept(:no_join)

  four = Processor { predicate_count: 4 }
  expect outcome(text, four) == usual()
  expect assembly.format(convert(parse(text), four).function).contains("branch p3 to out")
}

test "several rare ways may share the exit, but there's only one" {
  text = source.replace(
    "jump next",
    "p1 = r4 < 0, branch p1 to other else next runs 500 taken 4% missed 4%",
  )
  expect outcome(text.replace("other", "out")) == [
    "top: removed 3 branches, added an exit to out, from 12.48 to 7.48 cycles, saving 5000 in all",
    "out else next runs 1000 taken 3% missed 3%",
  ]

  expect outcome("{text}, other: return")
    == [kept("top", :no_join), kept("a", :no_join), kept("b", :no_join)]
}

fn after_first(text: Str, missed: Str = "50%") -> Text {
  "first: p2 = r6 == 0, branch p2 to top else next runs 2000 taken 50% missed {missed}, {text}"
}

test "an outer fork takes over its inner one's exit, if it beats flattening just that" {
  expect outcome(after_first(source)) == [
    "first: removed 3 branches, added an exit to out, from 15.08 to 8.08 cycles, saving 14000 in all",
    "out else next runs 2000 taken 0.5% missed 0.5%",
  ]

  // With just `top` flattened, it costs 8.08 too.
  expect outcome(after_first(source, "25%")) == usual() + [kept("first", :no_join)]
}

test "an inner fork that would be flattened whole still offers a way out" {
  text = with_out("r4 = r4 * 3, jump next")
  small = Limits { max_instructions: 3 }
  expect outcome(text, limits: small) == usual()
  expect outcome(text.replace("missed 2%", "missed 20%"), limits: small)
    == exit_to_out("12.60 to 6.60", 6000, "taken 1% missed 10%")
}

fn exits_of(text: Str, processor: Processor = Processor {}) -> List<Text?> {
  convert(parse(text), processor).changes.map(change => change.exit)
}

test "on a tie, whole wins" {
  // The new branch would cost just what the rare path's multiplication does.
  text = with_out("r4 = r4 * 3, jump next").replace("taken 2% missed 2%", "taken 0% missed 0%")
  expect exits_of(text, Processor { branch: 3 }) == [none]
  expect exits_of(text, Processor { branch: 2.999999 }) == ["out"]
}

test "of two exits, the one that saves more wins, and then the one that comes first" {
  text = """
    top: branch p0 to a else b runs 1000 taken 50% missed 50%
    a: branch p1 to x else next runs 500 taken 2% missed 2%
    b: branch p1 to y else next runs 500 taken 2% missed 2%
    next: return
    """

  (x, y) = ("x: r4 = r4 * 3, jump next", "y: r4 = r4 * 3, jump next")
  expect exits_of("{text}, {x}, {y}") == ["x"]
  expect exits_of("{text}, {y}, {x}") == ["y"]
  expect exits_of("{text}, {x}, {y.replace("*", "/")}") == ["y"]
}

test "the flat cost is rounded up" {
  conversion = convert(parse(with_rates("taken 0.0001% missed 0%")), Processor { penalty: 16.1 })
  expect conversion.changes.map(change => change.costs.flat) == [5.000017]
}

test "a rare `continue` is an exit to the fork's own head" {
  conversion = convert(parse(source.replace("to out", "to top")))
  expect conversion.changes.map(change => (change.label, change.exit)) == [("top", "top")]
}

test "the highest costs, the most runs and the longest sides don't overflow with an exit" {
  set_time_limit(120s)
  costly = Processor { simple: 0, divide: 1_000_000, branch: 1_000_000, penalty: 1_000_000 }
  function = parse("""
    h: branch p0 to a else j runs {1 << 56} taken 100% missed 100%
    a: {"r0 = r0 / 3,".repeat(65_535)} branch p1 to x else j runs 1 taken 49.9999% missed 100%
    j: return
    x: return
    """)

  limits = Limits { max_instructions: 65_535, rare_below: 0.5 }
  expect convert(function, costly, limits).changes.map(change => (change.exit, change.gain()))
    == [("x", 2_000_000)]
}
