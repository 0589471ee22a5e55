// Worked examples of forks whose sides share an ending.

import ../ifconvert { Limits, convert }
import ../pass/helpers { outcome, parse }
import ../processor { Processor }
import ../simulator { State }

const ending = "r5 = r4 / 7, store r5 at r6"

fn source(a: Str = "r4 = r2 + r3, {ending}", b: Str = "r4 = r2 - r3, {ending}") -> Text {
  """
    top: p0 = r1 == 0, branch p0 to a else b runs 1000 taken 50% missed 50%
    a: {a}, jump next
    b: {b}, jump next
    next: return
    """
}

fn removed(costs: Str, saving: Int) -> List<Text> {
  ["top: removed 1 branch, from {costs} cycles, saving {saving} in all"]
}

fn kept(branching: Str, flat: Str) -> List<Text> {
  ["top: kept, since it costs {branching} cycles, and {flat} if flat"]
}

fn usual() -> List<Text> { removed("31.00 to 23.00", 8000) }

// The fork has to become this code, with no register borrowed.
fn expect_flat(text: Str, code: Str, processor: Processor = Processor {}) {
  conversion = convert(parse(text), processor)
  expect conversion.function == parse("top: p0 = r1 == 0, {code}, jump next, next: return")
  expect conversion.changes.map(change => change.predicates_borrowed) == [0]
}

const values = "(p0) r4 = r2 + r3, (!p0) r4 = r2 - r3"

test "the ending comes once, after the sides, and is paid for once" {
  expect_flat(source(), "{values}, {ending}")
  expect outcome(source()) == usual()
}

test "the lower cost decides, and a fork that stays keeps all its copies" {
  expect outcome(source().replace("missed 50%", "missed 1%")) == removed("23.16 to 23.00", 160)

  text = source().replace("missed 50%", "missed 0%")
  expect outcome(text) == kept("23.00", "23.00")
  expect convert(parse(text)).function == parse(text)
}

test "only what's written the same, up to the very end, is shared" {
  (b, flat) = each(
    ("r5 = r4 / 9, store r5 at r6", "43.00"),
    ("r5 = r4 / 7, store r5 at r7", "44.00"),
    ("r5 = r4 / 7, (p1) store r5 at r6", "45.00"),
  )

  expect outcome(source(b: "r4 = r2 - r3, {b}")) == kept("31.00", flat)
}

test "the ending may be the whole of a side, or of both" {
  expect outcome(source(b: ending)) == removed("30.50 to 22.00", 8500)
  expect_flat(source(b: ending), "(p0) r4 = r2 + r3, {ending}")
  expect outcome(source(ending, ending)) == removed("30.00 to 21.00", 9000)
  expect_flat(source(ending, ending), ending)
}

test "the ending keeps its own guards, and borrows nothing for them" {
  text = source().replace("store", "(p1) store")
  two = Processor { predicate_count: 2 }
  expect outcome(text, two) == usual()
  expect_flat(text, "{values}, r5 = r4 / 7, (p1) store r5 at r6", two)
}

test "the ending may overwrite the branch's condition, which then needs no copy" {
  text = source().replace("at r6", "at r6, p0 = r5 < 9")
  one = Processor { predicate_count: 1 }
  expect outcome(text, one) == removed("32.00 to 24.00", 8000)
  expect_flat(text, "{values}, {ending}, p0 = r5 < 9", one)
}

fn three_sides(c: Str, d: Str) -> Text {
  inner = "p1 = r1 < 0, branch p1 to c else d runs 500 taken 50% missed 50%"
  source(b: "{inner}, c: {c}, {ending}, jump next, d: {d}, {ending}")
}

test "three sides share one ending" {
  text = three_sides("r4 = r2", "r4 = r3")
  expect outcome(text)
    == ["top: removed 2 branches, from 36.00 to 27.00 cycles, saving 9000 in all"]
  expect convert(parse(text)).function == parse("""
    top: p0 = r1 == 0, (p0) r4 = r2 + r3, (!p0) p1 = r1 < 0, p2 = !p0 and p1, p3 = !p0 and !p1
    (p2) r4 = r2, (p3) r4 = r3, {ending}, jump next
    next: return
    """)
}

test "inner sides that have nothing but the ending need no logic" {
  expect_flat(three_sides("", ""), "(p0) r4 = r2 + r3, (!p0) p1 = r1 < 0, {ending}")
}

test "an inner fork shares its ending, though the one around it has none" {
  first = "first: p2 = r7 == 0, branch p2 to top else next runs 2000 taken 50% missed 50%"
  expect outcome("{first}, {source()}")
    == usual() + ["first: kept, since it costs 21.00 cycles, and 47.00 if flat"]
}

test "the size limits count every copy" {
  expect outcome(source(), limits: Limits { max_instructions: 5 })
    == ["top: kept, since it doesn't rejoin within the size limits"]
  expect outcome(source(), limits: Limits { max_instructions: 6 }) == usual()
}

test "a call in the ending keeps the branch" {
  expect outcome(source("call f1", "call f1")) == ["top: kept, since it contains a call"]
}

test "what the sides begin with isn't merged" {
  expect_flat(
    source("r2 = 1, r4 = 2", "r2 = 1, r4 = 3"),
    "(p0) r2 = 1, (p0) r4 = 2, (!p0) r2 = 1, (!p0) r4 = 3",
  )
}

// It leaves early if r4 is zero, which protects the division.
fn with_exit(last: Str = "r5 = r2 / r4, store r5 at r6") -> Text {
  """
    top: p0 = r1 == 0, branch p0 to a else b runs 1000 taken 50% missed 50%
    a: r4 = r3, p1 = r4 == 0, branch p1 to out else c runs 500 taken 2% missed 2%
    b: r4 = 7, {last}, jump next
    c: {last}, jump next
    next: return
    out: return
    """
}

fn expect_flat_with_exit(text: Str, last: Str, processor: Processor = Processor {}) {
  expect convert(parse(text), processor).function == parse("""
    top: p0 = r1 == 0, (p0) r4 = r3, (p0) p1 = r4 == 0, p2 = p0 and p1, (!p0) r4 = 7, {last}
    branch p2 to out else next runs 1000 taken 1% missed 1%
    next: return
    out: return
    """)
}

test "a fork with an exit has its ending once, guarded by the opposite of the exit's condition" {
  expect_flat_with_exit(with_exit(), "(!p2) r5 = r2 / r4, (!p2) store r5 at r6")
  expect outcome(with_exit()) == [
    "top: removed 2 branches, added an exit to out, from 31.95 to 26.16 cycles, saving 5790 in all",
    "out else next runs 1000 taken 1% missed 1%",
  ]
}

test "a run that leaves by the exit doesn't divide or store" {
  conversion = convert(parse(with_exit()))
  expect conversion.kept == []
  (r1, r3, stored) = each((0, 0, -1), (0, 2, 21), (1, 0, 6))
  var state = State { memory: [-1] }
  (state.registers[1], state.registers[2], state.registers[3]) = (r1, 42, r3)
  _ = simulator.run(conversion.function, edit state, Processor {})
  expect state.memory == [stored]
}

test "with an exit, the ending's own guards take a register, but its comparisons need no copy" {
  text = with_exit("(p1) store r5 at r6")
  expect_flat_with_exit(text, "p3 = !p2 and p1, (p3) store r5 at r6")
  expect convert(parse(text), Processor { predicate_count: 3 }).changes == []

  three = Processor { predicate_count: 3 }
  expect_flat_with_exit(with_exit("p0 = r5 < 9"), "(!p2) p0 = r5 < 9", three)
}
