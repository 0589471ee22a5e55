import ./pass/helpers { no_exits, parse }
import ./report { Costs, Reason }

// A fork that the processor guesses wrongly half the time.
const coin = "runs 1000 taken 50% missed 50%"

// Returns why each branch was kept.
fn reasons(
  text: Str,
  processor: Processor = Processor {},
  limits: Limits = Limits {},
) -> List<Reason> {
  convert(parse(text), processor, limits).kept.map(kept => kept.reason)
}

test "an unpredictable fork in a loop is flattened, and the loop's own branch stays" {
  conversion = convert(parse("""
    top: p0 = r1 != 0, branch p0 to read else zero {coin}
    read: r2 = load r1, jump next
    zero: r2 = 0, jump next
    next: r0 = r0 - 1, p0 = r0 > 0, branch p0 to top else end runs 1000 taken 99.9% missed 0.2%
    end: return
    """))

  expect conversion.function == parse("""
    top: p0 = r1 != 0, (p0) r2 = load r1, (!p0) r2 = 0, jump next
    next: r0 = r0 - 1, p0 = r0 > 0, branch p0 to top else end runs 1000 taken 99.9% missed 0.2%
    end: return
    """)

  expect conversion.changes.map(change => "{change}")
    == ["top: removed 1 branch, from 10.50 to 3.00 cycles, saving 7500 in all"]
  expect conversion.kept == [Kept { label: "next", reason: :no_join }]
}

fn triangle(profile: Str, side: Str = "r0 = r0 * r0") -> Text {
  "h: branch p0 to a else j {profile}, a: {side}, jump j, j: return"
}

test "a tie keeps the branch, and the least gain removes it" {
  expect reasons(triangle("runs 1 taken 50% missed 3.125%"))
    == [:not_cheaper(Costs { branching: 3, flat: 3 })]
  expect reasons(triangle("runs 1 taken 50% missed 3.1251%")) == []
}

test "half a cycle isn't reported as a whole one" {
  conversion = convert(parse(triangle("runs 1 taken 50% missed 6.25%")))
  expect conversion.changes.map(change => "{change}")
    == ["h: removed 1 branch, from 3.50 to 3.00 cycles, saving 0 in all"]
}

test "a fork stays if it has no profile, never runs or is too large" {
  expect reasons(triangle("")) == [:no_profile]
  expect reasons(triangle("runs 0 taken 50% missed 50%")) == [:never_runs]
  expect reasons("start: return, {triangle(coin)}") == [:never_runs]
  expect reasons(triangle(coin, "r0 = 1,".repeat(65))) == [:too_large]
}

test "a call keeps the forks around it, but not those beside it" {
  expect reasons(triangle(coin, each("call f1", "(p1) call f1"))) == [:has_call]
  conversion = convert(parse("""
    h: branch p0 to a else j {coin}
    a: call f1, branch p1 to b else j {coin}
    b: r0 = 1, jump j
    j: call f2, return
    """))

  expect conversion.kept == [Kept { label: "h", reason: :has_call }]
  expect conversion.changes.map(change => change.label) == ["a"]
}

fn nested(outer: Str, inner: Str, after: Str = "") -> Text {
  """
    h: branch p0 to a else j {outer}
    a: branch p1 to b else j {inner}
    b: r0 = r0 * r0, jump j
    j: {after}, return
    """
}

test "a predictable inner branch is flattened for the sake of the fork around it" {
  function = parse(nested(coin, "runs 500 taken 1% missed 1%"))
  conversion = convert(function, limits: no_exits)
  expect conversion.function == parse("h: p2 = p0 and p1, (p2) r0 = r0 * r0, jump j, j: return")
  expect conversion.changes.map(change => (change.branches_removed, change.predicates_borrowed))
    == [(2, 1)]
  expect convert(function).changes.map(change => (change.exit, change.costs.flat)) == [("b", 2.08)]
}

test "an outer fork stays if flattening only the inner one is better" {
  // As written it costs 6.25, so 4 would be a gain, but a smaller one.
  conversion = convert(parse(nested("runs 2000 taken 50% missed 0%", coin)))
  expect conversion.kept.map(kept => kept.reason)
    == [:not_cheaper(Costs { branching: 2.5, flat: 4 })]
  expect conversion.changes.map(change => change.label) == ["a"]
}

test "an outer fork has to beat the gains of all its inner forks together" {
  // Flat, it costs 8. Its inner forks save 3.75 each, so with only one of them it would cost 8.55.
  text = """
    h: branch p0 to a else c runs 2000 taken 50% missed 5%
    a: branch p1 to b else j {coin}
    b: r0 = r0 * r0, jump j
    c: branch p1 to d else j {coin}
    d: r0 = r0 * r0, jump j
    j: return
    """

  conversion = convert(parse(text))
  expect conversion.changes.map(change => change.label) == ["a", "c"]
  expect conversion.kept.map(kept => kept.reason)
    == [:not_cheaper(Costs { branching: 4.8, flat: 8 })]

  // With both of them it now costs 8 too, and then a little more.
  expect reasons(text.replace("missed 5%", "missed 25%"))
    == [:not_cheaper(Costs { branching: 8, flat: 8 })]
  expect reasons(text.replace("missed 5%", "missed 25.0001%")) == []
}

test "an outer fork has to beat its inner ones exactly, even if a side is very rare" {
  // With just `a` flattened it costs 1 + 16 * 26.25% + 80% * 21, which is 22. Flat, it costs 22
  // too.
  text = """
    h: branch p0 to a else j runs 1 taken 80% missed 26.25%
    a: branch p1 to b else j runs 1 taken 25% missed 100%
    b: branch p2 to c else j runs 1 taken 0.0005% missed 100%
    c: r0 = r0 / 3, jump j
    j: return
    """

  expect reasons(text, limits: no_exits) == [:not_cheaper(Costs { branching: 22, flat: 22 })]
  expect reasons(text.replace("26.25%", "26.2501%"), limits: no_exits) == []
}

test "the cost of a kept fork isn't negative, even if its inner ones are very rare" {
  text = """
    h: branch p0 to a else j runs 1 taken 0.0001% missed 0%
    a: branch p1 to b else j runs 1 taken 50% missed 10%
    b: branch p2 to j else j runs 1 taken 50% missed 100%
    j: return
    """

  expect reasons(text, Processor { branch: 0 }) == [:not_cheaper(Costs { branching: 0, flat: 0 })]
}

test "an inner branch that never ran doesn't keep the fork around it" {
  function = parse(nested(coin, "runs 0 taken 0% missed 0%"))
  conversion = convert(function, limits: no_exits)
  expect conversion.changes.map(change => (change.branches_removed, change.costs))
    == [(2, Costs { branching: 9.5, flat: 4 })]
  expect convert(function).changes.map(change => (change.exit, change.costs.flat)) == [("b", 2)]
}

test "a register can be borrowed if the head's own code is the last to read it" {
  text = nested(coin, coin).replace("h:", "h: (p2) r0 = 1,")
  expect convert(parse(text), Processor { predicate_count: 3 }).function
    == parse("h: (p2) r0 = 1, p2 = p0 and p1, (p2) r0 = r0 * r0, jump j, j: return")
}

test "by default, a fork's sides may have 32 blocks and 64 instructions" {
  (blocks, instructions, expected): (Int, Int, List<Reason>) =
    each((32, 64, []), (33, 64, [:too_large]), (32, 65, [:too_large]))

  var text = "h: branch p0 to b1 else j runs 1 taken 99% missed 50%,"
  for at in 1..blocks { text.add("b{at}: jump b{at + 1},") }
  text.add("b{blocks}: {"r0 = 1,".repeat(instructions)} jump j, j: return")
  expect reasons(text) == expected
}

test "a register isn't borrowed if it's missing, reserved or needed later" {
  three = Processor { predicate_count: 3 }
  expect reasons(nested(coin, coin), three) == []
  expect reasons(nested(coin, coin), Processor { predicate_count: 2 }) == [:too_few_predicates]
  expect reasons(nested(coin, coin), Processor { ..three, reserved: [2] }) == [:too_few_predicates]
  expect reasons(nested(coin, coin, "(p2) r0 = 1"), three) == [:too_few_predicates]
  expect reasons(nested(coin, coin, "p2 = r0 < 1, (p2) r0 = 1"), three) == []
}

test "code for a larger processor is refused" {
  expect convert(parse(triangle(coin, each("p8 = p0", "(p8) r0 = 1")))) fails NoSuchPredicate {
    label: "a",
    predicate: 8,
  }
}

test "the highest costs, the most runs and the longest sides don't overflow" {
  set_time_limit(120s)
  costly = Processor { divide: 1_000_000, branch: 1_000_000, penalty: 1_000_000 }
  function = parse(triangle("runs {1 << 56} taken 100% missed 100%", "r0 = r0 / 3,".repeat(65_535)))
  [change] =
    convert(function, costly, Limits { max_instructions: 65_535 }).changes else panic("it pays")
  expect change.gain() == 2_000_000 and change.total_gain() == 2e6 * F64(1 << 56)
}

test "a processor on which nothing costs anything keeps its branches" {
  free = Processor { multiply: 0, branch: 0, penalty: 0 }
  expect reasons(triangle(coin), free) == [:not_cheaper(Costs { branching: 0, flat: 0 })]
}

test "a loop whose sides both lead back to its branch becomes one block" {
  function =
    parse("h: p0 = r0 < 1, branch p0 to a else b {coin}, a: r0 = 1, jump h, b: r0 = 0, jump h")
  expect convert(function).function == parse("h: p0 = r0 < 1, (p0) r0 = 1, (!p0) r0 = 0, jump h")
}
