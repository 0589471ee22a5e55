import ./assembly

fn after(lines: Str) -> State {
  var state = State { memory: [10, 20] }
  _ = run(assembly.parse("a:\n{lines}\nreturn"), edit state, Processor {})
  state
}

test "each operator computes its value" {
  (expression, value) = each(
    ("7 + -9", -2),
    ("7 - 9", -2),
    ("7 * -9", -63),
    ("-7 / 2", -3),
    ("-7 % 2", -1),
    ("6 & 3", 2),
    ("6 | 3", 7),
    ("6 ^ 3", 5),
    ("1 << 65", 2),
    ("-8 >> 1", -4),
    ("load 2 + -1", 20),
  )

  expect after("r0 = {expression}").registers[0] == value
}

test "arithmetic wraps" {
  state = after("r0 = 1 << 63\nr1 = r0 / -1\nr2 = r0 % -1\nr3 = r0 - 1")
  expect state.registers[1..4] == [Int.min_value(), 0, Int.max_value()]
}

test "each relation orders signed numbers" {
  (symbol, answers) = each(
    ("==", [false, true, false]),
    ("!=", [true, false, true]),
    ("<", [true, false, false]),
    ("<=", [true, true, false]),
    (">", [false, false, true]),
    (">=", [false, true, true]),
  )

  expect after("p0 = -1 {symbol} 0\np1 = 0 {symbol} 0\np2 = 1 {symbol} 0").predicates[..3]
    == answers
}

test "predicates can be combined" {
  state = after("p1 = !p0\np2 = p1 and p0\np3 = p1 and !p0\np4 = p0 or p1\np5 = p0 or !p1")
  expect state.predicates[..6] == [false, true, false, true, true, false]
}

test "stores and calls leave their mark" {
  state = after("store 5 at 0 + 1\ncall f3")
  expect state.memory == [10, 5] and state.calls == [3]
}

test "an instruction faults only if it's enabled" {
  line = each("r0 = load 2", "store 0 at -1", "r0 = 1 / 0", "r0 = 1 % 0")
  expect after("(!p0) {line}") fails Fault.bad_address(_) | Fault.division_by_zero
  expect after("(p0) {line}") == after("")
}

test "a run counts cycles, and measures each branch" {
  var function = assembly.parse("""
    top:
      r0 = r0 + 1
      (p1) r1 = r0 * r0
      p0 = r0 < 8
      branch p0 to top else end
    unused:
      branch p0 to end else end
    end:
      return
    """)

  var state = State {}
  totals = run(function, edit state, Processor {})

  // The first and the last guess are wrong.
  expect totals.branches == 8 and totals.misses == 2 and totals.cycles == 8 * 6 + 2 * 16

  totals.annotate(edit function)
  text = assembly.format(function)
  expect text.contains("to top else end runs 8 taken 87.5% missed 25%")
  expect text.contains("to end else end runs 0 taken 0% missed 0%")
}

test "an endless loop is stopped" {
  var state = State {}
  expect run(assembly.parse("a:\njump a"), edit state, Processor {}, 50) fails StillRunning {
    max_blocks: 50,
  }
}

test "a run that takes more cycles than can be counted fails, and doesn't panic" {
  var state = State {}
  function = assembly.parse("a:\nr0 = r0 / 3\njump a")
  costly = Processor { divide: 1_000_000 }
  expect run(function, edit state, costly) fails TooManyCycles {}
  expect "{TooManyCycles {}}" == "the run took more cycles than can be counted (about 9 trillion)"

  // It counts as far as a Cycles goes.
  expect run(function, edit state, costly, 9_223_372) fails StillRunning { .. }
  expect run(function, edit state, costly, 9_223_373) fails TooManyCycles {}
}
