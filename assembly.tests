const every_form = """
  start:
    r1 = -5
    r255 = r1 << 3
    (p0) r2 = load r1 + r3
    (!p63) store 7 at r2
    p1 = r1 <= 2147483647
    p2 = !p1
    p3 = p1 and !p2
    p4 = !p1 or p2
    call f9
    branch !p4 to start else next runs 1000 taken 100% missed 12.0625%
  next:
    branch p0 to next else last
  last:
    jump end
  end:
    return

  """

test "each form is written as it was read" {
  function = parse(every_form)
  expect format(function) == every_form
  expect function.blocks[0].body[2] == Instruction {
    operation: :load(2, Address { base: :register(1), offset: :register(3) }),
    guard: Condition { predicate: 0 },
  }

  expect function.blocks[0].exit == :branch(Branch {
    condition: Condition { predicate: 4, is_negated: true },
    if_true: 0,
    if_false: 1,
    profile: Profile { runs: 1000, taken: 1, missed: 0.120625 },
  })
}

test "comments, blank lines and extra spaces are ignored" {
  expect format(parse("; top:\r\n\n a: ; x\n\tr1  =  2 ; y\nreturn")) == "a:\n  r1 = 2\n  return\n"
}

test "any function is read back the same" (body: List<Instruction>, branch: Branch) {
  function = Function.new([
    Block { label: "a", body, exit: :branch(Branch { ..branch, if_true: 1, if_false: 0 }) },
    Block { label: "return", body: [], exit: :finish },
  ])

  expect parse(format(function)) == function
}

test "a bad instruction is refused with its line" {
  line = each(
    "r256 = 1",
    "p64 = p0",
    "r1 = 2147483648",
    "r1 = r2 < r3",
    "p1 = r2 + r3",
    "(p1)",
    "(!!p1) r1 = 0",
    "(p0) jump a",
    "r1 =",
    "r1 = load",
    "store 1 at r2 - 1",
    "call log",
  )

  expect parse("a:\n{line}\nreturn") fails SyntaxError { line_number: 2, problem: :bad_instruction }
}

test "a profile has to be whole and in range" {
  profile = each(
    "runs 1",
    "runs -1 taken 0% missed 0%",
    "runs 1 taken 100.01% missed 0%",
    "runs 1 taken 0% missed -1%",
    "runs 1 taken 0.5 missed 0%",
    "runs 1 taken 0.00001% missed 0%",
  )

  expect parse("a:\nbranch p0 to a else a {profile}") fails SyntaxError {
    problem: :bad_profile,
    ..,
  }
}

fn loop_taken(rate: Str) -> Text {
  "top:\n  branch p0 to top else end runs 3 taken {rate} missed 50%\nend:\n  return\n"
}

test "a rate has at most four places, apart from trailing zeros" {
  expect format(parse(loop_taken("33.33330%"))) == loop_taken("33.3333%")

  answer = format(parse(loop_taken("33.333333%"))) catch refusal { "{refusal}" }
  expect answer == "line 2: expected a profile such as 'runs 1000 taken 50% missed 12.5%'"
}

test "each block needs one label and one terminator" {
  expect parse("") fails code.Malformed.no_blocks
  expect parse("a:\nreturn\na:\nreturn") fails code.Malformed.repeated_label("a")
  expect parse("a:\nreturn\nr1 = 0") fails SyntaxError { line_number: 3, problem: :outside_block }
  expect parse("a:\nb:\nreturn") fails SyntaxError { line_number: 1, problem: :no_exit }
  expect parse("a:\nreturn\nb:") fails SyntaxError { line_number: 3, problem: :no_exit }
  expect parse("a:\njump") fails SyntaxError { line_number: 2, problem: :bad_exit }
  expect parse("a:\njump b") fails SyntaxError { line_number: 2, problem: :unknown_label("b") }
}

test "damaged text is refused, or read as some function" (at: u16, damage: Text) {
  cut = at % every_form.size
  function = parse(every_form[..cut] + damage + every_form[cut + 1..]) catch _ { return }
  expect parse(format(function)) == function
}
