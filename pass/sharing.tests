import ../code { BlockId }
import ./helpers { fork_at, parse }

fn ending_of(text: Str, exit: BlockId? = none) -> List<Instruction> {
  function = parse(text)
  copy shared_ending(fork_at(function, 0, exit), function.blocks)
}

fn instructions(text: Str) -> List<Instruction> { parse("a: {text}, return").blocks[0].body }

fn diamond(a: Str, b: Str) -> Text {
  "h: r9 = 9, branch p0 to a else b, a: {a}, jump j, b: {b}, jump j, j: return"
}

test "the ending is the longest run that both sides end with" {
  (a, b, expected) = each(
    ("r0 = 1, r1 = 2, r2 = 3", "r0 = 0, r1 = 2, r2 = 3", "r1 = 2, r2 = 3"),
    ("r0 = 1, r1 = 2, r2 = 3", "r0 = 1, r1 = 0, r2 = 3", "r2 = 3"),
    ("r0 = 1, r1 = 2", "r1 = 2", "r1 = 2"),
    ("r0 = 1, r1 = 2", "r0 = 1, r1 = 2", "r0 = 1, r1 = 2"),
    ("r0 = 1, r0 = 1", "r0 = 1", "r0 = 1"),
    ("r0 = 1, r1 = 2", "r0 = 1, r1 = 0", ""),
    ("r9 = 9", "", ""),
  )

  expect ending_of(diamond(a, b)) == instructions(expected)
  expect ending_of(diamond(b, a)) == instructions(expected)
}

test "instructions are the same only if they're written the same, guards included" {
  expect ending_of(diamond("(p1) r0 = 1", "(p1) r0 = 1")) == instructions("(p1) r0 = 1")
  expect ending_of(diamond("(p1) r0 = 1", each("r0 = 1", "(!p1) r0 = 1", "(p2) r0 = 1"))) == []
  expect ending_of(diamond("r0 = r1 + r2", "r0 = r2 + r1")) == []
  expect ending_of(diamond("r0 = load r1 + 0", "r0 = load r1")) == instructions("r0 = load r1")
}

const three_ways = """
  h: branch p0 to a else b
  a: r0 = 1, r1 = 2, jump j
  b: r5 = 5, branch p1 to c else d
  c: r0 = 1, r1 = 2, jump j
  d: r0 = 0, r1 = 2, jump j
  j: return
  """

test "every way to the join has to have it" {
  expect ending_of(three_ways) == instructions("r1 = 2")
  expect ending_of(three_ways.replace("r0 = 0, r1 = 2", "r1 = 0")) == []
}

test "there's none if a branch leads to the join, even with both its ways" {
  expect ending_of("h: r0 = 1, branch p0 to a else j, a: r0 = 1, jump j, j: return") == []
  last = each("branch p2 to j else j", "branch p2 to e else j, e: r1 = 2, jump j")
  expect ending_of(three_ways.replace("jump j\nj:", "{last}, j:")) == []
}

test "only the fork's own join counts" {
  text = three_ways.replace("r1 = 2, jump j\nd:", "r1 = 2, jump m\nd:")
  expect ending_of(text.replace("jump j\nj:", "jump m, m: jump j, j:")) == []
}

test "a way to the exit isn't a way to the join" {
  text = """
    h: branch p0 to a else b
    x: return
    a: branch p1 to x else c runs 1 taken 1% missed 1%
    b: r0 = 1, jump j
    c: r0 = 1, jump j
    j: return
    """

  expect ending_of(text, 1) == instructions("r0 = 1")
}
