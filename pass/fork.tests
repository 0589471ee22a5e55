import ./helpers { parse }

// Returns the labels of the fork that a block opens, and then its join's.
fn found(text: Str, head: BlockId = 0, limits: Limits = Limits {}) -> Text {
  function = parse(text)
  blocks = function.blocks
  var finder = Finder.new()
  finder.find(blocks, Flow.new(blocks), head, limits)
  labels = finder.fork.nodes.map(node => blocks[node.block].label).join(" ")
  "{labels} > {blocks[finder.fork.join].label}"
}

const diamond = "h: branch p0 to a else b, a: r0 = 1, jump j, b: r0 = 2, jump j, j: return"

expect found(diamond) == "h a b > j"
expect found("h: branch p0 to j else b, b: jump j, j: return") == "h b > j"
expect found("h: branch p0 to j else j, j: return") == "h > j"

test "two tests can share a side, which belongs only to the outer fork" {
  text = "h: branch p0 to t else b, b: jump j, t: branch p1 to a else b, a: jump j, j: return"
  expect found(text) == "h t a b > j"
  expect found(text, 2) fails :no_join
}

test "the join can be entered from elsewhere, and can be the head" {
  expect found("s: branch p0 to h else j, h: branch p1 to a else j, a: jump j, j: return", 1)
    == "h a > j"
  expect found("h: branch p0 to a else b, a: jump h, b: jump h") == "h a b > h"
}

test "a fork has no return, no loop and no second entrance" {
  text = each(
    "s: jump h, h: branch p0 to a else b, a: return, b: return",
    "s: jump h, h: branch p0 to h else j, j: return",
    "s: jump h, h: branch p0 to a else j, a: branch p1 to a else j, j: return",
    "s: jump h, h: branch p0 to a else j, a: jump j, j: return, dead: jump a",
  )

  expect found(text, 1) fails :no_join
}

test "the function's first block is never a side" {
  expect found("s: jump j, h: branch p0 to s else j, j: jump h", 1) fails :no_join
}

test "a fork may be as large as the limits, and no larger" {
  expect found(diamond, 0, Limits { max_instructions: 2, max_blocks: 2 }) == "h a b > j"
  expect found(diamond, 0, Limits { max_instructions: 1 }) fails :too_large
  expect found(diamond, 0, Limits { max_blocks: 1 }) fails :too_large
}

// Returns each fork that the first block opens with an exit, as `found` does, and then that exit.
fn found_with_exits(text: Str, limits: Limits = Limits {}) -> List<Text> {
  blocks = parse(text).blocks
  edges = Flow.new(blocks)
  var finder = Finder.new(), forks = List<Text>()
  finder.find(blocks, edges, 0, limits) catch _ {}
  for exit in finder.possible_exits.sorted() {
    finder.find(blocks, edges, 0, limits, exit) catch _ { continue }
    labels = finder.fork.nodes.map(node => blocks[node.block].label).join(" ")
    forks.push("{labels} > {blocks[finder.fork.join].label} or {blocks[exit].label}")
  }

  forks
}

const rarely = "runs 1 taken 2% missed 2%"

test "an exit may return, loop, have another entrance or be the head" {
  text = "h: branch p0 to a else j, a: branch p1 to x else j {rarely}, "
    + each("j: return, x: return", "j: return, x: jump x", "j: jump x, x: return")

  expect found_with_exits(text) == ["h a > j or x"]
  expect found_with_exits("h: branch p0 to a else j, a: branch p1 to h else j {rarely}, j: return")
    == ["h a > j or h"]
}

test "a way is rare only if its profile takes it less often than the limit" {
  (ways, rare_below, count): (Str, RareLimit, Int) = each(
    ("x else j runs 1 taken 9.9999% missed 50%", 0.1, 1),
    ("x else j runs 1 taken 10% missed 0%", 0.1, 0),
    ("j else x runs 1 taken 90.0001% missed 50%", 0.1, 1),
    ("j else x runs 1 taken 90% missed 0%", 0.1, 0),
    ("x else j runs 0 taken 0% missed 0%", 0.000001, 1),
    ("x else j runs 1 taken 0% missed 0%", 0, 0),
    ("x else j runs 1 taken 50% missed 0%", 0.5, 0),
    ("x else j", 0.5, 0),
  )

  text = "h: branch p0 to a else j, a: branch p1 to {ways}, j: return, x: return"
  expect found_with_exits(text, Limits { rare_below }).size == count
}

test "nothing in a fork but the rare ways of its inner branches may lead to its exit" {
  start = "h: branch p0 to a else b, a: branch p1 to x else j {rarely}, j: return, x: return, b: "
  expect found_with_exits(start + "branch p1 to x else j {rarely}") == ["h a b > j or x"]
  expect found_with_exits(start + each("jump x", "branch p1 to j else x {rarely}")) == []
  expect found_with_exits("h: branch p0 to x else j {rarely}, j: return, x: return") == []
}

test "a fork has only one exit, but may have a choice of them" {
  text = """
    h: branch p0 to a else b
    a: branch p1 to y else j {rarely}
    b: branch p1 to x else j {rarely}
    j: return
    """

  expect found_with_exits("{text}, x: return, y: return") == []
  expect found_with_exits("{text}, x: jump j, y: jump j")
    == ["h a y b > j or x", "h a b x > j or y"]
}

test "the join is where the other paths first meet, even if the exit's comes back later" {
  text = """
    h: branch p0 to a else j
    a: branch p1 to x else j {rarely}
    j: jump k
    x: jump k
    k: return
    """

  expect found(text) == "h a x j > k" and found_with_exits(text) == ["h a > j or x"]
}

test "the exit doesn't count toward the size limits" {
  text = "h: branch p0 to a else j, a: branch p1 to x else j {rarely}, x: r0 = 1, jump j, j: return"
  expect found_with_exits(text, Limits { max_instructions: 0, max_blocks: 1 }) == ["h a > j or x"]
  expect found_with_exits(text, Limits { max_blocks: 0 }) == []
}
