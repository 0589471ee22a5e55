import ./helpers { parse }

// Returns the labels of the fork that a block opens, and then its join's.
fn found(text: Str, head: BlockId = 0, limits: Limits = Limits {}) -> Text {
  function = parse(text)
  blocks = function.blocks
  var finder = Finder.new()
  finder.find(blocks, Flow.new(blocks), head, limits)
  labels = finder.fork.nodes.map(node => blocks[node.block].label).join(" ")
  "{labels} > {blocks[finder.fork.join].label}"
}

const diamond = "h: branch p0 to a else b, a: r0 = 1, jump j, b: r0 = 2, jump j, j: return"

expect found(diamond) == "h a b > j"
expect found("h: branch p0 to j else b, b: jump j, j: return") == "h b > j"
expect found("h: branch p0 to j else j, j: return") == "h > j"

test "two tests can share a side, which belongs only to the outer fork" {
  text = "h: branch p0 to t else b, b: jump j, t: branch p1 to a else b, a: jump j, j: return"
  expect found(text) == "h t a b > j"
  expect found(text, 2) fails :no_join
}

test "the join can be entered from elsewhere, and can be the head" {
  expect found("s: branch p0 to h else j, h: branch p1 to a else j, a: jump j, j: return", 1)
    == "h a > j"
  expect found("h: branch p0 to a else b, a: jump h, b: jump h") == "h a b > h"
}

test "a fork has no return, no loop and no second entrance" {
  text = each(
    "s: jump h, h: branch p0 to a else b, a: return, b: return",
    "s: jump h, h: branch p0 to h else j, j: return",
    "s: jump h, h: branch p0 to a else j, a: branch p1 to a else j, j: return",
    "s: jump h, h: branch p0 to a else j, a: jump j, j: return, dead: jump a",
  )

  expect found(text, 1) fails :no_join
}

test "the function's first block is never a side" {
  expect found("s: jump j, h: branch p0 to s else j, j: jump h", 1) fails :no_join
}

test "a fork may be as large as the limits, and no larger" {
  expect found(diamond, 0, Limits { max_instructions: 2, max_blocks: 2 }) == "h a b > j"
  expect found(diamond, 0, Limits { max_instructions: 1 }) fails :too_large
  expect found(diamond, 0, Limits { max_blocks: 1 }) fails :too_large
}
