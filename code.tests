fn block(label: Str, terminator: Terminator) -> Block {
  Block { label, body: [], exit: terminator }
}

test "a function's blocks can lead to each other" {
  function = Function.new([block("a", :jump(1)), block("b.2", :jump(0))])
  expect function.blocks.size == 2
}

test "a function needs blocks, with distinct labels that can be written down" {
  expect Function.new([]) fails :no_blocks
  label = each("", "two words", "a:", "é")
  expect Function.new([block(label, :finish)]) fails :bad_label(_)
  expect Function.new([block("a", :finish), block("a", :finish)]) fails :repeated_label("a")
}

test "no terminator may lead outside the function" {
  condition = Condition { predicate: 0 }
  terminator: Terminator = each(
    :jump(1),
    :branch(Branch { condition, if_true: 1, if_false: 0 }),
    :branch(Branch { condition, if_true: 0, if_false: 1 }),
  )

  expect Function.new([block("a", terminator)]) fails :missing_target("a")
}
