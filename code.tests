fn block(label: Str, exit: Exit) -> Block { Block { label, body: [], exit } }

test "a function's blocks can lead to each other" {
  function = Function.new([block("a", :jump(1)), block("b.2", :jump(0))])
  expect function.blocks.size == 2
}

test "a function needs blocks, with distinct labels that can be written down" {
  expect Function.new([]) fails :no_blocks
  label = each("", "two words", "a:", "é")
  expect Function.new([block(label, :finish)]) fails :bad_label(_)
  expect Function.new([block("a", :finish), block("a", :finish)]) fails :repeated_label("a")
}

test "no exit may lead outside the function" {
  condition = Condition { predicate: 0 }
  exit: Exit = each(
    :jump(1),
    :branch(Branch { condition, if_true: 1, if_false: 0 }),
    :branch(Branch { condition, if_true: 0, if_false: 1 }),
  )

  expect Function.new([block("a", exit)]) fails :missing_target("a")
}
