import system { FakeLog, FakeStdout }

test "the demo's loop gives the same sum, and saves the cycles that were estimated" {
  var stdout = FakeStdout.new()
  code = with Console = edit stdout, Log = FakeLog.new() { main() }
  output = stdout.out.utf8_lossy()
  expect code == 0
  expect output.contains(
    "Before: the sum is 342696, after 36937 branches, 7142 wrong guesses, 248966"
  )
  expect output.contains("After: the sum is 342696, after 20000 branches, 11 wrong guesses, 160185")

  // The runs differ by 88,781 cycles. The estimate is 88,780.97, since rates have only six places.
  expect output.contains("top: removed 2 branches, from 15.88 to 7.00 cycles, saving 88780 in all")
  expect output.contains("next: kept, since it contains a call")
}

test "the same loop keeps its null test when its input makes that predictable" {
  var state = random_input()
  state.memory[..pointer_count].sort()
  state.memory[pointer_count..].sort()
  var function = assembly.parse(source)
  simulator.run(function, edit state, Processor {}).annotate(edit function)
  conversion = ifconvert.convert(function)
  expect conversion.kept[0].label == "top" and conversion.kept[0].reason is :not_cheaper(_)

  // The inner fork still goes, since its second instruction costs no more than its branch did.
  expect conversion.changes.map(change => change.label) == ["follow"]
}
