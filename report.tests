fn saving(gain: Cycles, runs: Size) -> Change {
  Change.new("h", 1, 0, runs, Costs { branching: gain + 3, flat: 3 })
}

test "a change's text rounds its total down" {
  (gain, runs, total): (Cycles, Size, Str) = each(
    (0.5, 1, "0"),
    (0.999999, 1, "0"),
    (0.5, 2, "1"),
    (0.5, 3, "1"),
    (0.29, 100, "29"),
    (1, (1 << 56) - 1, "72057594037927935"),
    (1_000_000, 1 << 56, "72057594037927936000000"),
  )

  expect "{saving(gain, runs)}".ends_with(", saving {total} in all")
}

test "a total that an F64 can't hold is rounded down" {
  expect saving(0.5, 3).total_gain() == 1.5 and saving(0.29, 100).total_gain() == 29.0

  // The nearest F64 to each of these totals is above it.
  expect saving(0.1, 1).total_gain() == F64(0.1).nextafter(0.0)
  expect saving(0.000001, 100_000).total_gain() == F64(0.1).nextafter(0.0)
  expect saving(1, (1 << 56) - 1).total_gain() == F64((1 << 56) - 8)
}
