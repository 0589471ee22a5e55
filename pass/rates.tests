import ./helpers { fork_at, parse }

// Returns how often the new branch is taken and missed. The exit is `x`, and the join is `j`.
fn rates_of(text: Str) -> (Rate, Rate) {
  function = parse("{text}, j: return, x: return")
  fork = fork_at(function, 0, u32(function.blocks.size - 1))
  profile = exit_profile(fork, function.blocks, 7)
  expect profile.runs == 7
  (profile.taken, profile.missed)
}

fn one_way_out(outer: Str, inner: Str) -> (Rate, Rate) {
  rates_of("h: branch p0 to a else j runs 1 taken {outer} missed 50%, a: branch p1 to {inner}")
}

test "a branch to the exit counts as often as it's reached, whichever of its ways leads there" {
  expect one_way_out("25%", "x else j runs 9 taken 4% missed 8%") == (0.01, 0.02)
  expect one_way_out("25%", "j else x runs 0 taken 96% missed 8%") == (0.01, 0.02)
}

test "the new branch is missed at least as often as it's taken" {
  expect one_way_out("50%", "x else j runs 1 taken 4% missed 0%") == (0.02, 0.02)
}

test "a run that has left meets no later branch, and the misses stop at 100%" {
  text = """
    h: branch p0 to a else j runs 1 taken 100% missed 50%
    a: branch p1 to x else b runs 1 taken 5% missed 20%
    b: branch p1 to x else j runs 1 taken 4% missed 20%
    """

  expect rates_of(text) == (0.088, 0.39)
  expect rates_of(text.replace("20%", "60%")) == (0.088, 1)
}

test "a rate that doesn't fit is rounded up, however small it is" {
  expect one_way_out("0.0001%", "x else j runs 1 taken 0.0001% missed 0%") == (0.000001, 0.000001)
  expect one_way_out("33.3333%", "x else j runs 1 taken 1% missed 2%") == (0.003334, 0.006667)

  var text = ""
  for at in 0..63 {
    text.add("b{at}: branch p0 to b{at + 1} else j runs 1 taken 0.0001% missed 50%,")
  }

  expect rates_of(text + "b63: branch p0 to x else j runs 1 taken 0.0001% missed 0%")
    == (0.000001, 0.000001)
}

test "a rate that fits is exact, even if those on the way to it don't" {
  // From `a`, the exit is reached 0.00025% of the time.
  text = """
    h: branch p0 to a else j runs 1 taken 40% missed 50%
    a: branch p1 to b else j runs 1 taken 50% missed 50%
    b: branch p1 to x else j runs 1 taken 0.0005% missed 0.0015%
    """

  expect rates_of(text) == (0.000001, 0.000003)
}
