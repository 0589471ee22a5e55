import ./helpers { fork_at, parse }

fn estimate_of(text: Str) -> Estimate? {
  function = parse(text)
  estimate(fork_at(function), function.blocks, Processor {}, block => if block == 1 {
    6
  } else {
    0
  })
}

test "each side is weighed by how often it runs, and the head's own code is left out" {
  estimated = estimate_of("""
    h: r0 = r0 / 3, branch p0 to a else b runs 1 taken 25% missed 10%
    a: r0 = r0 / 3, r0 = load r0, jump j
    b: r0 = r0 * 3, jump j
    j: r0 = 0, return
    """)

  // That's 1 for the branch, 1.6 for wrong guesses, 5.5 for a and 2.25 for b.
  expect estimated == Estimate { branching: 10.35, inner_gain: 0 }
}

test "an inner branch counts only when it's reached" {
  estimated = estimate_of("""
    h: branch p0 to a else j runs 1 taken 50% missed 0%
    a: branch p1 to b else j runs 1 taken 50% missed 50%
    b: r0 = 1, jump j
    j: return
    """)

  expect estimated == Estimate { branching: 5.75, inner_gain: 3 }
}

test "the gains of all the inner forks add up, each by how often it's reached" {
  function = parse("""
    h: branch p0 to a else b runs 1 taken 25% missed 0%
    a: branch p1 to j else j runs 1 taken 50% missed 0%
    b: branch p1 to j else j runs 1 taken 50% missed 0%
    j: return
    """)

  gains: [Cycles; 3] = [100, 4, 8]
  estimated = estimate(fork_at(function), function.blocks, Processor {}, block => gains[block])
  expect estimated == Estimate { branching: 2, inner_gain: 7 }
}

test "a missing rate isn't guessed" {
  expect estimate_of("""
    h: branch p0 to a else j runs 1 taken 50% missed 50%
    a: branch p1 to j else j
    j: return
    """)
    is none
}

expect portion<Cycles>(0.000003, 0.5) == 0.000001
