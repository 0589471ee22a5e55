import ./helpers { fork_at, parse }

fn estimate_of(text: Str, inner: [Inner?] = []) -> Cycles? {
  function = parse(text)
  estimate(fork_at(function), inner, function.blocks, Processor {})
}

test "each side is weighed by how often it runs, and the head's own code is left out" {
  estimated = estimate_of("""
    h: r0 = r0 / 3, branch p0 to a else b runs 1 taken 25% missed 10%
    a: r0 = r0 / 3, r0 = load r0, jump j
    b: r0 = r0 * 3, jump j
    j: r0 = 0, return
    """)

  // That's 1 for the branch, 1.6 for wrong guesses, 5.5 for a and 2.25 for b.
  expect estimated == 10.35
}

test "an inner branch counts only when it's reached" {
  text = """
    h: branch p0 to a else j runs 1 taken 50% missed 0%
    a: branch p1 to b else j runs 1 taken 50% missed 50%
    b: r0 = 1, jump j
    j: return
    """

  expect estimate_of(text) == 5.75
  expect estimate_of(text, [none, Inner.head(3.5), Inner.side]) == 2.75
}

test "every flat inner fork counts, by how often it's reached, and so does what follows it" {
  text = """
    h: branch p0 to a else b runs 1 taken 25% missed 0%
    a: branch p1 to j else j runs 1 taken 50% missed 50%
    b: r0 = 1, branch p1 to c else c runs 1 taken 50% missed 50%
    c: r0 = r0 * 3, jump j
    j: return
    """

  expect estimate_of(text) == 13
  expect estimate_of(text, [none, Inner.head(5), Inner.head(1)]) == 6
}

test "a flat inner fork that comes out in two places goes to each as often as it did" {
  text = """
    h: branch p0 to a else j runs 1 taken 50% missed 0%
    a: branch p1 to b else j runs 1 taken 50% missed 50%
    b: r0 = 1, branch p2 to c else j runs 1 taken 4% missed 4%
    c: r0 = r0 / 3, jump j
    j: return
    """

  // That's 1 for the branch, and half of 4 for the inner fork and of 2% of the division.
  expect estimate_of(text, [none, Inner.head(4), Inner.side]) == 3.2
}

test "a missing rate isn't guessed" {
  expect estimate_of("""
    h: branch p0 to a else j runs 1 taken 50% missed 50%
    a: branch p1 to j else j
    j: return
    """)
    is none
}

expect blend(0.000003, 0, 0.5, :down) == 0.000001 and blend(0, 0.000003, 0.5, :down) == 0.000001
expect blend(0.000003, 0, 0.5, :up) == 0.000002 and blend(0, 0.000003, 0.5, :up) == 0.000002
