// Worked examples of a nest whose inner fork rejoins before the outer one does.

import ../ifconvert { convert }
import ../pass/helpers { outcome, parse }
import ../processor { Processor }

const top = "top: p0 = r1 == 0, branch p0 to a else next runs 1000 taken 50% missed 50%"

fn source(inner_rates: Str = "runs 1000 taken 50% missed 50%") -> Text {
  """
    {top}
    a: p1 = r2 < 0, branch p1 to b else c {inner_rates}
    b: r4 = 1, store r4 at r6, jump m
    c: r4 = 2, store r4 at r6, jump m
    m: r5 = 3, jump next
    next: return
    """
}

const inner_change = "a: removed 1 branch, from 11.00 to 3.00 cycles, saving 8000 in all"

fn with_inner_flat() -> Text {
  """
    {top}
    a: p1 = r2 < 0, (p1) r4 = 1, (!p1) r4 = 2, store r4 at r6, jump m
    m: r5 = 3, jump next
    next: return
    """
}

test "an outer fork has every copy of an ending that comes before some other block than its join" {
  expect outcome(source())
    == ["top: removed 2 branches, from 15.50 to 8.00 cycles, saving 7500 in all"]
  expect convert(parse(source())).function == parse("""
    top: p0 = r1 == 0, (p0) p1 = r2 < 0, p2 = p0 and p1, p3 = p0 and !p1
    (p2) r4 = 1, (p2) store r4 at r6, (p3) r4 = 2, (p3) store r4 at r6, (p0) r5 = 3, jump next
    next: return
    """)
}

test "the inner fork shares its ending if the outer one has too few registers" {
  two = Processor { predicate_count: 2 }
  expect convert(parse(source()), two).function == parse(with_inner_flat())
  expect outcome(source(), two)
    == [inner_change, "top: kept, since too few predicate registers are free"]
}

test "an inner branch with no profile keeps both forks" {
  text = source(inner_rates: "")
  why = "kept, since it or a branch inside it has no profile"
  expect convert(parse(text)).function == parse(text)
  expect outcome(text) == ["top: {why}", "a: {why}"]
}

test "dead code that leads to the inner join keeps just the outer fork" {
  text = "{source()}, dead: jump m"
  expect convert(parse(text)).function == parse("{with_inner_flat()}, dead: jump m")
  expect outcome(text) == [
    inner_change,
    "top: kept, since it doesn't rejoin without a loop, a return or another entrance in between",
  ]
}

test "the function is refused even if only dead code names a register that the processor lacks" {
  lines = outcome(
    "{source()}, dead: (p9) p8 = p0, return"
  ) catch ifconvert.NoSuchPredicate(refusal) {
    ["{refusal}"]
  }

  expect lines == ["the block 'dead' uses p8, which the processor doesn't have"]
}
