// An `else if` chain has to fare the same, whichever way round each of its branches is written.

import random { Rng }
import ../code { Function }
import ../ifconvert { convert }
import ../pass/helpers { parse }
import ../processor { Processor }

// Writes the nth branch the other way round if bit n of `mixture` is set.
fn turned(function: Function, mixture: Int) -> Function {
  var blocks = copy function.blocks, bits = mixture
  for edit block in blocks {
    if edit block.exit is :branch(branch) {
      if bits % 2 == 1 {
        branch.condition = branch.condition.opposite()
        (branch.if_true, branch.if_false) = (branch.if_false, branch.if_true)
        if edit branch.profile is some(profile) { profile.taken = 1 - profile.taken }
      }

      bits /= 2
    }
  }

  Function.new(blocks)
}

test "a chain of four tests borrows two registers" {
  var text = ""
  for n in 0..4 {
    text.add(
      "t{n}: p0 = r1 == {n}, branch p0 to a{n} else t{n + 1} runs 1000 taken 20% missed 40%,"
    )
    text.add("a{n}: r2 = {n}, jump end,")
  }

  function = turned(parse("{text} t4: r2 = 4, jump end, end: return"), each(0..16))
  changes = convert(function, Processor { predicate_count: each(3, 8) }).changes
  expect changes.map(change => "{change}")
    == ["t0: removed 4 branches, from 24.80 to 15.00 cycles, saving 9796 in all"]
  expect changes[0].predicates_borrowed == 2
}

fn any_body(edit rng: Rng) -> Str {
  ["", "r2 = 1,", "r2 = r2 * 3,", "(p1) r3 = 2,"][rng.below(4)]
}

// Its sides may be missing, empty, guarded or rare, and may share an ending or have a rare way out.
// Its later tests may overwrite the first one's register. It may rejoin one level at a time.
fn any_chain(test_count: Int, edit rng: Rng) -> Function {
  ending = if rng.chance(0.3) { any_body(edit rng) } else { "" }
  (has_ways_out, has_levels) = (rng.chance(0.4), rng.chance(0.2))
  later = if rng.chance(0.5) { "p0" } else { "p1" }
  var text = ""
  for n in 0..=test_count {
    join = "j{if has_levels { n } else { 0 }}"
    leave: Text = if has_ways_out and rng.chance(0.5) {
      "branch p1 to out else {join} runs 9 taken 1% missed 1%"
    } else {
      "{ending} jump {join}"
    }

    side = "{any_body(edit rng)} {leave},"
    if n == test_count {
      text.add("t{n}: {side}")
    } else {
      tested = if n == 0 { "p0" } else { later }
      rest = "else t{n + 1} runs 9 taken {[3, 20, 50, 96][rng.below(4)]}% missed {rng.below(101)}%,"
      text.add("t{n}: {any_body(edit rng)} {tested} = r1 == {n}, branch {tested} to ")
      text.add(if rng.chance(0.15) { "{join} {rest}" } else { "a{n} {rest} a{n}: {side}" })
    }

    if has_levels and n > 0 { text.add("j{n}: jump j{n - 1},") }
  }

  parse("{text} j0: return, out: return")
}

test "any chain gets the same choices, costs and count of registers in every mixture" {
  set_time_limit(120s)
  var rng = random.new(1), whole = 0, with_exits = 0, starved = 0
  for _ in 0..3000 {
    test_count = rng.between(1, 5)
    function = any_chain(test_count, edit rng)
    processor = Processor { predicate_count: rng.between(3, 8), penalty: 40 }
    first = convert(function, processor)
    for mixture in 1..1 << test_count {
      other = convert(turned(function, mixture), processor)
      expect other.changes == first.changes and other.kept == first.kept
    }

    long = first.changes.filter(change => change.branches_removed > 2)
    whole += long.count(change => change.exit is none)
    with_exits += long.count(change => change.exit is not none)
    starved += first.kept.count(kept => kept.reason is :too_few_predicates)
  }

  expect whole > 100 and with_exits > 100 and starved > 100
}
