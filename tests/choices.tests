// Compares the pass's choices and estimates with a plain version, which follows every path. The
// choices here are only among whole forks, and exits.tests has those with exits.

import big { Integer }
import random
import ../code { Function }
import ../ifconvert { convert }
import ../pass/helpers { no_exits }
import ../pass/samples
import ./jobs { Job, pricey, tight_job }
import ./plain/costs { code_cost, exactly, expect_rounded_down, fork_cost }
import ./plain/forks { find, has_call, plain_fork, reach }
import ./plain/search { flat_cost, least_until }

test "each change lowers the expected cost, by what it reports or a rounding more" (seed: u64) {
  var rng = random.new(seed)
  original = samples.function(edit rng)
  conversion = convert(original, pricey, no_exits)
  for change in conversion.changes {
    head = find(original.blocks, change.label)
    flat = conversion.function.blocks[find(conversion.function.blocks, change.label)]
    :jump(join) = flat.exit else panic("a flattened fork still branches")
    ends: List<Int?> = [find(original.blocks, conversion.function.blocks[join].label)]
    before = fork_cost(original.blocks, head, ends, pricey)
    after = code_cost(flat.body[original.blocks[head].body.size..], pricey)
    expect exactly(after).compare(before) < 0 and change.costs.flat == after
    expect_rounded_down(change.gain(), before.sub(exactly(after)))
  }
}

test "every fork is found, and those with calls are kept" (seed: u64) {
  var rng = random.new(seed)
  original = samples.function(edit rng)
  blocks = original.blocks
  conversion = convert(original, pricey, no_exits)
  for kept in conversion.kept {
    if kept.reason is :never_runs { continue }
    fork = plain_fork(blocks, find(blocks, kept.label))
    expect (kept.reason is :no_join) == (fork is none)
    expect (kept.reason is :has_call) == (fork is some(whole) and has_call(blocks, whole))
  }

  var removed = 0
  for change in conversion.changes {
    fork = plain_fork(blocks, find(blocks, change.label)) else panic("that wasn't a fork")
    expect not has_call(blocks, fork)
    removed += fork.sides.size
  }

  expect conversion.function.blocks.size == blocks.size - removed
}

fn branch_count(function: Function) -> Int {
  function.blocks.count(block => block.exit is :branch(_))
}

test "the report accounts for every branch" (seed: u64) {
  var rng = random.new(seed)
  original = samples.function(edit rng)
  conversion = convert(original, pricey)
  added = conversion.changes.count(change => change.exit is not none)
  expect conversion.kept.size + added == branch_count(conversion.function)
  expect conversion.changes.sum(change => change.branches_removed)
    == branch_count(original) - conversion.kept.size
}

// Returns whether one cost is below another by more than the pass's rounding can explain.
fn is_clearly_below(a: Integer, b: Integer) -> Bool { a.add(exactly(0.001)).compare(b) <= 0 }

fn are_close(a: Integer, b: Integer) -> Bool {
  not is_clearly_below(a, b) and not is_clearly_below(b, a)
}

// Returns the number of forks that were kept because flattening their inner ones was better.
fn expect_best_choices(job: Job) -> Int {
  blocks = job.function.blocks
  conversion = convert(job.function, job.processor, job.limits)
  for change in conversion.changes {
    head = find(blocks, change.label)
    fork = plain_fork(blocks, head) else panic("that wasn't a fork")
    expect flat_cost(job, head, fork) == change.costs.flat
    expect not is_clearly_below(least_until(job, head, fork.join), exactly(change.costs.flat))
  }

  var reached = Set<Int>(), outdone = 0
  reach(blocks, 0, edit reached)
  for kept in conversion.kept {
    head = find(blocks, kept.label)
    fork = plain_fork(blocks, head) else continue
    flat = if reached.has(head) { flat_cost(job, head, fork) } else { none }
    expect (kept.reason is :not_cheaper(_)) == (flat is not none)
    :not_cheaper(costs) = kept.reason else continue

    least = least_until(job, head, fork.join)
    new = conversion.function.blocks
    left =
      fork_cost(new, find(new, kept.label), [find(new, blocks[fork.join].label)], job.processor)
    expect flat == costs.flat
    expect are_close(left, least) and are_close(exactly(costs.branching), least)

    as_written = fork_cost(blocks, head, fork.ends(), job.processor)
    outdone += Int(is_clearly_below(exactly(costs.flat), as_written))
  }

  outdone
}

test "no other choice of forks would cost less" (seed: u64) {
  var rng = random.new(seed)
  _ = expect_best_choices(tight_job(samples.function(edit rng), edit rng))
}

test "the best choice is made in many functions, where it's often just the inner forks" {
  set_time_limit(120s)
  var rng = random.new(1), outdone = 0
  for _ in 0..3000 {
    outdone += expect_best_choices(tight_job(samples.function(edit rng), edit rng))
  }

  expect outdone > 20
}

test "the best choice is made when sides share their endings" {
  set_time_limit(120s)
  var rng = random.new(1), outdone = 0
  for _ in 0..2000 {
    function = samples.with_shared_endings(samples.function(edit rng), edit rng)
    outdone += expect_best_choices(tight_job(function, edit rng))
  }

  expect outdone > 10
}
