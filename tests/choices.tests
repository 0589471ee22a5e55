// Compares the pass's choices and estimates with a plain version, which follows every path. The
// choices here are only among whole forks, and exits.tests has those with exits.

import random
import ../code { Block, Function, Instruction }
import ../ifconvert { convert }
import ../pass/helpers { no_exits }
import ../pass/samples
import ./jobs { Job, pricey, tight_job }
import ./plain/flat { flat_code }
import ./plain/forks { PlainFork, find, has_call, plain_fork, reach }

fn plain_cost(body: [Instruction]) -> F64 {
  var total = 0.0
  for instruction in body {
    total += match instruction.operation {
      :compute(_, :multiply, _, _) => 3.0
      :compute(_, :divide | :remainder, _, _) => 11.0
      :load(_, _) => 2.0
      :store(_, _) => 1.5
      else => 0.25
    }
  }

  total
}

// Returns the expected cost from a block's exit until the block with the label `join`.
fn cost_until(blocks: [Block], at: Int, join: Str) -> F64 {
  match blocks[at].exit {
    :finish => panic("a flattened fork had a return in it")
    :jump(target) => cost_from(blocks, target, join)
    :branch(branch) => {
      profile = branch.profile else panic("a flattened fork had no profile")
      taken = F64(profile.taken)
      sides = taken * cost_from(blocks, branch.if_true, join)
        + (1.0 - taken) * cost_from(blocks, branch.if_false, join)
      0.5 + 17.0 * F64(profile.missed) + sides
    }
  }
}

fn cost_from(blocks: [Block], at: Int, join: Str) -> F64 {
  if blocks[at].label == join {
    0.0
  } else {
    plain_cost(blocks[at].body) + cost_until(blocks, at, join)
  }
}

test "each change lowers the expected cost, by what it reports or a rounding more" (seed: u64) {
  var rng = random.new(seed)
  original = samples.function(edit rng)
  conversion = convert(original, pricey, no_exits)
  for change in conversion.changes {
    head = find(original.blocks, change.label)
    flat = conversion.function.blocks[find(conversion.function.blocks, change.label)]
    :jump(join) = flat.exit else panic("a flattened fork still branches")
    before = cost_until(original.blocks, head, conversion.function.blocks[join].label)
    after = plain_cost(flat.body[original.blocks[head].body.size..])
    expect after < before and F64(change.costs.flat) == after
    expect before - after - 0.001 < F64(change.gain()) < before - after + 1e-9
  }
}

test "every fork is found, and those with calls are kept" (seed: u64) {
  var rng = random.new(seed)
  original = samples.function(edit rng)
  blocks = original.blocks
  conversion = convert(original, pricey, no_exits)
  for kept in conversion.kept {
    if kept.reason is :never_runs { continue }
    fork = plain_fork(blocks, find(blocks, kept.label))
    expect (kept.reason is :no_join) == (fork is none)
    expect (kept.reason is :has_call) == (fork is some(whole) and has_call(blocks, whole))
  }

  var removed = 0
  for change in conversion.changes {
    fork = plain_fork(blocks, find(blocks, change.label)) else panic("that wasn't a fork")
    expect not has_call(blocks, fork)
    removed += fork.sides.size
  }

  expect conversion.function.blocks.size == blocks.size - removed
}

fn branch_count(function: Function) -> Int {
  function.blocks.count(block => block.exit is :branch(_))
}

test "the report accounts for every branch" (seed: u64) {
  var rng = random.new(seed)
  original = samples.function(edit rng)
  conversion = convert(original, pricey)
  added = conversion.changes.count(change => change.exit is not none)
  expect conversion.kept.size + added == branch_count(conversion.function)
  expect conversion.changes.sum(change => change.branches_removed)
    == branch_count(original) - conversion.kept.size
}

fn flat_cost(job: Job, head: Int, fork: PlainFork) -> F64? {
  plain_cost(try flat_code(job, head, fork))
}

// Returns the least cost from a block's exit until the join, of any choice of forks to flatten.
fn least_until(job: Job, at: Int, join: Int) -> F64 {
  match job.function.blocks[at].exit {
    :finish => panic("a fork had a return in it")
    :jump(target) => least_from(job, target, join)
    :branch(branch) => {
      profile = branch.profile else panic("a fork that could be flattened had no profile")
      taken = F64(profile.taken)
      kept = 0.5
        + 17.0 * F64(profile.missed)
        + taken * least_from(job, branch.if_true, join)
        + (1.0 - taken) * least_from(job, branch.if_false, join)
      fork = plain_fork(job.function.blocks, at) else return kept
      flat = flat_cost(job, at, fork) else return kept
      min(kept, flat + least_from(job, fork.join, join))
    }
  }
}

fn least_from(job: Job, at: Int, join: Int) -> F64 {
  if at == join { return 0.0 }
  plain_cost(job.function.blocks[at].body) + least_until(job, at, join)
}

// Returns the number of forks that were kept because flattening their inner ones was better.
fn expect_best_choices(job: Job) -> Int {
  blocks = job.function.blocks
  conversion = convert(job.function, job.processor, job.limits)
  for change in conversion.changes {
    head = find(blocks, change.label)
    fork = plain_fork(blocks, head) else panic("that wasn't a fork")
    expect flat_cost(job, head, fork) == F64(change.costs.flat)
    expect F64(change.costs.flat) < least_until(job, head, fork.join) + 0.001
  }

  var reached = Set<Int>(), outdone = 0
  reach(blocks, 0, edit reached)
  for kept in conversion.kept {
    head = find(blocks, kept.label)
    fork = plain_fork(blocks, head) else continue
    flat = if reached.has(head) { flat_cost(job, head, fork) } else { none }
    expect (kept.reason is :not_cheaper(_)) == (flat is not none)
    :not_cheaper(costs) = kept.reason else continue

    join = blocks[fork.join].label
    least = least_until(job, head, fork.join)
    left =
      cost_until(conversion.function.blocks, find(conversion.function.blocks, kept.label), join)
    expect flat == F64(costs.flat)
    expect (left - least).abs() < 0.001 and (F64(costs.branching) - least).abs() < 0.001
    outdone += Int(F64(costs.flat) < cost_until(blocks, head, join) - 0.001)
  }

  outdone
}

test "no other choice of forks would cost less" (seed: u64) {
  var rng = random.new(seed)
  _ = expect_best_choices(tight_job(samples.function(edit rng), edit rng))
}

test "the best choice is made in many functions, where it's often just the inner forks" {
  set_time_limit(120s)
  var rng = random.new(1), outdone = 0
  for _ in 0..3000 {
    outdone += expect_best_choices(tight_job(samples.function(edit rng), edit rng))
  }

  expect outdone > 20
}

test "the best choice is made when sides share their endings" {
  set_time_limit(120s)
  var rng = random.new(1), outdone = 0
  for _ in 0..2000 {
    function = samples.with_shared_endings(samples.function(edit rng), edit rng)
    outdone += expect_best_choices(tight_job(function, edit rng))
  }

  expect outdone > 10
}
