// Compares the pass's exits, and their rates and costs, with those of the plain planner.

import random
import ../ifconvert { Limits, convert }
import ../pass/samples
import ../processor { Processor }
import ./jobs { Job, any_job }
import ./plain/costs { expect_rounded_down }
import ./plain/flat { is_kept_for_a_call }
import ./plain/forks { plain_ending, profile_of, targets }
import ./plain/planning { Tally, plain_plans, weigh }

fn expect_plain_choices(job: Job, edit tally: Tally) {
  blocks = job.function.blocks
  plans = plain_plans(job, edit tally) else {
    tally.close_calls += 1
    return
  }

  conversion = convert(job.function, job.processor, job.limits)
  new = conversion.function.blocks
  expect new.size == blocks.size - plans.sum(plan => plan?.fork.sides.size else 0)
  for head, block in blocks {
    if conversion.kept.first_where(kept => kept.label == block.label) is some(kept) {
      if kept.reason is :never_runs { continue }
      whole = weigh(job, head, none, plans)
      expect (kept.reason is :has_call)
        == (profile_of(block) is not none and is_kept_for_a_call(job, head))
      expect (kept.reason is :not_cheaper(_)) == (whole is not none)
      if kept.reason is :not_cheaper(costs) and whole is some(plan) {
        expect costs.flat == plan.flat
        expect_rounded_down(costs.branching, plan.if_kept)
      }
    }

    found = conversion.changes.first_where(change => change.label == block.label)
    expect (found is none) == (plans[head] is none)
    if found is some(change) and plans[head] is some(plan) {
      expect change.exit == plan.fork.exit.map(exit => blocks[exit].label)
      expect change.branches_removed
        == 1 + plan.fork.sides.count(at => blocks[at].exit is :branch(_))
      expect change.costs.flat == plan.flat
      expect_rounded_down(change.costs.branching, plan.as_written)

      flat = new.first_where(each => each.label == block.label) else panic("a head stays")
      expect profile_of(flat) == plan.profile
      expect targets(flat).map(at => new[at].label)
        == [plan.fork.exit, plan.fork.join].filter_map(end => end.map(at => blocks[at].label))
      tally.exits += Int(change.exit is not none)
      if not plain_ending(blocks, head, plan.fork).code.is_empty() {
        tally.endings += 1
        tally.endings_with_exits += Int(change.exit is not none)
      }
    }
  }
}

test "each fork is flattened whole, with an exit or not at all, as in the plain version" {
  set_time_limit(120s)
  var rng = random.new(1), tally = Tally {}
  for _ in 0..4000 {
    expect_plain_choices(any_job(samples.with_rare_ways(edit rng), edit rng), edit tally)
  }

  expect tally.exits > 100 and tally.rivals > 20 and tally.inner_exits > 20
  expect tally.close_calls < 80
}

test "the choices and the costs are those of the plain version when sides share their endings" {
  set_time_limit(120s)
  var rng = random.new(1), tally = Tally {}
  for _ in 0..4000 {
    function = samples.with_shared_endings(samples.with_rare_ways(edit rng), edit rng)
    expect_plain_choices(any_job(function, edit rng), edit tally)
  }

  expect tally.endings > 500 and tally.endings_with_exits > 30 and tally.close_calls < 80
}

test "an exit undoes inner changes just where the plain version's does, however they're nested" {
  set_time_limit(120s)
  var rng = random.new(1), tally = Tally {}
  for _ in 0..1000 {
    expect_plain_choices(any_job(samples.nest(edit rng), edit rng), edit tally)
  }

  expect tally.undone > 100 and tally.not_undone > 100 and tally.flat_beyond > 30
  expect tally.close_calls < 30
}

test "a branch whose fork is within the limits and has a call stays, whatever its profile" {
  set_time_limit(120s)
  var rng = random.new(1), count = 0
  eager = Processor { predicate_count: 32, penalty: 1000 }
  for _ in 0..6000 {
    function = samples.with_calls(samples.with_rare_ways(edit rng), edit rng)
    limits = Limits { max_blocks: rng.between(1, 4), rare_below: 0.5 }
    job = Job { function, processor: eager, limits }
    new = convert(function, eager, limits).function.blocks
    for head, block in function.blocks {
      if block.exit is not :branch(_) or not is_kept_for_a_call(job, head) { continue }
      expect new.any(
        each => each.label == block.label
          and each.body == block.body
          and each.exit is :branch(_)
          and profile_of(each) == profile_of(block)
      )
      count += 1
    }
  }

  expect count > 500
}
