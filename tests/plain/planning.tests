// A plain planner, which tries every block as each fork's exit, and works out its rates and costs
// exactly.

import big { Integer }
import ../../code { Block, Profile, Share }
import ../../pass/flow
import ../../processor { Cycles }
import ../jobs { Job }
import ./costs { code_cost, exactly, expected, fork_cost, portion, rounded_up }
import ./flat { flat_code, is_kept_for_a_call }
import ./forks { PlainFork, plain_fork, profile_of, targets, ways }

// Returns how often something happens in a run of the fork, given its rate at each block.
fn frequency(blocks: [Block], head: Int, fork: PlainFork, rates: [Share]) -> Share {
  total = expected(blocks, head, fork.ends(), at => exactly(Cycles.units(rates[at].units)))
  Share.units(rounded_up(total))
}

fn new_profile(blocks: [Block], head: Int, fork: PlainFork) -> Profile {
  var leaving = List<Share>.filled(blocks.size, 0), missing = copy leaving
  for at in fork.sides {
    way = ways(blocks[at]).first_where(each => fork.exit == each.0) else continue
    leaving[at] = way.1
    missing[at] = profile_of(blocks[at])?.missed else panic("only a branch has a rare way")
  }

  taken = frequency(blocks, head, fork, leaving)
  missed = min(max(frequency(blocks, head, fork, missing), taken), 1)
  Profile { runs: profile_of(blocks[head])?.runs else 0, taken, missed }
}

pub data Plan {
  fork: PlainFork,
  profile: Profile?,
  flat: Cycles,
  as_written: Integer,
  if_kept: Integer,
}

fn Plan.gain(self) -> Integer { @as_written.sub(exactly(@flat)) }

fn Plan.saving(self) -> Integer { @if_kept.sub(exactly(@flat)) }

fn may_leave_by(job: Job, head: Int, fork: PlainFork, exit: Int) -> Bool {
  blocks = job.function.blocks
  rates = fork.sides.flat_map(at => ways(blocks[at])).filter(way => way.0 == exit).map(way => way.1)
  if targets(blocks[head]).has(exit) or rates.is_empty() { return false }
  rates.all(rate => rate < job.limits.rare_below)
}

// Returns what it would cost to flatten a fork, or none if the rules keep it whatever it costs.
pub fn weigh(job: Job, head: Int, exit: Int?, plans: [Plan?]) -> Plan? {
  (blocks, processor) = (job.function.blocks, job.processor)
  fork = try plain_fork(blocks, head, exit)
  if exit is some(out) and not may_leave_by(job, head, fork, out) { return none }
  if ([head] + fork.sides).any(at => is_kept_for_a_call(job, at)) { return none }

  var flat = code_cost(try flat_code(job, head, fork), processor)
  profile: Profile? = if exit is none { none } else { new_profile(blocks, head, fork) }
  if profile is some(rates) {
    wrong_guesses = rounded_up(portion(exactly(processor.penalty), rates.missed))
    flat += processor.branch + Cycles.units(wrong_guesses)
  }

  as_written = fork_cost(blocks, head, fork.ends(), processor)
  inner_gains = expected(blocks, head, fork.ends(), at => plans[at]?.gain() else exactly(0))
  Plan { fork, profile, flat, as_written, if_kept: as_written.sub(inner_gains) }
}

// How often the cases that are hard to reach came up.
pub data Tally {
  exits: Int = 0,
  rivals: Int = 0,
  inner_exits: Int = 0,
  undone: Int = 0,
  not_undone: Int = 0,
  flat_beyond: Int = 0,
  close_calls: Int = 0,
  endings: Int = 0,
  endings_with_exits: Int = 0,
}

// Drops the plans of the heads that are inside a flattened fork, from the outside in.
fn standing(blocks: [Block], take plans: List<Plan?>) -> List<Plan?> {
  for head in reverse flow.postorder(blocks) {
    sides = plans[head]?.fork.sides else continue
    for at in sides { plans[at] = none }
  }

  plans
}

// Returns the plan for each head of a flattened fork that isn't inside another. Returns none if
// a choice turns on so little that the pass, whose estimates are rounded, may rightly go either
// way.
pub fn plain_plans(job: Job, edit tally: Tally) -> List<Plan?>? {
  blocks = job.function.blocks
  var own_plans = List<Plan?>.filled(blocks.size, none), plans = copy own_plans
  for head in flow.postorder(blocks) {
    if blocks[head].exit is not :branch(_) { continue }
    var best: Plan? = none
    for number in -1..blocks.size {
      plan = weigh(job, head, if number < 0 { none } else { number }, plans) else continue
      tally.inner_exits += Int(plan.fork.sides.any(at => plans[at]?.profile is not none))
      if plans.any(inner => inner is some(each) and each.fork.sides.has(number)) {
        if plan.saving().sign() > 0 { tally.undone += 1 } else { tally.not_undone += 1 }
      }

      tally.rivals += Int(best is not none and plan.saving().sign() > 0)
      margin = plan.saving().sub(best?.saving() else exactly(0))
      rounding = exactly(Cycles.units(2 * blocks.size))
      if not margin.is_zero() and margin.abs().compare(rounding) < 0 { return none }
      if margin.sign() > 0 { best = plan }
    }

    own_plans[head] = best
    earlier = replace(edit plans, standing(blocks, own_plans))
    for at, plan in plans {
      tally.flat_beyond += Int(at != head and plan is not none and earlier[at] is none)
    }
  }

  plans
}
