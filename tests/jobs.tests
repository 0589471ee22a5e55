// Makes random processors and limits to convert functions with.

import random { Rng }
import ../code { Function, Predicate, Share }
import ../ifconvert { Limits }
import ../pass/helpers { no_exits }
import ../processor { Cost, Cycles, Processor }

pub data Job { function: Function, processor: Processor, limits: Limits }

// No two costs are alike, so a mix-up shows.
pub const pricey = Processor {
  predicate_count: 32,
  simple: 0.25,
  multiply: 3,
  divide: 11,
  load: 2,
  store: 1.5,
  branch: 0.5,
  penalty: 17,
}

// Costs run from nothing to the highest that's allowed, since an error may grow with them.
fn any_cost(edit rng: Rng) -> Cost { Cycles.units(rng.below(10.pow(rng.between(0, 12)) + 1)) }

pub fn any_processor(edit rng: Rng) -> Processor {
  Processor {
    predicate_count: 32,
    simple: any_cost(edit rng),
    multiply: any_cost(edit rng),
    divide: any_cost(edit rng),
    load: any_cost(edit rng),
    store: any_cost(edit rng),
    branch: any_cost(edit rng),
    penalty: any_cost(edit rng),
  }
}

// Registers are scarce and limits are low, and a few branches never ran or have no profile.
pub fn tight_job(take function: Function, edit rng: Rng) -> Job {
  var blocks = function.into_blocks()
  for edit block in blocks {
    if edit block.exit is :branch(branch) {
      if edit branch.profile is some(profile) and rng.chance(0.05) { profile.runs = 0 }
      if rng.chance(0.03) { branch.profile = none }
    }
  }

  reserved = [Predicate(rng.below(8))]
  Job {
    function: Function.new(blocks),
    processor: Processor { ..pricey, predicate_count: rng.between(4, 8), reserved },
    limits: Limits {
      ..no_exits,
      max_instructions: u16(rng.between(4, 20)),
      max_blocks: rng.between(2, 12),
    },
  }
}

pub fn any_job(take function: Function, edit rng: Rng) -> Job {
  var job = tight_job(function, edit rng)
  if rng.chance(0.5) {
    (job.processor.predicate_count, job.limits) = (32, Limits {})
  }

  if rng.chance(0.3) { job.processor = any_processor(edit rng) }
  job.limits.rare_below = if rng.chance(0.5) { 0.1 } else { Share.units(rng.below(5) * 125_000) }
  job
}
