// Finds the least that code can cost, by trying each whole fork both flat and with its branch.

import big { Integer }
import ../../processor { Cycles }
import ../jobs { Job }
import ./costs { code_cost, exactly, portion, terminator_cost }
import ./flat { flat_code }
import ./forks { PlainFork, plain_fork, ways }

pub fn flat_cost(job: Job, head: Int, fork: PlainFork) -> Cycles? {
  code_cost(try flat_code(job, head, fork), job.processor)
}

// Returns the least cost from a block's terminator until the join, of any choice of forks to
// flatten.
pub fn least_until(job: Job, at: Int, join: Int) -> Integer {
  blocks = job.function.blocks
  var kept = terminator_cost(blocks[at], job.processor)
  for (next, rate) in ways(blocks[at]) {
    kept = kept.add(portion(least_from(job, next, join), rate))
  }

  if blocks[at].exit is not :branch(_) { return kept }

  fork = plain_fork(blocks, at) else return kept
  cost = flat_cost(job, at, fork) else return kept
  flattened = exactly(cost).add(least_from(job, fork.join, join))
  if flattened.compare(kept) < 0 { flattened } else { kept }
}

fn least_from(job: Job, at: Int, join: Int) -> Integer {
  if at == join { return exactly(0) }
  exactly(code_cost(job.function.blocks[at].body, job.processor)).add(least_until(job, at, join))
}
