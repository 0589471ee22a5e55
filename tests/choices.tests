// Compares the pass's choices and estimates with a plain version, which follows every path. The
// choices here are only among whole forks, and exits.tests has those with exits.

import random { Rng }
import ../code { Block, BlockId, Condition, Function, Instruction, Predicate }
import ../ifconvert { Limits, convert }
import ../pass/flatten { Flattener }
import ../pass/helpers { fork_at, may_read, no_exits }
import ../pass/order
import ../pass/predicate_set
import ../pass/samples
import ../processor { Processor }

// No two costs are alike, so a mix-up shows.
pub const pricey = Processor {
  predicate_count: 32,
  simple: 0.25,
  multiply: 3,
  divide: 11,
  load: 2,
  store: 1.5,
  branch: 0.5,
  penalty: 17,
}

fn plain_cost(body: [Instruction]) -> F64 {
  var total = 0.0
  for instruction in body {
    total += match instruction.operation {
      :compute(_, :multiply, _, _) => 3.0
      :compute(_, :divide | :remainder, _, _) => 11.0
      :load(_, _) => 2.0
      :store(_, _) => 1.5
      else => 0.25
    }
  }

  total
}

// Returns the expected cost from a block's exit until the block with the label `join`.
fn cost_until(blocks: [Block], at: Int, join: Str) -> F64 {
  match blocks[at].exit {
    :finish => panic("a flattened fork had a return in it")
    :jump(target) => cost_from(blocks, target, join)
    :branch(branch) => {
      profile = branch.profile else panic("a flattened fork had no profile")
      taken = F64(profile.taken)
      sides = taken * cost_from(blocks, branch.if_true, join)
        + (1.0 - taken) * cost_from(blocks, branch.if_false, join)
      0.5 + 17.0 * F64(profile.missed) + sides
    }
  }
}

fn cost_from(blocks: [Block], at: Int, join: Str) -> F64 {
  if blocks[at].label == join {
    0.0
  } else {
    plain_cost(blocks[at].body) + cost_until(blocks, at, join)
  }
}

pub fn find(function: Function, label: Str) -> Size {
  function.blocks.find_where(block => block.label == label) else panic("{label} is gone")
}

test "each change lowers the expected cost, by what it reports or a rounding more" (seed: u64) {
  var rng = random.new(seed)
  original = samples.function(edit rng)
  conversion = convert(original, pricey, no_exits)
  for change in conversion.changes {
    head = find(original, change.label)
    flat = conversion.function.blocks[find(conversion.function, change.label)]
    :jump(join) = flat.exit else panic("a flattened fork still branches")
    before = cost_until(original.blocks, head, conversion.function.blocks[join].label)
    after = plain_cost(flat.body[original.blocks[head].body.size..])
    expect after < before and F64(change.costs.flat) == after
    expect before - after - 0.001 < F64(change.gain()) < before - after + 1e-9
  }
}

pub fn targets(block: Block) -> List<Int> {
  match block.exit {
    :finish => []
    :jump(target) => [target]
    :branch(branch) => [branch.if_true, branch.if_false]
  }
}

// Adds the blocks between the end of `path` and the `ends`. Returns false for a return or a loop.
fn gather(blocks: [Block], path: [Int], ends: [Int?], edit sides: Set<Int>) -> Bool {
  for next in targets(blocks[path[path.size - 1]]) {
    if ends.has(next) { continue }
    if path.has(next) or blocks[next].exit is :finish { return false }
    sides.add(next)
    if not gather(blocks, path + [next], ends, edit sides) { return false }
  }

  true
}

pub data PlainFork { sides: List<Int>, join: Int, exit: Int? }

// Tries every block as the join, and returns the smallest fork. It follows no way to the exit.
pub fn plain_fork(blocks: [Block], head: Int, exit: Int? = none) -> PlainFork? {
  var best: PlainFork? = none
  for join in 0..blocks.size {
    var sides = Set<Int>()
    if exit == join or not gather(blocks, [head], [join, exit], edit sides) { continue }
    var has_entrance = sides.has(0)
    for at, block in blocks {
      if at != head and not sides.has(at) {
        has_entrance |= targets(block).any(to => sides.has(to))
      }
    }

    if not has_entrance and sides.size < (best?.sides.size else blocks.size) {
      best = PlainFork { sides: sides.keys(), join, exit }
    }
  }

  best
}

fn plain_sides(blocks: [Block], head: Int) -> List<Int>? { plain_fork(blocks, head)?.sides }

// A fork's shared ending, and the blocks that have a copy of it.
pub data PlainEnding { code: List<Instruction> = [], blocks: List<Int> = [] }

// Tries every length, from the longest.
pub fn plain_ending(blocks: [Block], head: Int, fork: PlainFork) -> PlainEnding {
  ways = ([head] + fork.sides).filter(at => targets(blocks[at]).has(fork.join))
  if ways.size < 2 or ways.any(at => blocks[at].exit is not :jump(_)) { return PlainEnding {} }
  first = blocks[ways[0]].body
  for start in 0..first.size {
    if ways.all(at => blocks[at].body.ends_with(first[start..])) {
      return PlainEnding { code: first[start..], blocks: ways }
    }
  }

  PlainEnding {}
}

pub fn calls_in(block: Block) -> Bool { block.body.any(each => each.operation is :call(_)) }

test "every fork is found, and those with calls are kept" (seed: u64) {
  var rng = random.new(seed)
  original = samples.function(edit rng)
  blocks = original.blocks
  conversion = convert(original, pricey, no_exits)
  for kept in conversion.kept {
    if kept.reason is :never_runs { continue }
    sides = plain_sides(blocks, find(original, kept.label))
    expect (kept.reason is :no_join) == (sides is none)
    expect (kept.reason is :has_call)
      == (sides is some(all) and all.any(at => calls_in(blocks[at])))
  }

  var removed = 0
  for change in conversion.changes {
    sides = plain_sides(blocks, find(original, change.label)) else panic("that wasn't a fork")
    expect not sides.any(at => calls_in(blocks[at]))
    removed += sides.size
  }

  expect conversion.function.blocks.size == blocks.size - removed
}

fn branch_count(function: Function) -> Int {
  function.blocks.count(block => block.exit is :branch(_))
}

test "the report accounts for every branch" (seed: u64) {
  var rng = random.new(seed)
  original = samples.function(edit rng)
  conversion = convert(original, pricey)
  added = conversion.changes.count(change => change.exit is not none)
  expect conversion.kept.size + added == branch_count(conversion.function)
  expect conversion.changes.sum(change => change.branches_removed)
    == branch_count(original) - conversion.kept.size
}

pub data Job { function: Function, processor: Processor, limits: Limits }

// Registers are scarce and limits are low, and a few branches never ran or have no profile.
pub fn tight_job(take function: Function, edit rng: Rng) -> Job {
  var blocks = function.into_blocks()
  for edit block in blocks {
    if edit block.exit is :branch(branch) {
      if edit branch.profile is some(profile) and rng.chance(0.05) { profile.runs = 0 }
      if rng.chance(0.03) { branch.profile = none }
    }
  }

  reserved = [Predicate(rng.below(8))]
  Job {
    function: Function.new(blocks),
    processor: Processor { ..pricey, predicate_count: rng.between(4, 8), reserved },
    limits: Limits {
      ..no_exits,
      max_instructions: u16(rng.between(4, 20)),
      max_blocks: rng.between(2, 12),
    },
  }
}

fn names(block: Block, predicate: Predicate) -> Bool {
  block.exit is :branch(branch) and branch.condition.predicate == predicate
    or block.body.any(
      each => each.guard?.predicate == predicate or match each.operation {
        :compare(to, _, _, _) => to == predicate
        :set(to, a) => [to, a.predicate].has(predicate)
        :both(to, a, b) | :either(to, a, b) => [to, a.predicate, b.predicate].has(predicate)
        else => false
      }
    )
}

pub fn free_count(job: Job, opener: Predicate, fork: PlainFork) -> Int {
  blocks = job.function.blocks
  var count = 0
  for number in 0..job.processor.predicate_count {
    predicate = Predicate(number)
    var seen = Set<BlockId>()
    is_busy = predicate == opener
      or job.processor.reserved.has(predicate)
      or fork.sides.any(at => names(blocks[at], predicate))
      or may_read(blocks, BlockId(fork.join), predicate, edit seen)
      or fork.exit is some(exit) and may_read(blocks, BlockId(exit), predicate, edit seen)
    count += Int(not is_busy)
  }

  count
}

pub fn is_too_large(job: Job, fork: PlainFork) -> Bool {
  fork.sides.size > job.limits.max_blocks
    or fork.sides.sum(at => job.function.blocks[at].body.size) > job.limits.max_instructions
}

// Returns a fork's flat code, or none if the rules keep it whatever it costs.
pub fn flat_code(job: Job, head: Int, fork: PlainFork) -> List<Instruction>? {
  blocks = job.function.blocks
  :branch(branch) = blocks[head].exit else return none
  if (try branch.profile).runs == 0 or is_too_large(job, fork) { return none }
  for at in fork.sides {
    if calls_in(blocks[at]) or blocks[at].exit is :branch(inner) and inner.profile is none {
      return none
    }
  }

  ending = plain_ending(blocks, head, fork)
  var cut = copy blocks
  for at in ending.blocks {
    cut[at].body.truncate(blocks[at].body.size - ending.code.size)
  }

  // Only the flat code before the ending comes from the pass, which is given all the registers that
  // it wants. So do the orders that it may come in, each of which has to have as much logic.
  var flattener = Flattener.new()
  plenty = predicate_set.below(64).without(predicate_set.below(8))
  found = fork_at(job.function, BlockId(head), fork.exit.map(exit => BlockId(exit)))
  flattener.flatten(found, cut, plenty)
  var last = copy ending.code, needed = flattener.borrowed.size()
  size = flattener.code.size
  for other in order.alternatives(found, cut) {
    flattener.flatten(other, cut, plenty)
    expect flattener.code.size == size
    needed = min(needed, flattener.borrowed.size())
  }

  if flattener.exit_condition is some(leaving) {
    last = guarded(ending.code, leaving.opposite())
    if ending.code.any(each => each.guard is not none) { needed = max(needed, 2) }
  }

  if needed > free_count(job, branch.condition.predicate, fork) { return none }
  flattener.code + last
}

// Puts code under a guard. That's combined with an instruction's own in p63, unless it's there
// already.
fn guarded(body: [Instruction], guard: Condition) -> List<Instruction> {
  var code = List<Instruction>(), combined: Condition? = none
  for instruction in body {
    if instruction.guard is some(own) {
      if combined != own { code.push(Instruction { operation: :both(63, guard, own) }) }
      combined = own
      code.push(Instruction { ..instruction, guard: Condition { predicate: 63 } })
    } else {
      code.push(Instruction { ..instruction, guard })
    }

    if combined is some(own) and predicate_set.written_by(instruction).has(own.predicate) {
      combined = none
    }
  }

  code
}

fn flat_cost(job: Job, head: Int, fork: PlainFork) -> F64? {
  plain_cost(try flat_code(job, head, fork))
}

// Returns the least cost from a block's exit until the join, of any choice of forks to flatten.
fn least_until(job: Job, at: Int, join: Int) -> F64 {
  match job.function.blocks[at].exit {
    :finish => panic("a fork had a return in it")
    :jump(target) => least_from(job, target, join)
    :branch(branch) => {
      profile = branch.profile else panic("a fork that could be flattened had no profile")
      taken = F64(profile.taken)
      kept = 0.5
        + 17.0 * F64(profile.missed)
        + taken * least_from(job, branch.if_true, join)
        + (1.0 - taken) * least_from(job, branch.if_false, join)
      fork = plain_fork(job.function.blocks, at) else return kept
      flat = flat_cost(job, at, fork) else return kept
      min(kept, flat + least_from(job, fork.join, join))
    }
  }
}

fn least_from(job: Job, at: Int, join: Int) -> F64 {
  if at == join { return 0.0 }
  plain_cost(job.function.blocks[at].body) + least_until(job, at, join)
}

fn reach(blocks: [Block], at: Int, edit seen: Set<Int>) {
  if seen.has(at) { return }
  seen.add(at)
  for next in targets(blocks[at]) { reach(blocks, next, edit seen) }
}

// Returns the number of forks that were kept because flattening their inner ones was better.
fn expect_best_choices(job: Job) -> Int {
  blocks = job.function.blocks
  conversion = convert(job.function, job.processor, job.limits)
  for change in conversion.changes {
    head = find(job.function, change.label)
    fork = plain_fork(blocks, head) else panic("that wasn't a fork")
    expect flat_cost(job, head, fork) == F64(change.costs.flat)
    expect F64(change.costs.flat) < least_until(job, head, fork.join) + 0.001
  }

  var reached = Set<Int>(), outdone = 0
  reach(blocks, 0, edit reached)
  for kept in conversion.kept {
    head = find(job.function, kept.label)
    fork = plain_fork(blocks, head) else continue
    flat = if reached.has(head) { flat_cost(job, head, fork) } else { none }
    expect (kept.reason is :not_cheaper(_)) == (flat is not none)
    :not_cheaper(costs) = kept.reason else continue

    join = blocks[fork.join].label
    least = least_until(job, head, fork.join)
    left = cost_until(conversion.function.blocks, find(conversion.function, kept.label), join)
    expect flat == F64(costs.flat)
    expect (left - least).abs() < 0.001 and (F64(costs.branching) - least).abs() < 0.001
    outdone += Int(F64(costs.flat) < cost_until(blocks, head, join) - 0.001)
  }

  outdone
}

test "no other choice of forks would cost less" (seed: u64) {
  var rng = random.new(seed)
  _ = expect_best_choices(tight_job(samples.function(edit rng), edit rng))
}

test "the best choice is made in many functions, where it's often just the inner forks" {
  set_time_limit(120s)
  var rng = random.new(1), outdone = 0
  for _ in 0..3000 {
    outdone += expect_best_choices(tight_job(samples.function(edit rng), edit rng))
  }

  expect outdone > 20
}

test "the best choice is made when sides share their endings" {
  set_time_limit(120s)
  var rng = random.new(1), outdone = 0
  for _ in 0..2000 {
    function = samples.with_shared_endings(samples.function(edit rng), edit rng)
    outdone += expect_best_choices(tight_job(function, edit rng))
  }

  expect outdone > 10
}
