// Compares the pass's choices and estimates with a plain version, which follows every path.

import random
import ../code { Block, BlockId, Function, Instruction }
import ../ifconvert { convert }
import ../pass/samples
import ../processor { Processor }

// No two costs are alike, so a mix-up shows.
const pricey = Processor {
  predicate_count: 32,
  simple: 0.25,
  multiply: 3,
  divide: 11,
  load: 2,
  store: 1.5,
  branch: 0.5,
  penalty: 17,
}

fn plain_cost(body: [Instruction]) -> F64 {
  var total = 0.0
  for instruction in body {
    total += match instruction.operation {
      :compute(_, :multiply, _, _) => 3.0
      :compute(_, :divide | :remainder, _, _) => 11.0
      :load(_, _) => 2.0
      :store(_, _) => 1.5
      else => 0.25
    }
  }

  total
}

// Returns the expected cost from a block's exit until the block with the label `join`.
fn cost_until(blocks: [Block], at: Int, join: Str) -> F64 {
  match blocks[at].exit {
    :finish => panic("a flattened fork had a return in it")
    :jump(target) => cost_from(blocks, target, join)
    :branch(branch) => {
      profile = branch.profile else panic("a flattened fork had no profile")
      taken = F64(profile.taken)
      sides = taken * cost_from(blocks, branch.if_true, join)
        + (1.0 - taken) * cost_from(blocks, branch.if_false, join)
      0.5 + 17.0 * F64(profile.missed) + sides
    }
  }
}

fn cost_from(blocks: [Block], at: Int, join: Str) -> F64 {
  if blocks[at].label == join {
    0.0
  } else {
    plain_cost(blocks[at].body) + cost_until(blocks, at, join)
  }
}

fn find(function: Function, label: Str) -> Size {
  function.blocks.find_where(block => block.label == label) else panic("{label} is gone")
}

test "each change lowers the expected cost, by what it reports or a rounding more" (seed: u64) {
  var rng = random.new(seed)
  original = samples.function(edit rng)
  conversion = convert(original, pricey)
  for change in conversion.changes {
    head = find(original, change.label)
    flat = conversion.function.blocks[find(conversion.function, change.label)]
    :jump(join) = flat.exit else panic("a flattened fork still branches")
    before = cost_until(original.blocks, head, conversion.function.blocks[join].label)
    after = plain_cost(flat.body[original.blocks[head].body.size..])
    expect after < before and F64(change.costs.flat) == after
    expect before - after - 0.001 < F64(change.gain()) < before - after + 1e-9
  }
}

fn targets(block: Block) -> List<Int> {
  match block.exit {
    :finish => []
    :jump(target) => [target]
    :branch(branch) => [branch.if_true, branch.if_false]
  }
}

// Adds the blocks between the end of `path` and the join. Returns false for a return or a loop.
fn gather(blocks: [Block], path: [Int], join: Int, edit sides: Set<Int>) -> Bool {
  for next in targets(blocks[path[path.size - 1]]) {
    if next == join { continue }
    if path.has(next) or blocks[next].exit is :finish { return false }
    sides.add(next)
    if not gather(blocks, path + [next], join, edit sides) { return false }
  }

  true
}

// Tries every block as the join, and returns the sides of the smallest fork.
fn plain_sides(blocks: [Block], head: Int) -> List<Int>? {
  var best: List<Int>? = none
  for join in 0..blocks.size {
    var sides = Set<Int>()
    if not gather(blocks, [head], join, edit sides) { continue }
    var has_entrance = sides.has(0)
    for at, block in blocks {
      if at != head and not sides.has(at) {
        has_entrance |= targets(block).any(to => sides.has(to))
      }
    }

    if not has_entrance and sides.size < (best?.size else blocks.size) { best = sides.keys() }
  }

  best
}

fn calls_in(block: Block) -> Bool { block.body.any(each => each.operation is :call(_)) }

test "every fork is found, and those with calls are kept" (seed: u64) {
  var rng = random.new(seed)
  original = samples.function(edit rng)
  blocks = original.blocks
  conversion = convert(original, pricey)
  for kept in conversion.kept {
    if kept.reason is :never_runs { continue }
    sides = plain_sides(blocks, find(original, kept.label))
    expect (kept.reason is :no_join) == (sides is none)
    expect (kept.reason is :has_call)
      == (sides is some(all) and all.any(at => calls_in(blocks[at])))
  }

  var removed = 0
  for change in conversion.changes {
    sides = plain_sides(blocks, find(original, change.label)) else panic("that wasn't a fork")
    expect not sides.any(at => calls_in(blocks[at]))
    removed += sides.size
  }

  expect conversion.function.blocks.size == blocks.size - removed
}

fn branch_count(function: Function) -> Int {
  function.blocks.count(block => block.exit is :branch(_))
}

test "the report accounts for every branch" (seed: u64) {
  var rng = random.new(seed)
  original = samples.function(edit rng)
  conversion = convert(original, pricey)
  expect conversion.kept.size == branch_count(conversion.function)
  expect conversion.changes.sum(change => change.branches_removed)
    == branch_count(original) - conversion.kept.size
}
