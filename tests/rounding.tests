// Compares the pass's costs with exact ones. Floats would hide an error of a millionth of a cycle,
// which is enough to decide a tie. The costs of forks with exits are compared in exits.tests.

import big { Integer }
import random
import ../code { Block, BlockId, Function, Rate }
import ../ifconvert { convert }
import ../pass/fork { Fork }
import ../pass/helpers { fork_at, no_exits }
import ../pass/samples
import ../processor { Cycles, Processor }
import ./jobs { any_processor }
import ./plain/forks { find }

const million = 1_000_000

// No path in a sample has this many branches, so each of their rates divides an amount evenly.
const depth = 16

pub fn exactly(cycles: Cycles) -> Integer {
  Integer.from_int(million).pow(depth).mul_int(cycles.units)
}

pub fn portion(whole: Integer, rate: Rate) -> Integer {
  division =
    whole.mul_int(rate.units).div_rem_floor(Integer.from_int(million)) else panic("it isn't zero")
  expect division.remainder.is_zero()
  division.quotient
}

// Returns the expected cost from a block's exit until the block with the label `join`.
fn cost_until(blocks: [Block], at: Int, join: Str, processor: Processor) -> Integer {
  match blocks[at].exit {
    :finish => panic("a fork had a return in it")
    :jump(target) => cost_from(blocks, target, join, processor)
    :branch(branch) => {
      profile = branch.profile else panic("every sample has its profiles")
      exactly(processor.branch)
        .add(portion(exactly(processor.penalty), profile.missed))
        .add(portion(cost_from(blocks, branch.if_true, join, processor), profile.taken))
        .add(portion(cost_from(blocks, branch.if_false, join, processor), 1 - profile.taken))
    }
  }
}

fn cost_from(blocks: [Block], at: Int, join: Str, processor: Processor) -> Integer {
  if blocks[at].label == join { return exactly(0) }
  body = blocks[at].body.sum(instruction => processor.cost_of(instruction.operation))
  exactly(body).add(cost_until(blocks, at, join, processor))
}

// Each of a fork's branches may lose a millionth of a cycle twice: in its penalty, and in its
// sides.
pub fn expect_rounded_down(estimate: Cycles, exact: Integer) {
  expect estimate >= 0 and exactly(estimate).compare(exact) <= 0
  expect exactly(estimate + Cycles.units(2 * depth)).compare(exact) > 0
}

// Returns the exact cost of a fork, once the pass has done its best with just the forks inside it.
fn cost_if_kept(original: Function, fork: Fork, processor: Processor) -> Integer {
  var blocks = copy original.blocks
  for at, edit block in blocks {
    is_side = fork.nodes[1..].any(node => node.block == at)
    if not is_side and edit block.exit is :branch(branch) and edit branch.profile is some(profile) {
      profile.runs = 0
    }
  }

  rest = convert(Function.new(blocks), processor, no_exits).function.blocks
  head = find(rest, original.blocks[fork.nodes[0].block].label)
  cost_until(rest, head, original.blocks[fork.join].label, processor)
}

test "a fork is weighed against costs that are exact, or a few millionths of a cycle lower" (
  seed: u64,
) {
  set_time_limit(120s)
  var rng = random.new(seed)
  for _ in 0..10 {
    original = samples.function(edit rng)
    blocks = original.blocks
    processor = any_processor(edit rng)
    conversion = convert(original, processor, no_exits)
    for change in conversion.changes {
      head = find(blocks, change.label)
      fork = fork_at(original, BlockId(head))
      as_written = cost_until(blocks, head, blocks[fork.join].label, processor)
      expect_rounded_down(change.costs.branching, as_written)
      expect exactly(change.costs.flat).compare(cost_if_kept(original, fork, processor)) < 0
    }

    for kept in conversion.kept {
      :not_cheaper(costs) = kept.reason else continue
      fork = fork_at(original, BlockId(find(blocks, kept.label)))
      expect costs.flat >= costs.branching
      expect_rounded_down(costs.branching, cost_if_kept(original, fork, processor))
    }
  }
}
