// Compares the pass's costs with exact ones, on processors of every kind. The costs of forks with
// exits are compared in exits.tests.

import big { Integer }
import random
import ../code { BlockId, Function }
import ../ifconvert { convert }
import ../pass/fork { Fork }
import ../pass/helpers { fork_at, no_exits }
import ../pass/samples
import ../processor { Processor }
import ./jobs { any_processor }
import ./plain/costs { exactly, expect_rounded_down, fork_cost }
import ./plain/forks { find }

// Returns the exact cost of a fork, once the pass has done its best with just the forks inside it.
fn cost_if_kept(original: Function, fork: Fork, processor: Processor) -> Integer {
  var blocks = copy original.blocks
  for at, edit block in blocks {
    is_side = fork.nodes[1..].any(node => node.block == at)
    if not is_side and edit block.exit is :branch(branch) and edit branch.profile is some(profile) {
      profile.runs = 0
    }
  }

  rest = convert(Function.new(blocks), processor, no_exits).function.blocks
  head = find(rest, original.blocks[fork.nodes[0].block].label)
  fork_cost(rest, head, [find(rest, original.blocks[fork.join].label)], processor)
}

test "a fork is weighed against costs that are exact, or a few millionths of a cycle lower" (
  seed: u64,
) {
  set_time_limit(120s)
  var rng = random.new(seed)
  for _ in 0..10 {
    original = samples.function(edit rng)
    blocks = original.blocks
    processor = any_processor(edit rng)
    conversion = convert(original, processor, no_exits)
    for change in conversion.changes {
      head = find(blocks, change.label)
      fork = fork_at(original, BlockId(head))
      as_written = fork_cost(blocks, head, [fork.join], processor)
      expect_rounded_down(change.costs.branching, as_written)
      expect exactly(change.costs.flat).compare(cost_if_kept(original, fork, processor)) < 0
    }

    for kept in conversion.kept {
      :not_cheaper(costs) = kept.reason else continue
      fork = fork_at(original, BlockId(find(blocks, kept.label)))
      expect costs.flat >= costs.branching
      expect_rounded_down(costs.branching, cost_if_kept(original, fork, processor))
    }
  }
}
