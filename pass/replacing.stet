// What takes the place of a fork that's flattened.

import ../code { Block, Branch, Condition, Instruction, Terminator }
import ../processor { Processor }
import ../report { Change }
import ./fork { Fork }
import ./rates
import ./rules { Flattening }

pub data Replacement {
  code: List<Instruction>,
  terminator: Terminator,  // It takes the place of the head's branch.
  change: Change,
  origin: ProofOnly<Flattening>,
}

pub spec fn Replacement.is_right_for(
  self,
  head: Int,
  blocks: [Block],
  processor: Processor,
) -> Bool {
  @origin.keeps_the_rules(@change, blocks, processor)
    and @origin.fork.nodes.first()?.block == head
    and @origin.terminator == @terminator
    and @origin.code == @code
}

// Returns what takes the place of the head's branch.
pub fn new_terminator(
  fork: Fork,
  blocks: [Block],
  exit_condition: Condition?,
  runs: Size,
) -> Terminator {
  proved require fork.is_in(blocks)

  exit = fork.exit else return :jump(fork.join)
  :branch(Branch {
    condition: exit_condition else panic("an exit has a condition"),
    if_true: exit,
    if_false: fork.join,
    profile: rates.exit_profile(fork, blocks, runs),
  })
}
