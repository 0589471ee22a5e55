// How a run goes through a fork that still has its branches, for claims to use.

import ../code { Block, Condition, Instruction }
import ../meaning { Place, Trace }
import ./dependence { Edges }
import ./fork { Fork }

// The instructions of a node that are part of the fork.
pub spec fn body_at(fork: Fork, blocks: [Block], at: Int) -> [Instruction] {
  if 1 <= at < fork.nodes.size and blocks.get(fork.nodes[at].block) is some(block) {
    block.body
  } else {
    []
  }
}

// What a node's branch tests, or none if it ends in a jump.
pub spec fn test_at(fork: Fork, blocks: [Block], at: Int) -> Condition? {
  node = fork.nodes.get(at) else return none
  block = blocks.get(node.block) else return none
  if block.exit is :branch(branch) { branch.condition } else { none }
}

pub spec data Walk { trace: Trace, position: Int, followed: Edges }

// Where a run from the head's branch has got to, once it has run or skipped the first nodes.
pub spec fn walk(fork: Fork, blocks: [Block], start: Trace, count: Int) -> Walk {
  decreases max(count, 0)

  if count <= 0 {
    return Walk { trace: start, position: 0, followed: Edges {} }
  }

  at = count - 1
  before = walk(fork, blocks, start, at)
  if before.position != at or at >= min(fork.nodes.size, 64) { return before }

  node = fork.nodes[at]
  trace = before.trace.run(body_at(fork, blocks, at))
  condition = test_at(fork, blocks, at)
    else return Walk { trace, position: node.if_true, followed: before.followed }
  is_true = trace.holds(condition)
  position = if is_true { node.if_true } else { node.if_false }
  Walk { trace, position, followed: before.followed.adding(at, is_true) }
}

// How many of the first nodes a walk runs.
pub spec fn blocks_run(fork: Fork, blocks: [Block], start: Trace, count: Int) -> Int {
  decreases max(count, 0)
  claim min(count, 1) <= result <= max(count, 0) and result >= 0

  if count <= 0 { return 0 }
  blocks_run(fork, blocks, start, count - 1)
    + Int(walk(fork, blocks, start, count - 1).position == count - 1)
}

// A walk only goes forward, so after the last node it's at the join or the exit.
pub proof fn passing_the_nodes(fork: Fork, blocks: [Block], start: Trace, count: Int) {
  require fork.is_in(blocks), 0 <= count <= fork.nodes.size
  decreases count
  claim count <= walk(fork, blocks, start, count).position <= fork.last_position()

  if count > 0 { passing_the_nodes(fork, blocks, start, count - 1) }
}

// A walk is what the function's own blocks do, once the head's instructions have run.
pub proof fn follows_the_blocks(fork: Fork, blocks: [Block], entry: Trace, count: Int) {
  require fork.is_in(blocks), 1 <= count <= fork.nodes.size
  decreases count

  head = fork.nodes[0].block
  start = entry.run(blocks[head].body)
  now = walk(fork, blocks, start, count)
  claim count <= now.position <= fork.last_position()
  claim Place { trace: entry, block: head }.after(blocks, blocks_run(fork, blocks, start, count))
    == Place { trace: now.trace, block: fork.block_at(now.position) }

  prove fork.has_true_links(blocks, count - 1)
  if count > 1 { follows_the_blocks(fork, blocks, entry, count - 1) }
}
