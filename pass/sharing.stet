// Finds the instructions that a fork's sides all end with, which its flat code needs only once.

part proofs/sharing

import ../code { Block, Instruction }
import ../meaning { Trace }
import ./fork { Fork }
import ./walk { body_at, test_at, walk }

// Every way to the join is a jump, from a block that ends with these instructions. An empty run
// counts as shared in any fork.
pub spec fn is_shared(run: [Instruction], fork: Fork, blocks: [Block]) -> Bool {
  run.is_empty() or every at in 0..fork.nodes.size {
    if fork.leads_to_join(at) { jumps_after(run, fork, blocks, at) }
  }
}

spec fn jumps_after(run: [Instruction], fork: Fork, blocks: [Block], at: Int) -> Bool {
  test_at(fork, blocks, at) is none and ends_with(body_at(fork, blocks, at), run)
}

pub spec fn ends_with(code: [Instruction], run: [Instruction]) -> Bool {
  run.size <= code.size and code[code.size - run.size..] == run
}

// Two or more of the first `count` nodes lead to the join.
spec fn has_two_ways(fork: Fork, count: Int) -> Bool {
  any later in 0..min(count, fork.nodes.size) {
    fork.leads_to_join(later) and any earlier in 0..later { fork.leads_to_join(earlier) }
  }
}

// It's the longest run that's shared, if there are two or more ways to the join, and else is empty.
pub spec fn is_shared_ending(run: [Instruction], fork: Fork, blocks: [Block]) -> Bool {
  if not has_two_ways(fork, fork.nodes.size) { return run.is_empty() }
  is_shared(run, fork, blocks) and every other: List<Instruction> {
    if is_shared(other, fork, blocks) { other.size <= run.size }
  }
}

// The code ends with the fork's shared ending, just as that was written.
pub spec fn comes_last(code: [Instruction], fork: Fork, blocks: [Block]) -> Bool {
  opaque

  any run: List<Instruction> { is_shared_ending(run, fork, blocks) and ends_with(code, run) }
}

// Returns the fork's shared ending, which is empty if it has none.
pub fn shared_ending(fork: Fork, blocks: [Block]) -> [Instruction] {
  proved require fork.is_in(blocks)
  claim is_shared_ending(result, fork, blocks)

  var shared: [Instruction] = [], way_count = 0
  for at, node in fork.nodes {
    invariant way_count >= 0 and (way_count >= 2) == has_two_ways(fork, at)
    invariant (way_count >= 1) == any done in 0..at { fork.leads_to_join(done) }
    invariant every done in 0..at {
      if fork.leads_to_join(done) { jumps_after(shared, fork, blocks, done) }
    }

    invariant every other: List<Instruction> {
      if way_count >= 1 and is_shared(other, fork, blocks) { ends_with(shared, other) }
    }

    if not fork.leads_to_join(at) { continue }
    block = blocks[node.block]
    if block.exit is not :jump(_) { return [] }
    shared = if way_count == 0 { block.body } else { shared.common_suffix(block.body) }
    way_count += 1
  }

  if way_count >= 2 { shared } else { [] }
}

// Returns a side's instructions, without its copy of the shared ending.
pub fn own_body(fork: Fork, blocks: [Block], at: Int, shared: [Instruction]) -> [Instruction] {
  claim if at >= 1 { result == own_body_at(fork, blocks, at, shared) }

  body = blocks[fork.nodes[at].block].body
  if fork.leads_to_join(at) { body[..body.size - shared.size] } else { body }
}

pub spec fn own_body_at(
  fork: Fork,
  blocks: [Block],
  at: Int,
  shared: [Instruction],
) -> [Instruction] {
  body = body_at(fork, blocks, at)
  has_copy = 0 <= at < fork.nodes.size and fork.leads_to_join(at) and shared.size <= body.size
  if has_copy { body[..body.size - shared.size] } else { body }
}
