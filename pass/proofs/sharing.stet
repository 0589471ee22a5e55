// Why a shared ending can wait until the rest of the fork is done.

part of sharing

// What a walk has done once it has run or skipped the first nodes, leaving out the shared ending.
pub spec fn before_ending(
  fork: Fork,
  blocks: [Block],
  shared: [Instruction],
  start: Trace,
  count: Int,
) -> Trace {
  decreases max(count, 0)

  if count <= 0 { return start }
  at = count - 1
  before = before_ending(fork, blocks, shared, start, at)
  if walk(fork, blocks, start, at).position != at { return before }
  before.run(own_body_at(fork, blocks, at, shared))
}

// A walk runs the ending just before it gets to the join, and at no other time.
pub proof fn ending_last(
  fork: Fork,
  blocks: [Block],
  shared: [Instruction],
  start: Trace,
  count: Int,
) {
  require fork.is_in(blocks), is_shared(shared, fork, blocks), 0 <= count <= fork.nodes.size
  decreases count

  now = walk(fork, blocks, start, count)
  rest = before_ending(fork, blocks, shared, start, count)
  claim now.trace == if now.position == fork.nodes.size { rest.run(shared) } else { rest }

  if count > 0 {
    at = count - 1
    ending_last(fork, blocks, shared, start, at)
    prove fork.has_true_links(blocks, at)
    own = own_body_at(fork, blocks, at, shared)
    prove if fork.leads_to_join(at) { body_at(fork, blocks, at) == own + shared }
    meaning.runs_in_turn(walk(fork, blocks, start, at).trace, own, shared)
  }
}

pub proof fn staying_in_the_body(fork: Fork, blocks: [Block], at: Int, shared: [Instruction]) {
  claim every instruction in own_body_at(fork, blocks, at, shared) {
    body_at(fork, blocks, at).has(instruction)
  }
}

pub proof fn coming_from_a_side(shared: [Instruction], fork: Fork, blocks: [Block]) {
  require is_shared_ending(shared, fork, blocks)
  claim every instruction in shared {
    any at in 1..fork.nodes.size { body_at(fork, blocks, at).has(instruction) }
  }
}
