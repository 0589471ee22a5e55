// Finds the instructions that a fork's sides all end with, which its flat code needs only once.

import ../code { Block, Instruction }
import ./fork { Fork }

// Returns the fork's shared ending, which is empty if it has none.
pub fn shared_ending(fork: Fork, blocks: [Block]) -> [Instruction] {
  var shared: [Instruction] = [], way_count = 0
  for at, node in fork.nodes {
    if not fork.leads_to_join(at) { continue }
    block = blocks[node.block]
    if block.exit is not :jump(_) { return [] }
    shared = if way_count == 0 { block.body } else { shared.common_suffix(block.body) }
    way_count += 1
  }

  if way_count >= 2 { shared } else { [] }
}

// Returns a side's instructions, without its copy of the shared ending.
pub fn own_body(fork: Fork, blocks: [Block], at: Int, shared: [Instruction]) -> [Instruction] {
  body = blocks[fork.nodes[at].block].body
  if fork.leads_to_join(at) { body[..body.size - shared.size] } else { body }
}
