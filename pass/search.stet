// Finds the forks of a branch that may be flattened. The rule for calls is all here:
// - No fork may have a call in its sides.
// - A branch whose whole fork is within the size limits and has a call stays, whatever its profile.
//   So it gets no exit, and no fork may have it inside, even with the call beyond that fork's exit.

import ../code { Block, BlockId }
import ../report { Reason }
import ./facts { Facts }
import ./fork { Finder, Fork }
import ./rules

// `stays` says whether each block has a branch that stays for a call, once that's known.
pub type Search { finder: Finder, stays: List<Bool?> }

pub fn Search.new(block_count: Size) -> Search {
  Search { finder: Finder.new(), stays: List.filled(block_count, none) }
}

pub spec fn is_found(fork: Fork, head: BlockId, blocks: [Block]) -> Bool {
  fork.is_in(blocks) and fork.nodes[0].block == head and has_no_call(fork, blocks)
}

pub spec fn has_no_call(fork: Fork, blocks: [Block]) -> Bool {
  every at in 1..fork.nodes.size {
    blocks.get(fork.nodes[at].block) is some(side) and not rules.has_call(side.body)
  }
}

// A branch's whole fork, and the blocks that are worth trying as an exit, in the function's order.
// It may have some of those even if it has no whole fork.
pub data Survey { whole: Finding, possible_exits: List<BlockId> }

pub type Finding = found(Fork) | refused(Reason)

pub fn Finding.into_fork(take self) -> Fork fails Reason {
  match take self {
    :found(fork) => fork
    :refused(reason) => fail reason
  }
}

pub fn Search.survey(edit self, head: BlockId, facts: Facts) -> Survey {
  claim if result.whole is :found(fork) { is_found(fork, head, facts.blocks) }

  whole = @find(head, none, facts)
  stays = whole is :refused(:has_call)
  @stays[head] = stays
  Survey { whole, possible_exits: if stays { [] } else { @finder.possible_exits.sorted() } }
}

// Returns the head's fork with one of its survey's possible exits, if it has such a fork.
pub fn Search.with_exit(edit self, head: BlockId, exit: BlockId, facts: Facts) -> Fork? {
  claim if result is some(fork) { is_found(fork, head, facts.blocks) }

  :found(fork) = @find(head, exit, facts) else return none
  for node in fork.nodes[1..] {
    if @stays_for_a_call(node.block, facts) { return none }
  }

  fork
}

// Most inner branches have been surveyed already. One that never ran has had no need of it.
fn Search.stays_for_a_call(edit self, block: BlockId, facts: Facts) -> Bool {
  if @stays[block] is none and facts.blocks[block].exit is :branch(_) { _ = @survey(block, facts) }
  @stays[block] == true
}

fn Search.find(edit self, head: BlockId, exit: BlockId?, facts: Facts) -> Finding {
  claim if result is :found(fork) { is_found(fork, head, facts.blocks) }

  @finder.find(facts.blocks, facts.flow, head, facts.limits, exit) catch obstacle {
    return match obstacle {
      :no_join => :refused(:no_join)
      :too_large => :refused(:too_large)
    }
  }

  if has_call(@finder.fork, facts.blocks) { :refused(:has_call) } else { :found(@finder.fork) }
}

fn has_call(fork: Fork, blocks: [Block]) -> Bool {
  fork.nodes[1..].any(node => blocks[node.block].body.any(each => each.operation is :call(_)))
}
