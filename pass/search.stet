// Finds the forks of a branch that may be flattened. The rule for calls is all here:
// - No fork may have a call in its sides.
// - A branch whose whole fork is within the size limits and has a call stays, whatever its profile.
//   So it gets no exit, and no fork may have it inside, even with the call beyond that fork's exit.

import ../code { Block, BlockId }
import ../report { Reason }
import ./facts { Facts }
import ./fork { Finder, Fork }
import ./rules

// It lends each fork from a finder, since many are turned down and aren't worth a copy.
pub type Search {
  whole_finder: Finder,
  exit_finder: Finder,
  stays: List<Bool?>,  // Whether each block's branch stays for a call, once that's known.
}

pub fn Search.new(block_count: Size) -> Search {
  Search {
    whole_finder: Finder.new(),
    exit_finder: Finder.new(),
    stays: List.filled(block_count, none),
  }
}

pub spec fn is_found(fork: Fork, head: BlockId, blocks: [Block]) -> Bool {
  fork.is_in(blocks) and fork.nodes[0].block == head and has_no_call(fork, blocks)
}

pub spec fn has_no_call(fork: Fork, blocks: [Block]) -> Bool {
  every at in 1..fork.nodes.size {
    blocks.get(fork.nodes[at].block) is some(side) and not rules.has_call(side.body)
  }
}

// Returns the head's whole fork. Even if it fails, it adds to `exits` the blocks that are worth
// trying as an exit. A branch that stays for a call has none.
pub fn Search.whole(edit self, head: BlockId, facts: Facts, edit exits: List<BlockId>) -> edit Fork
    fails Reason {
  refusal = find(edit @whole_finder, head, none, facts)
  stays = refusal is some(:has_call)
  @stays[head] = stays
  if stays { fail :has_call }
  if not @whole_finder.possible_exits.is_empty() { exits.extend(@whole_finder.possible_exits) }
  if refusal is some(reason) { fail reason }
  @whole_finder.fork
}

// Returns the head's fork with one of the exits that `whole` gave.
pub fn Search.with_exit(edit self, head: BlockId, exit: BlockId, facts: Facts) -> edit Fork
    fails Reason {
  if find(edit @exit_finder, head, exit, facts) is some(reason) { fail reason }
  for at in 1..@exit_finder.fork.nodes.size {
    if @stays_for_a_call(@exit_finder.fork.nodes[at].block, facts) { fail :has_call }
  }

  @exit_finder.fork
}

// Returns whether the block ends in a branch whose whole fork is within the size limits and has a
// call. `whole` has usually recorded that already, but it isn't asked about a branch that never
// ran.
fn Search.stays_for_a_call(edit self, block: BlockId, facts: Facts) -> Bool {
  if @stays[block] is none and facts.blocks[block].exit is :branch(_) {
    var exits = List<BlockId>()
    { _ = @whole(block, facts, edit exits) } catch _ {}
  }

  @stays[block] == true
}

// Sets the finder's fork to the head's, with this exit or whole. Returns any reason to refuse it.
inline fn find(edit finder: Finder, head: BlockId, exit: BlockId?, facts: Facts) -> Reason? {
  claim if result is none { is_found(finder.fork, head, facts.blocks) }

  finder.find(facts.blocks, facts.flow, head, facts.limits, exit) catch obstacle {
    return match obstacle {
      :no_join => Reason.no_join
      :too_large => Reason.too_large
    }
  }

  if has_call(finder.fork, facts.blocks) { Reason.has_call } else { none }
}

fn has_call(fork: Fork, blocks: [Block]) -> Bool {
  fork.nodes[1..].any(node => blocks[node.block].body.any(each => each.operation is :call(_)))
}
