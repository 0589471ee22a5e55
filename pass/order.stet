// Suggests other orders for a fork's sides, which may need fewer predicate registers. Every order
// costs the same.

import ../code { Block }
import ./dependence { bit }
import ./fork { Fork, Node, Position, position_count }
import ./sharing

// A side's guard holds a register from its branch until it has run. So each of these orders runs a
// side that's a single block straight after its branch, but for two that may do better to wait:
// - The last that has guards of its own, which take one more register while it runs.
// - The first of all, if it leads to the exit, whose condition holds a register from then on.
pub fn alternatives(fork: Fork, blocks: [Block]) -> List<Fork> {
  proved require fork.is_in(blocks)
  claim every other in result { other.is_in(blocks) and has_blocks_of(other, fork) }

  // In most forks, no side has room to move.
  sides = single_sides(fork)
  if sides.all(side => side.before == side.after + 2) { return [] }

  shared = sharing.shared_ending(fork, blocks)
  var choices: List<List<Side>> = [[]]
  if sides.last_where(
    side => sharing.own_body(fork, blocks, side.at, shared).any(each => each.guard is not none)
  ) is some(guarded) {
    choices.push([guarded])
  }

  if sides.first() is some(first) and fork.leads_to_exit(first.at) {
    choices += choices.map(waiting => waiting + [first])
  }

  choices
    .map(waiting => order_with(fork, sides, waiting))
    .filter(order => not order.is_sorted())
    .map(order => reordered(fork, order, blocks))
}

// A node that may go anywhere between these two others.
data Side { at: Int, after: Int, before: Int }

// Returns the nodes that have one entrance, and lead to none that has only one, in the order of
// their branches.
fn single_sides(fork: Fork) -> List<Side> {
  // Bit n is set if node n leads there.
  var sources = [u64(0); position_count]
  for at, node in fork.nodes {
    sources[node.if_true] |= bit(at)
    sources[node.if_false] |= bit(at)
  }

  var sides = List<Side>()
  for at, node in fork.nodes {
    goes_on =
      [node.if_true, node.if_false].any(next => next < fork.nodes.size and sources[next] == bit(at))
    if goes_on or sources[at].count_ones() != 1 { continue }
    sides.push(Side {
      at,
      after: sources[at].trailing_zeros(),
      before: min(node.if_true, node.if_false),
    })
  }

  sides.sorted_by(side => side.after)
}

// Returns the nodes' positions, with each side as early as it can be, or as late if it's waiting.
fn order_with(fork: Fork, sides: [Side], waiting: [Side]) -> List<Int> {
  var places = List.filled_by(fork.nodes.size, at => (at, 0))
  for side in sides { places[side.at] = (side.after, 1) }
  for turn, side in waiting { places[side.at] = (side.before, turn - waiting.size) }
  List.filled_by(places.size, at => at).sorted_by(at => places[at])
}

// It has the fork's head, and no sides but the fork's.
pub spec fn has_blocks_of(other: Fork, fork: Fork) -> Bool {
  other.nodes.first()?.block == fork.nodes.first()?.block and every at in 1..other.nodes.size {
    any was in 1..fork.nodes.size { fork.nodes[was].block == other.nodes[at].block }
  }
}

fn reordered(fork: Fork, order: [Int], blocks: [Block]) -> Fork {
  proved require fork.is_in(blocks)
  require order.size == fork.nodes.size and order[0] == 0 and order[1..].all(was => was > 0)
  claim result.is_in(blocks) and has_blocks_of(result, fork)

  // The join and the exit keep their positions.
  var moved = List.filled_by(order.size + 2, at => Position(if at < order.size { 0 } else { at }))
  for at, was in order {
    invariant is_inverse(moved, order)

    moved[..order.size][was] = Position(at)
  }

  var nodes = List<Node>()
  for at, was in order {
    invariant nodes.size == at and every done in 0..at {
      0 <= order[done] < order.size and is_moved(nodes[done], done, fork.nodes[order[done]], moved)
    }

    node = fork.nodes[was]
    (if_true, if_false) = (moved[node.if_true], moved[node.if_false])
    if min(if_true, if_false) <= at { panic("a node comes before those that it leads to") }
    nodes.push(Node { block: node.block, if_true, if_false })
  }

  other = Fork { nodes, join: fork.join, exit: fork.exit }
  prove every at in 0..order.size { other.has_true_links(blocks, at) } by {
    prove fork.has_true_links(blocks, order[at])
  }

  other
}

// Each node that has been given a new position, other than 0, is there in the order.
spec fn is_inverse(moved: [Position], order: [Int]) -> Bool {
  moved.size == order.size + 2 and every was in 0..moved.size {
    if was < order.size {
      moved[was] == 0 or order.get(moved[was]) == was
    } else {
      moved[was] == was
    }
  }
}

spec fn is_moved(new: Node, at: Int, was: Node, moved: [Position]) -> Bool {
  new.block == was.block
    and moved.get(was.if_true) == new.if_true
    and moved.get(was.if_false) == new.if_false
    and at < min(new.if_true, new.if_false)
}
