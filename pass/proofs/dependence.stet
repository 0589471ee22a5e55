// Why `deciding_edges` is right.

part of dependence

// What's known of the edges that have been gathered for a node, once `count` nodes are done.
spec fn Edges.is_ready_for(self, node: Int, fork: Fork, blocks: [Block], count: Int) -> Bool {
  @leave_branches_before(count, fork, blocks) and (node == 0 or @lead_to(node, fork, blocks, count))
}

spec fn Edges.union(self, other: Edges) -> Edges {
  Edges { if_true: @if_true | other.if_true, if_false: @if_false | other.if_false }
}

spec fn Edges.without(self, node: Int) -> Edges {
  require 0 <= node < 64

  Edges { if_true: @if_true & ~bit(node), if_false: @if_false & ~bit(node) }
}

pub proof fn meeting_one_more(edges: Edges, followed: Edges, node: Int, is_true: Bool) {
  require 0 <= node < 64
  claim edges.meet(followed.adding(node, is_true))
    == (edges.meet(followed) or edges.has(node, is_true))
  claim followed.adding(node, is_true).meet(edges)
    == (followed.meet(edges) or edges.has(node, is_true))
}

// An edge is only ever followed in its own node's turn.
proof fn followed_in_turn(fork: Fork, blocks: [Block], start: Trace, count: Int, node: Int) {
  require 0 <= node < 64, 0 <= count <= fork.nodes.size
  claim walk(fork, blocks, start, count).followed.leave(node)
    == (node < count
      and walk(fork, blocks, start, node).position == node
      and test_at(fork, blocks, node) is not none)

  if count > 0 { followed_in_turn(fork, blocks, start, count - 1, node) }
}

proof fn settled_once_passed(
  fork: Fork,
  blocks: [Block],
  start: Trace,
  edges: Edges,
  node: Int,
  count: Int,
) {
  require 0 <= node <= count <= 64, edges.leave_branches_before(node, fork, blocks)
  claim edges.meet(walk(fork, blocks, start, count).followed)
    == edges.meet(walk(fork, blocks, start, node).followed)

  if count > node {
    settled_once_passed(fork, blocks, start, edges, node, count - 1)
    meeting_one_more(edges, walk(fork, blocks, start, count - 1).followed, count - 1, true)
    meeting_one_more(edges, walk(fork, blocks, start, count - 1).followed, count - 1, false)
  }
}

proof fn replacing_both(
  fork: Fork,
  blocks: [Block],
  at: Int,
  edges: Edges,
  source: Int,
  earlier: Edges,
) {
  require 1 <= source < at < fork.nodes.size <= 64
  require edges.has(source, true) and edges.has(source, false)
  require edges.is_ready_for(at, fork, blocks, at), earlier.decide(source, fork, blocks)

  replaced = edges.without(source).union(earlier)
  claim replaced.is_ready_for(at, fork, blocks, at)

  prove every start: Trace {
    now = walk(fork, blocks, start, at)
    replaced.meet(now.followed) == (now.position == at)
  } by {
    followed = walk(fork, blocks, start, at).followed
    followed_in_turn(fork, blocks, start, at, source)
    settled_once_passed(fork, blocks, start, earlier, source, at)
    prove earlier.meet(followed) == followed.leave(source)
    prove replaced.meet(followed) == edges.meet(followed)
  }
}

// A later node gains the edges of this one's branch that lead to it, or this one's own if it jumps
// there.
proof fn passing_on(
  fork: Fork,
  blocks: [Block],
  at: Int,
  edges: Edges,
  next: Int,
  before: Edges,
  after: Edges,
) {
  require fork.is_in(blocks), 0 <= at < fork.nodes.size, at < next <= fork.exit_position()
  require edges.is_ready_for(at, fork, blocks, at), before.is_ready_for(next, fork, blocks, at)

  node = fork.nodes[at]

  require after
    == if test_at(fork, blocks, at) is none {
      if node.if_true == next { before.union(edges) } else { before }
    } else {
      half = if node.if_true == next { before.adding(at, true) } else { before }
      if node.if_false == next { half.adding(at, false) } else { half }
    }

  claim after.is_ready_for(next, fork, blocks, at + 1)

  prove every start: Trace {
    now = walk(fork, blocks, start, at + 1)
    after.meet(now.followed) == (now.position == next)
  } by {
    was = walk(fork, blocks, start, at)
    followed_in_turn(fork, blocks, start, at, at)
    next_walk = walk(fork, blocks, start, at + 1)
    if test_at(fork, blocks, at) is some(condition) {
      is_true = next_walk.trace.holds(condition)
      prove after.meet(was.followed) == before.meet(was.followed)
      if was.position == at { meeting_one_more(after, was.followed, at, is_true) }
    } else {
      prove before.union(edges).meet(was.followed)
        == (before.meet(was.followed) or edges.meet(was.followed))
    }
  }
}
