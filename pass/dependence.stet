// Works out which of a fork's branches decide whether each of its blocks runs.

part proofs/dependence

import ../code { Block, Instruction }
import ../meaning { Trace }
import ./fork { Fork, Position, position_count }
import ./sharing { own_body, own_body_at }
import ./walk { test_at, walk }

// A set of the edges that leave a fork's branches. Bit n stands for the branch of node n.
pub data Edges { if_true: u64 = 0, if_false: u64 = 0 }

pub fn bit(node: Int) -> u64 {
  require 0 <= node < 64

  u64(1) << node
}

// Returns the nodes that these edges leave.
pub fn Edges.sources(self) -> u64 { @if_true | @if_false }

fn Edges.add(edit self, other: Edges) {
  @if_true |= other.if_true
  @if_false |= other.if_false
}

pub spec fn Edges.has(self, node: Int, is_true: Bool) -> Bool {
  has_bit(if is_true { @if_true } else { @if_false }, node)
}

pub spec fn Edges.leave(self, node: Int) -> Bool { @has(node, true) or @has(node, false) }

pub spec fn Edges.adding(self, node: Int, is_true: Bool) -> Edges {
  require 0 <= node < 64

  if is_true {
    Edges { ..self, if_true: @if_true | bit(node) }
  } else {
    Edges { ..self, if_false: @if_false | bit(node) }
  }
}

pub spec fn Edges.meet(self, other: Edges) -> Bool {
  @if_true & other.if_true != 0 or @if_false & other.if_false != 0
}

// In every run, one of the edges has been followed by the time that `count` nodes have been run or
// skipped, exactly if the run is then on its way to `node`.
pub spec fn Edges.lead_to(self, node: Int, fork: Fork, blocks: [Block], count: Int) -> Bool {
  opaque

  every start: Trace {
    now = walk(fork, blocks, start, count)
    @meet(now.followed) == (now.position == node)
  }
}

// The edges leave earlier branches, and one of them is followed exactly when the node runs.
pub spec fn Edges.decide(self, node: Int, fork: Fork, blocks: [Block]) -> Bool {
  @leave_branches_before(node, fork, blocks)
    and @if_true & @if_false == 0
    and @lead_to(node, fork, blocks, node)
}

// One of the edges has been followed by the fork's end exactly if the run leaves by the exit.
pub spec fn Edges.decide_the_exit(self, fork: Fork, blocks: [Block]) -> Bool {
  @leave_branches_before(fork.nodes.size, fork, blocks)
    and @if_true & @if_false == 0
    and @lead_to(fork.exit_position(), fork, blocks, fork.nodes.size)
}

pub spec fn Edges.leave_branches_before(self, node: Int, fork: Fork, blocks: [Block]) -> Bool {
  every source in 0..64 {
    if @leave(source) { source < node and test_at(fork, blocks, source) is not none }
  }
}

// For each node, the edges of which one is followed exactly when that node runs. They leave earlier
// nodes, and never include both edges of one branch. Nodes that always run together get equal sets,
// and the head, which always runs, gets the empty one. The exit gets the edges that lead to it.
pub fn deciding_edges(fork: Fork, blocks: [Block]) -> [Edges; position_count] {
  proved require fork.is_in(blocks)
  claim every at in 1..fork.nodes.size { result[at].decide(at, fork, blocks) }
  claim result[fork.exit_position()].decide_the_exit(fork, blocks)

  var deciders = [Edges {}; position_count]
  for at, node in fork.nodes {
    invariant every done in 1..at { deciders[done].decide(done, fork, blocks) }

    // A later node has gathered the edges by which the earlier ones send a run to it.
    invariant every next in at..fork.nodes.size + 2 {
      deciders[next].is_ready_for(next, fork, blocks, at)
    }

    invariant deciders[fork.exit_position()].if_true & deciders[fork.exit_position()].if_false == 0

    // Following either edge of a branch only means that the branch ran. The latest goes first, so
    // that each is replaced once.
    var edges = deciders[at]
    while edges.if_true & edges.if_false != 0 {
      invariant edges.is_ready_for(at, fork, blocks, at)

      source = (edges.if_true & edges.if_false).bit_width() - 1
      if source == 0 {
        panic("a block that always runs is the join, and not a side")
      }

      prove edges.has(source, true) and edges.has(source, false)
      proof replacing_both(fork, blocks, at, edges, source, deciders[source])
      edges.if_true &= ~bit(source)
      edges.if_false &= ~bit(source)
      edges.add(deciders[source])
    }

    deciders[at] = edges
    spec before = deciders
    if blocks[node.block].exit is :branch(_) {
      deciders[node.if_true].if_true |= bit(at)
      deciders[node.if_false].if_false |= bit(at)
    } else {
      deciders[node.if_true].add(edges)
    }

    prove fork.has_true_links(blocks, at)
    prove not before[fork.exit_position()].leave(at)
    prove every next in at + 1..fork.nodes.size + 2 {
      deciders[next].is_ready_for(next, fork, blocks, at + 1)
    } by {
      passing_on(fork, blocks, at, edges, next, before[next], deciders[next])
    }
  }

  deciders
}

// Nodes that run together, and so can share one guard. A fork's exit has a group to itself, with no
// members, whose guard is the condition of the new branch.
pub data Group { edges: Edges, members: u64 }

pub fn Group.is_exit(self) -> Bool { @members == 0 }

pub fn Group.has(self, node: Int) -> Bool { @members & bit(node) != 0 }

// The exit comes after every node that a fork can have.
pub fn Group.last_member(self) -> Int {
  if @is_exit() { 64 } else { @members.bit_width() - 1 }
}

pub spec fn is_grouped(groups: [Group], node: Int) -> Bool {
  any group in groups { has_bit(group.members, node) }
}

// The group's edges decide each of its members, or else the exit.
pub spec fn Group.is_sound(self, fork: Fork, blocks: [Block]) -> Bool {
  (not @is_exit() or @edges.decide_the_exit(fork, blocks)) and every at in 0..64 {
    if has_bit(@members, at) {
      1 <= at < fork.nodes.size and @edges.decide(at, fork, blocks)
    }
  }
}

// A node that's in no group can be left out, since it does nothing and decides nothing.
pub spec fn covers(
  groups: [Group],
  fork: Fork,
  blocks: [Block],
  shared: [Instruction],
  node: Int,
) -> Bool {
  is_grouped(groups, node)
    or own_body_at(fork, blocks, node, shared).is_empty()
      and every group in groups { not group.edges.leave(node) }
}

// Sets `groups` to those that need a guard. A node needs one if it has instructions before the
// shared ending, or if its branch decides the exit or a node that needs one. The head never does.
// The exit's group is last.
pub fn find_groups(fork: Fork, blocks: [Block], shared: [Instruction], edit groups: List<Group>) {
  proved require fork.is_in(blocks)
  claim every group in groups { group.is_sound(fork, blocks) }
  claim every at in 1..fork.nodes.size { covers(groups, fork, blocks, shared, at) }
  claim if fork.exit is not none { groups.last() is some(last) and last.is_exit() }

  deciders = deciding_edges(fork, blocks)
  groups.clear()
  var needed_branches: u64 = 0
  if fork.exit is not none {
    edges = deciders[fork.exit_position()]
    needed_branches = edges.sources()
    groups.push(Group { edges, members: 0 })
  }

  for at in reverse 1..fork.nodes.size {
    invariant every group in groups { group.is_sound(fork, blocks) }
    invariant every group in groups { group.edges.sources() & ~needed_branches == 0 }
    invariant every done in at..fork.nodes.size {
      is_grouped(groups, done)
        or own_body_at(fork, blocks, done, shared).is_empty() and not has_bit(needed_branches, done)
    }

    if own_body(fork, blocks, at, shared).is_empty() and needed_branches & bit(at) == 0 { continue }
    edges = deciders[at]
    needed_branches |= edges.sources()
    if edit groups.first_where(group => group.edges == edges and not group.is_exit())
        is some(group) {
      group.members |= bit(at)
    } else {
      groups.push(Group { edges, members: bit(at) })
    }
  }

  groups.reverse()
}
