// Works out which of a fork's branches decide whether each of its blocks runs.

import ../code { Block }
import ./fork { Fork, Position }

// A set of the edges that leave a fork's branches. Bit n stands for the branch of node n.
pub data Edges { if_true: u64 = 0, if_false: u64 = 0 }

pub fn bit(node: Int) -> u64 {
  require 0 <= node < 64

  u64(1) << node
}

// Returns the nodes that these edges leave.
pub fn Edges.sources(self) -> u64 { @if_true | @if_false }

fn Edges.add(edit self, other: Edges) {
  @if_true |= other.if_true
  @if_false |= other.if_false
}

// For each node, the edges of which one is followed exactly when that node runs. They leave earlier
// nodes, and never include both edges of one branch. Nodes that always run together get equal sets,
// and the head, which always runs, gets the empty one.
pub fn deciding_edges(fork: Fork, blocks: [Block]) -> [Edges; 65] {
  var deciders = [Edges {}; 65]
  for at, node in fork.nodes {
    // Following either edge of a branch only means that the branch ran. The latest goes first, so
    // that each is replaced once.
    var edges = deciders[at]
    while edges.if_true & edges.if_false != 0 {
      source = (edges.if_true & edges.if_false).bit_width() - 1
      edges.if_true &= ~bit(source)
      edges.if_false &= ~bit(source)
      edges.add(deciders[source])
    }

    deciders[at] = edges
    if blocks[node.block].exit is :branch(_) {
      deciders[node.if_true].if_true |= bit(at)
      deciders[node.if_false].if_false |= bit(at)
    } else {
      deciders[node.if_true].add(edges)
    }
  }

  deciders
}

// Nodes that run together, and so can share one guard.
pub data Group { edges: Edges, members: u64 }

pub fn Group.has(self, node: Int) -> Bool { @members & bit(node) != 0 }

pub fn Group.last_member(self) -> Int { @members.bit_width() - 1 }

// Sets `groups` to those that need a guard. A node needs one if it has instructions, or if its
// branch decides a node that needs one. The head never does.
pub fn find_groups(fork: Fork, blocks: [Block], edit groups: List<Group>) {
  deciders = deciding_edges(fork, blocks)
  groups.clear()
  var needed_branches: u64 = 0
  for at in reverse 1..fork.nodes.size {
    if blocks[fork.nodes[at].block].body.is_empty() and needed_branches & bit(at) == 0 { continue }
    edges = deciders[at]
    needed_branches |= edges.sources()
    if edit groups.first_where(group => group.edges == edges) is some(group) {
      group.members |= bit(at)
    } else {
      groups.push(Group { edges, members: bit(at) })
    }
  }

  groups.reverse()
}
