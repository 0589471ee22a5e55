// Finds the blocks between a branch and the place where its paths rejoin.

import ../code { Block, BlockId, Branch, Share }
import ./flow { Flow }

// A set of a fork's blocks is kept in a u64, and the head takes one of the bits.
pub type BlockLimit = Int where 0 <= it <= 63

// Both ways of one branch can't be below this.
pub type RareLimit = Share where 0 <= it <= 0.5

pub data Limits {
  // How large a fork's sides may be together, including any forks nested in them.
  max_instructions: u16 = 64,
  max_blocks: BlockLimit = 32,

  // A way of a branch is rare if it's taken less often than this. With 0, no fork gets an exit.
  rare_below: RareLimit = 0.1,
}

// Returns the value of a branch's condition that's rare, if one is.
fn Limits.rare_way(self, branch: Branch) -> Bool? {
  taken = (try branch.profile).taken
  if taken < @rare_below { true } else if 1 - taken < @rare_below { false } else { none }
}

// The head, and the most sides that a BlockLimit allows.
const max_nodes = 64

// The size of an array that has an item for each node of any fork, its join and its exit. Such an
// array needs no allocation, which matters since each branch may have dozens of forks to weigh.
pub const position_count = max_nodes + 2

// A position in a fork's nodes. The one past the last stands for the join, and the next for the
// exit.
pub type Position = u8 where it < position_count

// One of a fork's blocks, and where it leads. If it ends in a jump, both positions are the same.
pub data Node { block: BlockId, if_true: Position = 0, if_false: Position = 0 }

// The first node is the head, whose branch opens the fork. The others can be entered only from
// earlier nodes, and every path through them leads to the join, or by a rare way to the exit. The
// head's own instructions run before the branch, so they aren't part of the fork.
pub data Fork { nodes: List<Node> = [], join: BlockId = 0, exit: BlockId? = none }

pub fn Fork.exit_position(self) -> Int { @nodes.size + 1 }

pub fn Fork.leads_to_join(self, at: Int) -> Bool {
  @nodes[at].if_true == @nodes.size or @nodes[at].if_false == @nodes.size
}

pub fn Fork.leads_to_exit(self, at: Int) -> Bool {
  @nodes[at].if_true == @exit_position() or @nodes[at].if_false == @exit_position()
}

pub fn Fork.block_at(self, position: Int) -> BlockId {
  if 0 <= position < @nodes.size { return @nodes[position].block }
  if position == @exit_position() and @exit is some(exit) { exit } else { @join }
}

pub spec fn Fork.last_position(self) -> Int {
  if @exit is none { @nodes.size } else { @exit_position() }
}

// A node leads where its block does, which is forward. At most one of its ways leads to the exit.
pub spec fn Fork.has_true_links(self, blocks: [Block], at: Int) -> Bool {
  require 0 <= at < @nodes.size

  node = @nodes[at]
  node.block < blocks.size
    and at < node.if_true <= @last_position()
    and at < node.if_false <= @last_position()
    and min(node.if_true, node.if_false) <= @nodes.size
    and (blocks[node.block].exit is :branch(_) or node.if_true == node.if_false)
    and blocks[node.block].exit.target(true) == @block_at(node.if_true)
    and blocks[node.block].exit.target(false) == @block_at(node.if_false)
}

// The fork is a true picture of the blocks from its head's branch to its join and its exit.
pub spec fn Fork.is_in(self, blocks: [Block]) -> Bool {
  1 <= @nodes.size <= 64
    and (every at in 0..@nodes.size { @has_true_links(blocks, at) })
    and @nodes[0].block < blocks.size
    and blocks[@nodes[0].block].exit is :branch(_)
}

// Returns whether a rare way leads to one of the fork's sides.
pub fn Fork.has_rare_side(self, blocks: [Block], limits: Limits) -> Bool {
  @nodes.any(node => {
    :branch(branch) = blocks[node.block].exit else return false
    way = limits.rare_way(branch) else return false
    (if way { node.if_true } else { node.if_false }) < @nodes.size
  })
}

pub type Obstacle = no_join | too_large

// A block that the search has reached, and how many of its entrances it hasn't come through.
// `is_rare` says that all the others were rare ways of inner branches.
type Reached { block: BlockId, unseen_entrances: Int, is_rare: Bool }

// Keeps its lists from one search to the next, so that a search doesn't allocate. Each search
// overwrites them. `fork` isn't `readonly`, since `Search` could then not lend it without a copy.
pub type Finder {
  pub fork: Fork = Fork {},
  pub readonly possible_exits: List<BlockId> = [],
  frontier: List<Reached> = [],
  has_met_a_rare_way: Bool = false,
}

pub fn Finder.new() -> Finder { Finder {} }

// Sets `fork` to the fork that the head's branch opens. It grows the fork by blocks that have no
// entrance from outside it, until only one block is left ahead. A loop's header always has an
// entrance that the search hasn't come through, so no loop gets inside.
//
// A search for the whole fork also lists its `possible_exits`, even if it fails. A search with an
// exit has to be given one of those.
pub fn Finder.find(
  edit self,
  blocks: [Block],
  flow: Flow,
  head: BlockId,
  limits: Limits,
  exit: BlockId? = none,
) fails Obstacle {
  require blocks[head].exit is :branch(_)
  claim if succeeds {
    @fork.is_in(blocks) and @fork.nodes[0].block == head and @fork.exit == exit
  }

  @fork.nodes.clear()
  @fork.exit = exit
  @possible_exits.clear()
  @frontier.clear()
  @has_met_a_rare_way = false
  @add(blocks, flow, head, limits)

  var instruction_count = 0
  while @frontier.size > 1 {
    invariant @knows_every_target(blocks) and @fork.exit == exit

    // Taking the latest finishes one side before the next, which needs fewer predicates at once.
    ready = @frontier.find_last_where(next => next.unseen_entrances == 0 and next.block != head)
    if exit is none and @has_met_a_rare_way { @note_exits(ready) }
    at = ready else fail :no_join
    block = @frontier.remove(at).block
    if blocks[block].exit is :finish { fail :no_join }

    instruction_count += blocks[block].body.size
    if instruction_count > limits.max_instructions or @fork.nodes.size > limits.max_blocks {
      fail :too_large
    }

    @add(blocks, flow, block, limits)
  }

  @fork.join = @frontier[0].block
  @fork.link(blocks)
}

// A search with an exit goes the same way as the whole one, until that takes the exit as its next
// side, or has just one other block ahead. So no other block is worth trying.
fn Finder.note_exits(edit self, next_side: Size?) {
  for at, reached in @frontier {
    if reached.is_rare and (next_side == at or @frontier.size == 2) {
      @possible_exits.push_unique(reached.block)
    }
  }
}

spec fn Fork.comes_after(self, from: Int, block: BlockId) -> Bool {
  any at in 0..@nodes.size { at > from and @nodes[at].block == block }
}

spec fn Finder.has_reached(self, block: BlockId) -> Bool {
  @fork.exit == block or any next in @frontier { next.block == block }
}

// At least one of the block's ways doesn't lead to the exit.
spec fn may_go_on(block: Block, exit: BlockId?) -> Bool {
  block.exit is :finish or block.exit.target(true) != exit or block.exit.target(false) != exit
}

// Each edge that leaves a node leads to a later node, to the frontier or to the exit.
spec fn Finder.knows_every_target(self, blocks: [Block]) -> Bool {
  every at, node in @fork.nodes {
    every is_true: Bool {
      node.block < blocks.size
        and may_go_on(blocks[node.block], @fork.exit)
        and blocks[node.block].exit.target(is_true) is some(target)
        and (@fork.comes_after(at, target) or @has_reached(target))
    }
  }
}

inline fn Finder.add(edit self, blocks: [Block], flow: Flow, block: BlockId, limits: Limits)
    fails Obstacle {
  claim @fork.nodes == old @fork.nodes + [Node { block }] and block < blocks.size
  claim @fork.exit == old @fork.exit
  claim if succeeds { may_go_on(blocks[block], @fork.exit) }
  claim every other: BlockId {
    if (old self).has_reached(other) { @has_reached(other) }
  }

  claim every is_true: Bool {
    if succeeds and blocks[block].exit.target(is_true) is some(target) { @has_reached(target) }
  }

  @fork.nodes.push(Node { block })
  match blocks[block].exit {
    :jump(target) => @reach(flow, target, false)
    :branch(branch) => {
      if limits.rare_way(branch) is some(way) and @fork.nodes.size > 1 {
        @has_met_a_rare_way = true
        @reach(flow, branch.if_false, not way)
        @reach(flow, branch.if_true, way)
      } else {
        @reach(flow, branch.if_false, false)
        @reach(flow, branch.if_true, false)
      }
    }
    :finish => {}
  }
}

inline fn Finder.reach(edit self, flow: Flow, block: BlockId, is_rare: Bool) fails Obstacle {
  claim @has_reached(block) and @fork == old @fork
  claim every other: BlockId {
    if (old self).has_reached(other) { @has_reached(other) }
  }

  entrance_count = flow.entrance_count(block)
  if @fork.exit == block {
    if not is_rare { fail :no_join }
  } else if entrance_count > 1
      and edit @frontier.first_where(next => next.block == block) is some(reached) {
    reached.unseen_entrances -= 1
    reached.is_rare &= is_rare
  } else {
    @frontier.push(Reached { block, unseen_entrances: entrance_count - 1, is_rare })
  }
}

fn Fork.link(edit self, blocks: [Block]) {
  proved require every at, node in @nodes {
    every is_true: Bool {
      node.block < blocks.size
        and may_go_on(blocks[node.block], @exit)
        and blocks[node.block].exit.target(is_true) is some(target)
        and (@comes_after(at, target) or target == @join or @exit == target)
    }
  }

  claim @nodes.size == old @nodes.size and @join == old @join and @exit == old @exit
  claim every at in 0..@nodes.size {
    @nodes[at].block == (old @nodes)[at].block and @has_true_links(blocks, at)
  }

  for at in 0..@nodes.size {
    (if_true, if_false) = match blocks[@nodes[at].block].exit {
      :jump(target) => (target, target)
      :branch(branch) => (branch.if_true, branch.if_false)
      :finish => panic("a fork has no return in it")
    }

    (@nodes[at].if_true, @nodes[at].if_false) =
      (@position_after(at, if_true), @position_after(at, if_false))
  }
}

// An edge that leads neither to the exit nor to a later node leads to the join. The exit or the
// join may be the head itself.
fn Fork.position_after(self, from: Size, target: BlockId) -> Position {
  claim if from < @nodes.size { from < result <= @last_position() }
  claim (result == @exit_position()) == (@exit == target)
  claim if @comes_after(from, target) or target == @join or @exit == target {
    @block_at(result) == target
  }

  if @exit == target { return Position(@exit_position()) }
  if @join == target { return Position(@nodes.size) }
  for at in from + 1..@nodes.size {
    if @nodes[at].block == target { return Position(at) }
  }

  Position(@nodes.size)
}
