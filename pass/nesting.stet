// Remembers what was chosen for each fork, and works out what that saves in a fork around it.

import ../code { BlockId }
import ../processor { Cycles }
import ./cost { Inner }
import ./facts { Facts }
import ./fork { Fork, Position, position_count }

// What the forks around a branch need to know of its choice. The gain is rounded up, and is only
// worked out if a side is rare, since no exit can undo the change otherwise.
data Summary { join: BlockId, exit: BlockId?, flat: Cycles, gain: Cycles? }

// A block keeps its summary when it's absorbed, since that may be undone.
pub type InnerChanges { summaries: List<Summary?> }

pub fn InnerChanges.new(block_count: Size) -> InnerChanges {
  InnerChanges { summaries: List.filled(block_count, none) }
}

// Records that a fork would be flattened, at this cost.
pub fn InnerChanges.add(edit self, fork: Fork, flat: Cycles, facts: Facts) {
  proved require fork.is_in(facts.blocks)

  gain = if fork.has_rare_side(facts.blocks, facts.limits) {
    cost.estimate(fork, [], facts.blocks, facts.processor, :up).map(cycles => cycles - flat)
  } else {
    none
  }

  @summaries[fork.nodes[0].block] = Summary { join: fork.join, exit: fork.exit, flat, gain }
}

// Returns a fork's cost as written, less the gains of the inner changes that it would replace or
// undo. Returns none if a branch has no profile.
pub inline fn InnerChanges.cost_if_kept(self, fork: Fork, facts: Facts) -> Cycles? {
  proved require fork.is_in(facts.blocks)

  cost.estimate(fork, inner_forks(fork, @summaries), facts.blocks, facts.processor)
}

// Returns each node's part in the changes that would be made inside the fork, if it were kept.
fn inner_forks(fork: Fork, summaries: [Summary?]) -> List<Inner?> {
  if fork.nodes[1..].all(node => summaries[node.block] is none) { return [] }

  // The head of the change that each node is in, and then the same for the join and the exit.
  var heads: [Position?; position_count] = [none; position_count]
  for at in 1..fork.nodes.size {
    node = fork.nodes[at]
    head = heads[at] else Position(at)
    change = summaries[fork.nodes[head].block] else continue
    heads[at] = head
    for next in [node.if_true, node.if_false] {
      block = fork.block_at(next)
      if block != change.join and change.exit != block { heads[next] = head }
    }
  }

  undone = heads[fork.exit_position()]
  List.filled_by(fork.nodes.size, at => {
    head = try heads[at]
    change = summaries[fork.nodes[head].block] else panic("a change was chosen")
    if undone == head {
      if at == head {
        Inner.undone(change.gain else panic("only a rare way leads to an exit"))
      } else {
        none
      }
    } else if at == head {
      Inner.head(change.flat)
    } else {
      Inner.side
    }
  })
}
