// Works out the best thing to do with a branch, as if no fork around it were flattened.

part of planner

// A way to flatten a fork, and what it saves beyond the inner changes that it replaces or undoes.
data Choice { fork: Fork, replacement: Box<Replacement>, saving: Cycles }

spec fn Choice.is_right_for(self, head: Int, blocks: [Block], processor: Processor) -> Bool {
  @replacement.is_right_for(head, blocks, processor)
    and @fork.is_in(blocks)
    and has_no_call(@fork, blocks)
}

// What the forks around a branch need to know of its choice. The gain is rounded up, and is only
// worked out if a side is rare, since no exit can undo the change otherwise.
data Summary { join: BlockId, exit: BlockId?, flat: Cycles, gain: Cycles? }

fn Choice.summary(self, facts: Facts) -> Summary {
  proved require @fork.is_in(facts.blocks)

  flat = @replacement.change.costs.flat
  gain = if @fork.has_rare_side(facts.blocks, facts.limits) {
    cost.estimate(@fork, [], facts.blocks, facts.processor, :up).map(cycles => cycles - flat)
  } else {
    none
  }

  Summary { join: @fork.join, exit: @fork.exit, flat, gain }
}

// A block keeps its summary when it's absorbed, since that may be undone.
type Chooser { summaries: List<Summary?>, search: Search, flattener: Flattener }

fn Chooser.new(block_count: Size) -> Chooser {
  Chooser {
    summaries: List.filled(block_count, none),
    search: Search.new(block_count),
    flattener: Flattener.new(),
  }
}

// Returns the best way to flatten the head's fork, or else fails with why it can't be done whole.
fn Chooser.choose(edit self, facts: Facts, head: BlockId) -> Choice fails Reason {
  claim if succeeds { result.is_right_for(head, facts.blocks, facts.processor) }

  // A branch that has no profile or never runs needs no search.
  _ = runs_of(facts.blocks[head])

  Survey { whole, possible_exits } = @search.survey(head, facts)
  var best: Choice? = none, obstacle: Reason? = none
  match take whole {
    :refused(reason) => obstacle = reason
    :found(fork) => {
      best = choice_for(facts, fork, @cost_if_kept(fork, facts), 0, edit @flattener) catch reason {
        obstacle = reason
        none
      }
    }
  }

  for prospect in @prospects(facts, head, possible_exits, best?.saving else 0) {
    invariant if best is some(found) { found.is_right_for(head, facts.blocks, facts.processor) }

    // On a tie, whole wins, and then the exit that comes first.
    wins_a_tie = best?.fork.exit is some(rival) and prospect.fork.exit is some(own) and own < rival
    to_exceed = (best?.saving else 0) - Cycles.units(Int(wins_a_tie))
    if prospect.most_saving <= to_exceed { continue }
    best = choice_for(facts, prospect.fork, prospect.if_kept, to_exceed, edit @flattener) catch _ {
      continue
    }
  }

  choice = best else fail (obstacle else panic("the whole fork is flattened, or there's a reason"))
  @summaries[head] = choice.summary(facts)
  choice
}

// A fork with an exit, and a limit on what it could save.
data Prospect { fork: Fork, if_kept: Cycles, most_saving: Cycles }

// Returns the exits that might save more than `to_exceed`, the most promising first. A fork can
// have dozens, and in this order, few of them have to be flattened.
fn Chooser.prospects(
  edit self,
  facts: Facts,
  head: BlockId,
  exits: [BlockId],
  to_exceed: Cycles,
) -> List<Prospect> {
  claim every prospect in result { is_found(prospect.fork, head, facts.blocks) }

  var found = List<Prospect>()
  for exit in exits {
    fork = @search.with_exit(head, exit, facts) else continue
    if_kept = @cost_if_kept(fork, facts) catch _ { continue }
    var most_saving =
      if_kept - bounds.least_code_cost(fork, facts.blocks, facts.flow, facts.processor)
    if most_saving > to_exceed {
      most_saving -= bounds.least_penalty(fork, facts.blocks, facts.processor)
    }

    if most_saving > to_exceed { found.push(Prospect { fork, if_kept, most_saving }) }
  }

  found.sort_by(prospect => -prospect.most_saving.units)
  found
}

// Returns a fork's cost as written, less the gains of the inner changes that it would replace or
// undo.
fn Chooser.cost_if_kept(self, fork: Fork, facts: Facts) -> Cycles fails Reason {
  proved require fork.is_in(facts.blocks)

  inner = inner_forks(fork, @summaries)
  cost.estimate(fork, inner, facts.blocks, facts.processor) else fail :no_profile
}

// Flattens a fork, if that saves more than `to_exceed`.
fn choice_for(
  facts: Facts,
  fork: Fork,
  if_kept: Cycles,
  to_exceed: Cycles,
  edit flattener: Flattener,
) -> Choice fails Reason {
  proved require fork.is_in(facts.blocks) and has_no_call(fork, facts.blocks)
  claim if succeeds {
    result.is_right_for(fork.nodes[0].block, facts.blocks, facts.processor)
  }

  replacement = best_replacement(facts, fork, if_kept - to_exceed, edit flattener)
  saving = if_kept - replacement.change.costs.flat
  Choice { fork, replacement: Box.of(replacement), saving }
}

// Returns each node's part in the changes that would be made inside the fork, if it were kept.
fn inner_forks(fork: Fork, summaries: [Summary?]) -> List<Inner?> {
  if fork.nodes[1..].all(node => summaries[node.block] is none) { return [] }

  // The head of the change that each node is in, and then the same for the join and the exit.
  var heads: [Position?; position_count] = [none; position_count]
  for at in 1..fork.nodes.size {
    node = fork.nodes[at]
    head = heads[at] else Position(at)
    change = summaries[fork.nodes[head].block] else continue
    heads[at] = head
    for next in [node.if_true, node.if_false] {
      block = fork.block_at(next)
      if block != change.join and change.exit != block { heads[next] = head }
    }
  }

  undone = heads[fork.exit_position()]
  List.filled_by(fork.nodes.size, at => {
    head = try heads[at]
    change = summaries[fork.nodes[head].block] else panic("a change was chosen")
    if undone == head {
      if at == head {
        Inner.undone(change.gain else panic("only a rare way leads to an exit"))
      } else {
        none
      }
    } else if at == head {
      Inner.head(change.flat)
    } else {
      Inner.side
    }
  })
}
