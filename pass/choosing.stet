// Works out the best thing to do with each branch, supposing that no fork around it is flattened.

part of planner

type Verdict = no_branch | keep(Reason) | flatten(Choice)

// A way to flatten a fork. Its gain over the code as written is rounded up, since that's what the
// forks around it have to beat.
data Choice { join: BlockId, exit: BlockId?, flat: Cycles, gain: Cycles }

type Judge { verdicts: List<Verdict>, finder: Finder, flattener: Flattener, calls: Calls }

// Returns the verdict on each block. An inner fork comes first in `postorder`, so an outer one is
// compared with the best that can be done without it.
fn judge(facts: Facts, postorder: [BlockId]) -> List<Verdict> {
  blocks = facts.blocks

  // Dead code isn't visited, and keeps this verdict.
  verdicts = blocks.map(block => if block.exit is :branch(_) {
    Verdict.keep(:never_runs)
  } else {
    Verdict.no_branch
  })

  var state = Judge {
    verdicts,
    finder: Finder.new(),
    flattener: Flattener.new(),
    calls: Calls.new(blocks.size),
  }

  for head in postorder {
    if blocks[head].exit is not :branch(_) { continue }
    verdict = (Verdict.flatten(state.choose(facts, head))) catch reason { Verdict.keep(reason) }
    state.verdicts[head] = verdict
  }

  take state.verdicts
}

// Returns the best way to flatten the head's fork, or else fails with why it can't be done whole.
fn Judge.choose(edit self, facts: Facts, head: BlockId) -> Choice fails Reason {
  runs = runs_of(facts.blocks[head])
  var best: Offer? = none, obstacle: Reason? = none
  {
    best = @consider(facts, head, runs, none, 0)
  } catch reason {
    if reason is :has_call or @finder.possible_exits.is_empty() { fail reason }
    obstacle = reason
  }

  // The earlier choice wins a tie.
  for exit in @finder.possible_exits.sorted() {
    best = @consider(facts, head, runs, exit, best?.saving else 0) catch _ { continue }
  }

  best?.choice else fail (obstacle else panic("the whole fork is flattened, or there's a reason"))
}

// A choice, and what it saves beyond the inner changes that it would replace or undo.
data Offer { choice: Choice, saving: Cycles }

// Tries the head's fork with this exit, or whole. It has to save more than `to_beat`.
fn Judge.consider(
  edit self,
  facts: Facts,
  head: BlockId,
  runs: Size,
  exit: BlockId?,
  to_beat: Cycles,
) -> Offer fails Reason {
  (blocks, processor) = (facts.blocks, facts.processor)
  facts.find(head, exit, edit @finder)
  fork = @finder.fork

  // An inner branch whose own fork has a call stays, even if that call is beyond the exit.
  if exit is not none {
    for node in fork.nodes[1..] {
      if @verdicts[node.block] is not :keep(:has_call | :never_runs) { continue }
      if @calls.keep(node.block, blocks, facts.flow, facts.limits) { fail :has_call }
    }
  }

  if_kept =
    cost.estimate(fork, inner_forks(fork, @verdicts), blocks, processor) else fail :no_profile

  // A large fork can have many exits, and this is a quick way to see that most of them lose.
  limit = if_kept - to_beat
  if exit is not none { _ = weigh(limit, facts.least_cost_with_exit(fork)) }

  facts.flatten_in_any_order(fork, edit @flattener)
  ending = new_ending(fork, blocks, @flattener.exit_condition, runs)
  flat = weigh(limit, cost.flat_cost(@flattener.code, ending, processor)).flat
  as_written =
    cost.estimate(fork, [], blocks, processor, :up) else panic("every branch has a profile")
  Offer {
    choice: Choice { join: fork.join, exit, flat, gain: as_written - flat },
    saving: if_kept - flat,
  }
}

// Every order costs the same, so the first that fits in the free registers will do for a verdict.
fn Facts.flatten_in_any_order(self, fork: Fork, edit flattener: Flattener) fails Reason {
  proved require fork.is_in(@blocks)

  flattener.flatten(fork, @blocks, @free_in(fork)) catch _ {
    for other in order.alternatives(fork, @blocks) {
      flattener.flatten(other, @blocks, @free_in(other)) catch _ { continue }
      return
    }

    fail :too_few_predicates
  }
}

// Returns a cost that the flat code can't be below, without making that code.
fn Facts.least_cost_with_exit(self, fork: Fork) -> Cycles {
  proved require fork.is_in(@blocks)

  shared = sharing.shared_ending(fork, @blocks)
  var total: Cycles = @processor.branch + cost.straight_cost(shared, @processor)
  var logic_count = 0, written = predicate_set.empty(), is_after_a_branch = [false; 66]
  for at in 1..fork.nodes.size {
    node = fork.nodes[at]
    body = sharing.own_body(fork, @blocks, at, shared)
    for instruction in body {
      total += @processor.cost_of(instruction.operation)
      written = written.union(predicate_set.written_by(instruction))
    }

    // It takes logic to note each way to the exit, and to guard code that one inner way leads to.
    logic_count += Int(fork.leads_to_exit(at))
    logic_count += Int(
      is_after_a_branch[at] and not body.is_empty() and @flow.entrance_count(node.block) == 1
    )
    if node.if_true != node.if_false {
      (is_after_a_branch[node.if_true], is_after_a_branch[node.if_false]) = (true, true)
    }
  }

  // The head's condition is copied if a side overwrites it.
  :branch(opening) = @blocks[fork.nodes[0].block].exit else panic("a fork opens with a branch")
  logic_count += Int(written.has(opening.condition.predicate))
  total + @processor.simple * logic_count
}

// Returns each node's part in the changes that would be made inside the fork, if it were kept.
fn inner_forks(fork: Fork, verdicts: [Verdict]) -> List<Inner?> {
  if fork.nodes.all(node => verdicts[node.block] is not :flatten(_)) { return [] }

  // The head of the change that each node is in, and then the same for the join and the exit.
  var heads: [Position?; 66] = [none; 66]
  for at, node in fork.nodes {
    head = heads[at] else Position(at)
    :flatten(choice) = verdicts[fork.nodes[head].block] else continue
    heads[at] = head
    for next in [node.if_true, node.if_false] {
      block = fork.block_at(next)
      if block != choice.join and choice.exit != block { heads[next] = head }
    }
  }

  undone = heads[fork.exit_position()]
  List.filled_by(fork.nodes.size, at => {
    head = try heads[at]
    :flatten(choice) = verdicts[fork.nodes[head].block] else panic("a change was chosen")
    if undone == head {
      if at == head { Inner.undone(choice.gain) } else { none }
    } else if at == head {
      Inner.head(choice.flat)
    } else {
      Inner.side
    }
  })
}
