// Decides what to do with a branch, as if no fork around it were flattened.
//
// Its candidates are its whole fork, and its fork with each possible exit. Each is judged by its
// saving, which is what it costs if it's kept less what it costs flat. That has to exceed the
// saving of the best one so far, or 0 if there's none.

import ../code { Block, BlockId }
import ../processor { Cycles, Processor }
import ../report { Change, Costs, Reason }
import ./bounds { least_code_cost, least_penalty }
import ./cost
import ./facts { Facts }
import ./flatten { Flattener }
import ./fork { Fork }
import ./nesting { InnerChanges }
import ./order
import ./replacing { Replacement, new_terminator }
import ./rules { Flattening }
import ./search { Search, has_no_call, is_found }

// A way to flatten a fork, and what it saves beyond the inner changes that it replaces or undoes.
pub data Choice { fork: Fork, replacement: Box<Replacement>, saving: Cycles }

pub spec fn Choice.is_right_for(self, head: Int, blocks: [Block], processor: Processor) -> Bool {
  @replacement.is_right_for(head, blocks, processor)
    and @fork.is_in(blocks)
    and has_no_call(@fork, blocks)
}

pub type Chooser { search: Search, inner: InnerChanges, flattener: Flattener }

pub fn Chooser.new(block_count: Size) -> Chooser {
  Chooser {
    search: Search.new(block_count),
    inner: InnerChanges.new(block_count),
    flattener: Flattener.new(),
  }
}

// Returns the best way to flatten the head's fork, or else fails with why it can't be done whole.
// It has to be asked about a fork's inner branches first.
pub fn Chooser.choose(edit self, head: BlockId, facts: Facts) -> Choice fails Reason {
  claim if succeeds { result.is_right_for(head, facts.blocks, facts.processor) }

  // A branch that has no profile or never runs needs no search.
  _ = facts.runs_of(head)

  var best: Choice? = none, obstacle: Reason? = none, exits = List<BlockId>()
  {
    fork = @search.whole(head, facts, edit exits)
    if_kept = @inner.cost_if_kept(fork, facts) else fail Reason.no_profile
    best = choice_for(fork, if_kept, 0, facts, edit @flattener)
  } catch reason {
    if exits.is_empty() { fail reason }
    obstacle = reason
  }

  for prospect in @prospects(head, exits, best?.saving else 0, facts) {
    invariant if best is some(found) { found.is_right_for(head, facts.blocks, facts.processor) }

    // On a tie, whole wins, and then the exit that comes first.
    wins_a_tie = best?.fork.exit is some(rival) and prospect.exit < rival
    to_exceed = (best?.saving else 0) - Cycles.units(Int(wins_a_tie))
    if prospect.most_saving <= to_exceed { continue }
    best = choice_for(prospect.fork, prospect.if_kept, to_exceed, facts, edit @flattener) catch _ {
      continue
    }
  }

  choice = best else fail (obstacle else panic("the whole fork is flattened, or there's a reason"))
  @inner.add(choice.fork, choice.replacement.change.costs.flat, facts)
  choice
}

// A fork with an exit, and a limit on what it could save.
data Prospect { exit: BlockId, fork: Fork, if_kept: Cycles, most_saving: Cycles }

// Returns the exits that might save more than `to_exceed`, the most promising first. A fork can
// have dozens, and in this order, few of them have to be flattened.
fn Chooser.prospects(
  edit self,
  head: BlockId,
  exits: [BlockId],
  to_exceed: Cycles,
  facts: Facts,
) -> List<Prospect> {
  claim every prospect in result { is_found(prospect.fork, head, facts.blocks) }

  var found = List<Prospect>()
  for exit in exits {
    fork = @search.with_exit(head, exit, facts) catch _ { continue }
    if_kept = @inner.cost_if_kept(fork, facts) else continue
    var most_saving = if_kept - least_code_cost(fork, facts.blocks, facts.flow, facts.processor)
    if most_saving > to_exceed {
      most_saving -= least_penalty(fork, facts.blocks, facts.processor)
    }

    if most_saving > to_exceed { found.push(Prospect { exit, fork, if_kept, most_saving }) }
  }

  found.sort_by(prospect => (-prospect.most_saving.units, prospect.exit))
  found
}

// Flattens a fork, if that saves more than `to_exceed`. Its sides keep the order in which they were
// found, unless another borrows fewer registers.
inline fn choice_for(
  fork: Fork,
  if_kept: Cycles,
  to_exceed: Cycles,
  facts: Facts,
  edit flattener: Flattener,
) -> Choice fails Reason {
  spec head = fork.nodes.first()?.block else 0

  proved require fork.is_in(facts.blocks) and has_no_call(fork, facts.blocks)
  claim if succeeds { result.is_right_for(head, facts.blocks, facts.processor) }

  var best: Replacement? = replacement_for(
    fork,
    if_kept,
    to_exceed,
    facts,
    edit flattener,
  ) catch :too_few_predicates {
    none
  }

  // If one order has to borrow, they all do.
  is_fewest = best is some(first) and first.change.predicates_borrowed <= 1
  others: List<Fork> = if is_fewest { [] } else { order.alternatives(fork, facts.blocks) }
  for other in others {
    next = replacement_for(
      other,
      if_kept,
      to_exceed,
      facts,
      edit flattener,
    ) catch :too_few_predicates {
      continue
    }

    count = next.change.predicates_borrowed
    if best is some(so_far) and so_far.change.predicates_borrowed <= count { continue }
    best = next
  }

  replacement = best else fail :too_few_predicates
  saving = if_kept - replacement.change.costs.flat
  Choice { fork, replacement: Box.of(replacement), saving }
}

// Flattens a fork with its sides in just this order, if that saves more than `to_exceed`.
fn replacement_for(
  fork: Fork,
  if_kept: Cycles,
  to_exceed: Cycles,
  facts: Facts,
  edit flattener: Flattener,
) -> Replacement fails Reason {
  proved require fork.is_in(facts.blocks) and has_no_call(fork, facts.blocks)
  claim if succeeds {
    result.is_right_for(fork.nodes[0].block, facts.blocks, facts.processor)
  }

  claim if succeeds { if_kept - result.change.costs.flat > to_exceed }

  blocks = facts.blocks
  head = fork.nodes[0].block
  runs = facts.runs_of(head)
  free = facts.free_in(fork)
  flattener.flatten(fork, blocks, free) catch _ { fail :too_few_predicates }
  terminator = new_terminator(fork, blocks, flattener.exit_condition, runs)
  flat = cost.flat_cost(flattener.code, terminator, facts.processor)
  if if_kept - flat <= to_exceed { fail :not_cheaper(Costs { branching: if_kept, flat }) }

  as_written = cost.estimate(fork, [], blocks, facts.processor) else fail :no_profile
  change = Change.new(
    blocks[head].label,
    fork.nodes.count(node => blocks[node.block].exit is :branch(_)),
    flattener.borrowed.size(),
    runs,
    weigh(as_written, flat),
    fork.exit.map(target => blocks[target].label),
  )

  // These are the main rules that a flattened fork has to keep.
  spec origin = Flattening { fork, code: flattener.code, terminator, free }
  prove origin.has_the_same_effects(blocks) by { rules.leaving_alike(origin, blocks) }
  prove origin.ends_as_reported(change, blocks)
  prove origin.pays(change, blocks, facts.processor)
  prove origin.borrows_safely(blocks, facts.processor)
  Replacement { code: flattener.code, terminator, change, origin: proof_only(origin) }
}

// Returns the costs to report, if the flat code beats the fork as written. Inner changes only lower
// a fork's cost, but rounding can leave `if_kept` a little higher, so beating that isn't enough.
fn weigh(as_written: Cycles, flat: Cycles) -> Costs fails Reason {
  claim succeeds == (flat < as_written)
  claim if succeeds { result.flat == flat and result.branching == as_written }

  costs = Costs { branching: as_written, flat }
  if flat >= as_written { fail :not_cheaper(costs) }
  costs
}
