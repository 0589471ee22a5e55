// Decides which forks to flatten. It reads only the original code, so an outer fork's guards are
// worked out as a whole, and not layered over those of the forks inside it.

part choosing

import ../code { Block, BlockId, Branch, Condition, Instruction, Terminator }
import ../processor { Cycles, Processor }
import ../report { Change, Costs, Reason }
import ./bounds
import ./cost { Inner }
import ./facts { Facts }
import ./flatten { Flattener }
import ./flow
import ./fork { Fork, Limits, Position, position_count }
import ./liveness { Usage }
import ./order
import ./rates
import ./rules { Flattening }
import ./search { Search, Survey, has_no_call, is_found }

pub type Fate =
  | unchanged  // The block doesn't end in a branch.
  | kept(Reason)
  | flattened(Box<Replacement>)
  | absorbed  // The block is inside a flattened fork.

pub data Replacement {
  code: List<Instruction>,
  terminator: Terminator,  // It takes the place of the head's branch.
  change: Change,
  origin: ProofOnly<Flattening>,
}

pub spec fn Replacement.is_right_for(
  self,
  head: Int,
  blocks: [Block],
  processor: Processor,
) -> Bool {
  @origin.keeps_the_rules(@change, blocks, processor)
    and @origin.fork.nodes.first()?.block == head
    and @origin.terminator == @terminator
    and @origin.code == @code
}

pub spec fn are_right(fates: [Fate], blocks: [Block], processor: Processor) -> Bool {
  fates.size == blocks.size and every at in 0..fates.size {
    match fates[at] {
      :flattened(replacement) => replacement.is_right_for(at, blocks, processor)
      :absorbed => not rules.has_call(blocks[at].body)
      :unchanged | :kept(_) => true
    }
  }
}

// Returns what becomes of each block.
pub fn plan(
  blocks: [Block],
  take usages: List<Usage>,
  processor: Processor,
  limits: Limits,
) -> List<Fate> {
  proved require usages.size == blocks.size and code.lead_to_each_other(blocks)
  proved require every at in 0..blocks.size {
    usages[at].covers(blocks[at]) and usages[at].describes(blocks[at])
  }

  claim are_right(result, blocks, processor)

  facts = Facts.new(blocks, usages, processor, limits)

  // Dead code isn't visited, and keeps this fate.
  var fates: List<Fate> = blocks.map(block => if block.exit is :branch(_) {
    Fate.kept(:never_runs)
  } else {
    Fate.unchanged
  })

  // An inner fork comes first in this order, so an outer one is compared with the best that can be
  // done without it.
  postorder = flow.postorder(blocks)
  var chooser = Chooser.new(blocks.size)
  for at in postorder {
    // A replacement is about the original blocks, so it stays right whatever else is flattened.
    invariant are_right(fates, blocks, processor)

    settle(at, facts, edit fates, edit chooser)
  }

  // If the new code enters an absorbed block, an exit has undone the change that absorbed it, so it
  // goes back to its own choice. Waiting until now means that no block is settled more than twice.
  var is_entered = List.filled_by(blocks.size, at => at == 0)
  for at in reverse postorder {
    if not is_entered[at] { continue }
    if fates[at] is :absorbed { settle(at, facts, edit fates, edit chooser) }
    terminator = if fates[at] is :flattened(replacement) {
      replacement.terminator
    } else {
      blocks[at].exit
    }

    terminator.each_target(target => { is_entered[target] = true })
  }

  fates
}

// Sets the fates of a block and any that it absorbs, as if no fork around it were flattened.
fn settle(at: BlockId, facts: Facts, edit fates: List<Fate>, edit chooser: Chooser) {
  proved require are_right(fates, facts.blocks, facts.processor)
  claim are_right(fates, facts.blocks, facts.processor)

  if facts.blocks[at].exit is not :branch(_) {
    fates[at] = :unchanged
    return
  }

  choice = chooser.choose(facts, at) catch reason {
    fates[at] = :kept(reason)
    return
  }

  fates[at] = :flattened(choice.replacement)
  for node in choice.fork.nodes[1..] { fates[node.block] = :absorbed }
}

// Flattens a fork in the order in which it was found, unless another borrows fewer registers.
fn best_replacement(
  facts: Facts,
  fork: Fork,
  to_beat: Cycles,
  edit flattener: Flattener,
) -> Replacement fails Reason {
  spec head = fork.nodes.first()?.block else 0

  proved require fork.is_in(facts.blocks) and has_no_call(fork, facts.blocks)
  claim if succeeds { result.is_right_for(head, facts.blocks, facts.processor) }

  var best: Replacement? = replacement_for(
    facts,
    fork,
    to_beat,
    edit flattener,
  ) catch :too_few_predicates {
    none
  }

  // If one order has to borrow, they all do.
  is_fewest = best is some(first) and first.change.predicates_borrowed <= 1
  others: List<Fork> = if is_fewest { [] } else { order.alternatives(fork, facts.blocks) }
  for other in others {
    invariant if best is some(found) { found.is_right_for(head, facts.blocks, facts.processor) }

    next = replacement_for(facts, other, to_beat, edit flattener) catch :too_few_predicates {
      continue
    }

    count = next.change.predicates_borrowed
    if best is some(so_far) and so_far.change.predicates_borrowed <= count { continue }
    best = next
  }

  best else fail :too_few_predicates
}

// Flattens a fork, if it then costs less than `to_beat`, and less than it does as written.
fn replacement_for(
  facts: Facts,
  fork: Fork,
  to_beat: Cycles,
  edit flattener: Flattener,
) -> Replacement fails Reason {
  proved require fork.is_in(facts.blocks) and has_no_call(fork, facts.blocks)
  claim if succeeds {
    result.is_right_for(fork.nodes[0].block, facts.blocks, facts.processor)
  }

  blocks = facts.blocks
  head = blocks[fork.nodes[0].block]
  runs = runs_of(head)
  free = facts.free_in(fork)
  flattener.flatten(fork, blocks, free) catch _ { fail :too_few_predicates }
  terminator = new_terminator(fork, blocks, flattener.exit_condition, runs)
  flat = weigh(to_beat, cost.flat_cost(flattener.code, terminator, facts.processor)).flat
  as_written = cost.estimate(fork, [], blocks, facts.processor) else fail :no_profile
  change = Change.new(
    head.label,
    fork.nodes.count(node => blocks[node.block].exit is :branch(_)),
    flattener.borrowed.size(),
    runs,
    weigh(as_written, flat),
    fork.exit.map(target => blocks[target].label),
  )

  // These are the main rules that a flattened fork has to keep.
  spec origin = Flattening { fork, code: flattener.code, terminator, free }
  prove origin.has_the_same_effects(blocks) by { rules.leaving_alike(origin, blocks) }
  prove origin.ends_as_reported(change, blocks)
  prove origin.pays(change, blocks, facts.processor)
  prove origin.borrows_safely(blocks, facts.processor)
  Replacement { code: flattener.code, terminator, change, origin: proof_only(origin) }
}

fn runs_of(head: Block) -> Size fails Reason {
  :branch(branch) = head.exit else panic("a fork opens with a branch")
  profile = branch.profile else fail :no_profile
  if profile.runs == 0 { fail :never_runs }
  profile.runs
}

// Returns what takes the place of the head's branch.
fn new_terminator(
  fork: Fork,
  blocks: [Block],
  exit_condition: Condition?,
  runs: Size,
) -> Terminator {
  proved require fork.is_in(blocks)

  exit = fork.exit else return :jump(fork.join)
  :branch(Branch {
    condition: exit_condition else panic("an exit has a condition"),
    if_true: exit,
    if_false: fork.join,
    profile: rates.exit_profile(fork, blocks, runs),
  })
}

// Returns both costs, if flattening pays.
fn weigh(branching: Cycles, flat: Cycles) -> Costs fails Reason {
  claim succeeds == (flat < branching)
  claim if succeeds { result.flat == flat and result.branching == branching }

  costs = Costs { branching, flat }
  if flat >= branching { fail :not_cheaper(costs) }
  costs
}
