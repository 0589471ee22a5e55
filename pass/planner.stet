// Decides which forks to flatten. It reads only the original code, so an outer fork's guards are
// worked out as a whole, and not layered over those of the forks inside it.

part choosing

import ../code { Block, BlockId, Branch, Condition, Instruction, Predicate, Terminator }
import ../meaning { are_dead }
import ../processor { Cycles, Processor }
import ../report { Change, Costs, Reason }
import ./bounds
import ./calls { Calls }
import ./cost { Inner }
import ./flatten { Flattener }
import ./flow { Flow }
import ./fork { Finder, Fork, Limits, Position, position_count }
import ./liveness { Usage }
import ./order
import ./predicate_set { PredicateSet }
import ./rates
import ./rules { Flattening }

pub type Fate =
  | unchanged  // The block doesn't end in a branch.
  | kept(Reason)
  | flattened(Box<Replacement>)
  | absorbed  // The block is inside a flattened fork.

pub data Replacement {
  code: List<Instruction>,
  terminator: Terminator,  // It takes the place of the head's branch.
  change: Change,
  origin: ProofOnly<Flattening>,
}

pub spec fn Replacement.is_right_for(
  self,
  head: Int,
  blocks: [Block],
  processor: Processor,
) -> Bool {
  @origin.keeps_the_rules(@change, blocks, processor)
    and @origin.fork.nodes.first()?.block == head
    and @origin.terminator == @terminator
    and @origin.code == @code
}

pub spec fn are_right(fates: [Fate], blocks: [Block], processor: Processor) -> Bool {
  fates.size == blocks.size and every at in 0..fates.size {
    match fates[at] {
      :flattened(replacement) => replacement.is_right_for(at, blocks, processor)
      :absorbed => not rules.has_call(blocks[at].body)
      :unchanged | :kept(_) => true
    }
  }
}

// What is known about the whole function before any fork is looked at.
type Facts {
  blocks: [Block],
  flow: Flow,
  usages: List<Usage>,
  live: List<PredicateSet>,
  processor: read Processor,
  borrowable: PredicateSet,
  limits: Limits,
}
  claim @usages.size == @blocks.size
  claim every at in 0..@blocks.size { @usages[at].covers(@blocks[at]) }
  claim liveness.is_analysis_of(@blocks, @usages, @flow, @live)
  claim every predicate: Predicate {
    @borrowable.has(predicate) == rules.may_borrow(predicate, @processor)
  }

// Returns what becomes of each block.
pub fn plan(
  blocks: [Block],
  take usages: List<Usage>,
  processor: Processor,
  limits: Limits,
) -> List<Fate> {
  proved require usages.size == blocks.size and code.lead_to_each_other(blocks)
  proved require every at in 0..blocks.size {
    usages[at].covers(blocks[at]) and usages[at].describes(blocks[at])
  }

  claim are_right(result, blocks, processor)

  edges = Flow.new(blocks)
  live = liveness.live_on_entry(usages, edges)
  facts = Facts {
    blocks,
    flow: edges,
    usages,
    live,
    processor,
    borrowable: borrowable(processor),
    limits,
  }

  // Dead code isn't visited, and keeps this fate.
  var fates: List<Fate> = blocks.map(block => if block.exit is :branch(_) {
    Fate.kept(:never_runs)
  } else {
    Fate.unchanged
  })

  // An inner fork comes first in this order, so an outer one is compared with the best that can be
  // done without it.
  postorder = flow.postorder(blocks)
  var chooser = Chooser.new(blocks.size)
  for at in postorder {
    // A replacement is about the original blocks, so it stays right whatever else is flattened.
    invariant are_right(fates, blocks, processor)

    settle(at, facts, edit fates, edit chooser)
  }

  // If the new code enters an absorbed block, an exit has undone the change that absorbed it, so it
  // goes back to its own choice. Waiting until now means that no block is settled more than twice.
  var is_entered = List.filled_by(blocks.size, at => at == 0)
  for at in reverse postorder {
    if not is_entered[at] { continue }
    if fates[at] is :absorbed { settle(at, facts, edit fates, edit chooser) }
    terminator = if fates[at] is :flattened(replacement) {
      replacement.terminator
    } else {
      blocks[at].exit
    }

    terminator.each_target(target => { is_entered[target] = true })
  }

  fates
}

// Sets the fates of a block and any that it absorbs, as if no fork around it were flattened.
fn settle(at: BlockId, facts: Facts, edit fates: List<Fate>, edit chooser: Chooser) {
  proved require are_right(fates, facts.blocks, facts.processor)
  claim are_right(fates, facts.blocks, facts.processor)

  if facts.blocks[at].exit is not :branch(_) {
    fates[at] = :unchanged
    return
  }

  choice = chooser.choose(facts, at, fates) catch reason {
    fates[at] = :kept(reason)
    return
  }

  fates[at] = :flattened(choice.replacement)
  for node in choice.fork.nodes[1..] { fates[node.block] = :absorbed }
}

// Finds the head's fork, with this exit or whole. It may not have a call.
fn Facts.find(self, head: BlockId, exit: BlockId?, edit finder: Finder) fails Reason {
  claim if succeeds { is_found(finder.fork, head, @blocks) }

  finder.find(@blocks, @flow, head, @limits, exit) catch obstacle {
    fail match obstacle {
      :no_join => Reason.no_join
      :too_large => Reason.too_large
    }
  }

  if finder.fork.has_instruction(@blocks, each => each.operation is :call(_)) { fail :has_call }
}

spec fn is_found(fork: Fork, head: BlockId, blocks: [Block]) -> Bool {
  fork.is_in(blocks) and fork.nodes[0].block == head and has_no_call(fork, blocks)
}

spec fn has_no_call(fork: Fork, blocks: [Block]) -> Bool {
  every at in 1..fork.nodes.size {
    blocks.get(fork.nodes[at].block) is some(side) and not rules.has_call(side.body)
  }
}

// Flattens a fork in the order in which it was found, unless another borrows fewer registers.
fn Facts.best_replacement(
  self,
  fork: Fork,
  to_beat: Cycles,
  edit flattener: Flattener,
) -> Replacement fails Reason {
  spec head = fork.nodes.first()?.block else 0

  proved require fork.is_in(@blocks) and has_no_call(fork, @blocks)
  claim if succeeds { result.is_right_for(head, @blocks, @processor) }

  var best: Replacement? = @replacement_for(
    fork,
    to_beat,
    edit flattener,
  ) catch :too_few_predicates {
    none
  }

  // If one order has to borrow, they all do.
  is_fewest = best is some(first) and first.change.predicates_borrowed <= 1
  others: List<Fork> = if is_fewest { [] } else { order.alternatives(fork, @blocks) }
  for other in others {
    invariant if best is some(found) { found.is_right_for(head, @blocks, @processor) }

    next = @replacement_for(other, to_beat, edit flattener) catch :too_few_predicates { continue }
    count = next.change.predicates_borrowed
    if best is some(so_far) and so_far.change.predicates_borrowed <= count { continue }
    best = next
  }

  best else fail :too_few_predicates
}

// Flattens a fork, if it then costs less than `to_beat`, and less than it does as written.
fn Facts.replacement_for(
  self,
  fork: Fork,
  to_beat: Cycles,
  edit flattener: Flattener,
) -> Replacement fails Reason {
  proved require fork.is_in(@blocks) and has_no_call(fork, @blocks)
  claim if succeeds {
    result.is_right_for(fork.nodes[0].block, @blocks, @processor)
  }

  blocks = @blocks
  head = blocks[fork.nodes[0].block]
  runs = runs_of(head)
  free = @free_in(fork)
  flattener.flatten(fork, blocks, free) catch _ { fail :too_few_predicates }
  terminator = new_terminator(fork, blocks, flattener.exit_condition, runs)
  flat = weigh(to_beat, cost.flat_cost(flattener.code, terminator, @processor)).flat
  as_written = cost.estimate(fork, [], blocks, @processor) else fail :no_profile
  change = Change.new(
    head.label,
    fork.nodes.count(node => blocks[node.block].exit is :branch(_)),
    flattener.borrowed.size(),
    runs,
    weigh(as_written, flat),
    fork.exit.map(target => blocks[target].label),
  )

  // These are the main rules that a flattened fork has to keep.
  spec origin = Flattening { fork, code: flattener.code, terminator, free }
  prove origin.has_the_same_effects(blocks) by { rules.leaving_alike(origin, blocks) }
  prove origin.ends_as_reported(change, blocks)
  prove origin.pays(change, blocks, @processor)
  prove origin.borrows_safely(blocks, @processor)
  Replacement { code: flattener.code, terminator, change, origin: proof_only(origin) }
}

fn runs_of(head: Block) -> Size fails Reason {
  :branch(branch) = head.exit else panic("a fork opens with a branch")
  profile = branch.profile else fail :no_profile
  if profile.runs == 0 { fail :never_runs }
  profile.runs
}

// Returns what takes the place of the head's branch.
fn new_terminator(
  fork: Fork,
  blocks: [Block],
  exit_condition: Condition?,
  runs: Size,
) -> Terminator {
  proved require fork.is_in(blocks)

  exit = fork.exit else return :jump(fork.join)
  :branch(Branch {
    condition: exit_condition else panic("an exit has a condition"),
    if_true: exit,
    if_false: fork.join,
    profile: rates.exit_profile(fork, blocks, runs),
  })
}

// Returns the registers that a fork may borrow.
fn Facts.free_in(self, fork: Fork) -> PredicateSet {
  proved require fork.is_in(@blocks)
  claim flatten.is_free_in(fork, @blocks, result)
  claim result.is_within(@borrowable) and are_dead(result, @blocks, fork.join)
  claim if fork.exit is some(exit) { are_dead(result, @blocks, exit) }

  opener = predicate_set.tested_by(@blocks[fork.nodes[0].block].exit)
  var busy = @live[fork.join].union(opener)
  if fork.exit is some(exit) { busy = busy.union(@live[exit]) }
  for at in 1..fork.nodes.size {
    invariant opener.is_within(busy) and @live[fork.join].is_within(busy)
    invariant if fork.exit is some(exit) { @live[exit].is_within(busy) }
    invariant every done in 1..at { @usages[fork.nodes[done].block].mentioned().is_within(busy) }

    busy = busy.union(@usages[fork.nodes[at].block].mentioned())
  }

  free = @borrowable.without(busy)
  proof liveness.the_rest_are_dead(@blocks, @usages, @flow, @live, fork.join, free)
  proof liveness.the_rest_are_dead(@blocks, @usages, @flow, @live, fork.exit else fork.join, free)
  free
}

// Returns both costs, if flattening pays.
fn weigh(branching: Cycles, flat: Cycles) -> Costs fails Reason {
  claim succeeds == (flat < branching)
  claim if succeeds { result.flat == flat and result.branching == branching }

  costs = Costs { branching, flat }
  if flat >= branching { fail :not_cheaper(costs) }
  costs
}

pub fn borrowable(processor: Processor) -> PredicateSet {
  claim every predicate: Predicate {
    result.has(predicate)
      == (predicate < processor.predicate_count and not processor.reserved.has(predicate))
  }

  var all = predicate_set.below(processor.predicate_count)
  for predicate in processor.reserved { all = all.without(predicate_set.only(predicate)) }
  all
}
