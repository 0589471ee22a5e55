// Decides which forks to flatten. It reads only the original code, so an outer fork's guards are
// worked out as a whole, and not layered over those of the forks inside it.

import ../code { Block, BlockId, Branch, Exit, Instruction, Predicate }
import ../meaning { are_dead }
import ../processor { Cycles, Processor }
import ../report { Change, Costs, Reason }
import ./calls { Calls }
import ./cost { Inner }
import ./flatten { Flattener }
import ./flow { Flow }
import ./fork { Finder, Fork, Limits }
import ./liveness { Usage }
import ./predicate_set { PredicateSet }
import ./rates
import ./rules { Flattening }
import ./sharing
import ./walk { test_at }

pub type Fate =
  | unchanged  // The block doesn't end in a branch.
  | kept(Reason)
  | flattened(Box<Replacement>)
  | absorbed  // The block is inside a flattened fork.

pub data Replacement {
  code: List<Instruction>,
  ending: Exit,  // It takes the place of the head's branch.
  change: Change,
  origin: ProofOnly<Flattening>,
}

pub spec fn Replacement.is_right_for(
  self,
  head: Int,
  blocks: [Block],
  processor: Processor,
) -> Bool {
  @origin.keeps_the_rules(@change, blocks, processor)
    and @origin.fork.nodes.first()?.block == head
    and @origin.ending == @ending
    and @origin.code == @code
}

pub spec fn are_right(fates: [Fate], blocks: [Block], processor: Processor) -> Bool {
  fates.size == blocks.size and every at in 0..fates.size {
    match fates[at] {
      :flattened(replacement) => replacement.is_right_for(at, blocks, processor)
      :absorbed => not rules.has_call(blocks[at].body)
      :unchanged | :kept(_) => true
    }
  }
}

// What is known about the whole function before any fork is looked at.
type Facts {
  blocks: [Block],
  flow: Flow,
  usages: List<Usage>,
  live: List<PredicateSet>,
  processor: read Processor,
  borrowable: PredicateSet,
  limits: Limits,
}
  claim @usages.size == @blocks.size
  claim every at in 0..@blocks.size { @usages[at].covers(@blocks[at]) }
  claim liveness.is_analysis_of(@blocks, @usages, @flow, @live)
  claim every predicate: Predicate {
    @borrowable.has(predicate) == rules.may_borrow(predicate, @processor)
  }

// Returns what becomes of each block.
pub fn plan(
  blocks: [Block],
  take usages: List<Usage>,
  processor: Processor,
  limits: Limits,
) -> List<Fate> {
  proved require usages.size == blocks.size and code.lead_to_each_other(blocks)
  proved require every at in 0..blocks.size {
    usages[at].covers(blocks[at]) and usages[at].describes(blocks[at])
  }

  claim are_right(result, blocks, processor)

  edges = Flow.new(blocks)
  live = liveness.live_on_entry(usages, edges)
  facts = Facts {
    blocks,
    flow: edges,
    usages,
    live,
    processor,
    borrowable: borrowable(processor),
    limits,
  }

  // Dead code isn't visited, and keeps this fate.
  var fates: List<Fate> = blocks.map(block => if block.exit is :branch(_) {
    Fate.kept(:never_runs)
  } else {
    Fate.unchanged
  })

  // An inner fork comes first in this order, so an outer one is compared with the best that can be
  // done without it.
  var finder = Finder.new(), flattener = Flattener.new(), calls = Calls.new(blocks.size)
  for head in flow.postorder(blocks) {
    // A replacement is about the original blocks, so it stays right whatever else is flattened.
    invariant are_right(fates, blocks, processor)

    if blocks[head].exit is not :branch(_) { continue }
    choice = choose(facts, head, fates, edit finder, edit flattener, edit calls) catch reason {
      fates[head] = :kept(reason)
      continue
    }

    fates[head] = :flattened(choice.replacement)
    for node in choice.fork.nodes[1..] { fates[node.block] = :absorbed }
  }

  fates
}

// A way to flatten a fork, and what it saves beyond flattening just the forks inside it.
data Choice { fork: Fork, replacement: Box<Replacement>, saving: Cycles }

spec fn Choice.is_right_for(self, head: Int, blocks: [Block], processor: Processor) -> Bool {
  @replacement.is_right_for(head, blocks, processor) and every at in 1..@fork.nodes.size {
    blocks.get(@fork.nodes[at].block) is some(side) and not rules.has_call(side.body)
  }
}

// Returns the best way to flatten the head's fork, or else fails with why it can't be done whole.
fn choose(
  facts: Facts,
  head: BlockId,
  fates: [Fate],
  edit finder: Finder,
  edit flattener: Flattener,
  edit calls: Calls,
) -> Choice fails Reason {
  claim if succeeds { result.is_right_for(head, facts.blocks, facts.processor) }

  :branch(branch) = facts.blocks[head].exit else panic("only branches are considered")
  profile = branch.profile else fail :no_profile
  if profile.runs == 0 { fail :never_runs }

  var best: Choice? = none, obstacle: Reason? = none
  {
    best = consider(facts, head, none, fates, edit finder, edit flattener, edit calls)
  } catch reason {
    if reason is :has_call or finder.possible_exits.is_empty() { fail reason }
    obstacle = reason
  }

  // The earlier choice wins a tie.
  for exit in finder.possible_exits.sorted() {
    invariant if best is some(choice) { choice.is_right_for(head, facts.blocks, facts.processor) }

    // A flat inner fork has no way out to one of its own sides.
    if fates[exit] is :absorbed { continue }
    choice = consider(facts, head, exit, fates, edit finder, edit flattener, edit calls) catch _ {
      continue
    }

    if choice.saving > (best?.saving else 0) { best = choice }
  }

  best else fail (obstacle else panic("the whole fork is flattened, or there's a reason"))
}

// Tries the head's fork with this exit, or whole.
fn consider(
  facts: Facts,
  head: BlockId,
  exit: BlockId?,
  fates: [Fate],
  edit finder: Finder,
  edit flattener: Flattener,
  edit calls: Calls,
) -> Choice fails Reason {
  proved require facts.blocks.get(head)?.exit is some(:branch(opening))
    and (opening.profile?.runs else 0) > 0
  claim if succeeds { result.is_right_for(head, facts.blocks, facts.processor) }

  blocks = facts.blocks
  :branch(branch) = blocks[head].exit else panic("only branches are considered")
  runs = branch.profile?.runs else panic("only branches that run are considered")
  finder.find(blocks, facts.flow, head, facts.limits, exit) catch obstacle {
    fail match obstacle {
      :no_join => Reason.no_join
      :too_large => Reason.too_large
    }
  }

  fork = finder.fork
  if fork.has_instruction(blocks, each => each.operation is :call(_)) { fail :has_call }

  // An inner branch whose own fork has a call stays, even if that call is beyond the exit.
  if exit is not none {
    for node in fork.nodes[1..] {
      if fates[node.block] is not :kept(:has_call | :never_runs) { continue }
      if calls.keep(node.block, blocks, facts.flow, facts.limits) { fail :has_call }
    }
  }

  as_written = cost.estimate(fork, [], blocks, facts.processor) else fail :no_profile
  if_kept = cost.estimate(fork, inner_forks(fork, fates), blocks, facts.processor)
    else panic("every branch has a profile")

  // A large fork can have many exits that don't pay, and this is a quick way to see that.
  if exit is not none {
    _ = weigh(as_written, if_kept, least_cost(fork, blocks, facts.processor))
  }

  free = facts.free_in(fork, branch.condition.predicate)
  flattener.flatten(fork, blocks, free) catch _ { fail :too_few_predicates }
  ending: Exit = if exit is some(target) {
    :branch(Branch {
      condition: flattener.exit_condition else panic("an exit has a condition"),
      if_true: target,
      if_false: fork.join,
      profile: rates.exit_profile(fork, blocks, runs),
    })
  } else {
    :jump(fork.join)
  }

  costs = weigh(as_written, if_kept, cost.flat_cost(flattener.code, ending, facts.processor))
  change = Change.new(
    blocks[head].label,
    fork.nodes.count(node => blocks[node.block].exit is :branch(_)),
    flattener.borrowed.size(),
    runs,
    costs,
    exit.map(target => blocks[target].label),
  )

  spec origin = Flattening { fork, code: flattener.code, ending, free }
  prove origin.has_the_same_effects(blocks) by { rules.leaving_alike(origin, blocks) }
  prove origin.ends_as_reported(change, blocks)
  prove origin.pays(change, blocks, facts.processor)
  prove origin.borrows_safely(blocks, facts.processor)
  replacement = Replacement { code: flattener.code, ending, change, origin: proof_only(origin) }
  Choice { fork, replacement: Box.of(replacement), saving: if_kept - costs.flat }
}

// Returns the registers that a fork may borrow. Its head's branch tests `opener`.
fn Facts.free_in(self, fork: Fork, opener: Predicate) -> PredicateSet {
  proved require fork.is_in(@blocks) and test_at(fork, @blocks, 0)?.predicate == opener
  claim flatten.is_free_in(fork, @blocks, result)
  claim result.is_within(@borrowable) and are_dead(result, @blocks, fork.join)
  claim if fork.exit is some(exit) { are_dead(result, @blocks, exit) }

  var busy = @live[fork.join].union(predicate_set.only(opener))
  if fork.exit is some(exit) { busy = busy.union(@live[exit]) }
  for at in 1..fork.nodes.size {
    invariant busy.has(opener) and @live[fork.join].is_within(busy)
    invariant if fork.exit is some(exit) { @live[exit].is_within(busy) }
    invariant every done in 1..at { @usages[fork.nodes[done].block].mentioned().is_within(busy) }

    busy = busy.union(@usages[fork.nodes[at].block].mentioned())
  }

  free = @borrowable.without(busy)
  proof liveness.the_rest_are_dead(@blocks, @usages, @flow, @live, fork.join, free)
  proof liveness.the_rest_are_dead(@blocks, @usages, @flow, @live, fork.exit else fork.join, free)
  free
}

// Returns the cost of the fork's own instructions in its flat code, before any logic is added.
fn least_cost(fork: Fork, blocks: [Block], processor: Processor) -> Cycles {
  proved require fork.is_in(blocks)

  shared = sharing.shared_ending(fork, blocks)
  var total = cost.straight_cost(shared, processor)
  for at in 1..fork.nodes.size {
    total += cost.straight_cost(sharing.own_body(fork, blocks, at, shared), processor)
  }

  total
}

// Returns the costs to report if flattening pays. It has to beat `if_kept`, which is the fork's
// cost with just its inner forks flattened.
fn weigh(as_written: Cycles, if_kept: Cycles, flat: Cycles) -> Costs fails Reason {
  require if_kept <= as_written
  claim succeeds == (flat < if_kept)
  claim if succeeds { result.flat == flat and result.branching == as_written }

  if flat >= if_kept { fail :not_cheaper(Costs { branching: if_kept, flat }) }
  Costs { branching: as_written, flat }
}

// Returns each node's part in the forks inside this one that have been flattened.
fn inner_forks(fork: Fork, fates: [Fate]) -> List<Inner?> {
  fork.nodes.map(node => match fates[node.block] {
    :flattened(replacement) => Inner.head(replacement.change.costs.flat)
    :absorbed => Inner.side
    :unchanged | :kept(_) => none
  })
}

pub fn borrowable(processor: Processor) -> PredicateSet {
  claim every predicate: Predicate {
    result.has(predicate)
      == (predicate < processor.predicate_count and not processor.reserved.has(predicate))
  }

  var all = predicate_set.below(processor.predicate_count)
  for predicate in processor.reserved { all = all.without(predicate_set.only(predicate)) }
  all
}
