// What is known about the whole function before any fork is looked at.

import ../code { Block, BlockId, Predicate }
import ../meaning { are_dead }
import ../processor { Processor }
import ../report { Reason }
import ./flatten
import ./flow { Flow }
import ./fork { Fork, Limits }
import ./liveness { Usage }
import ./predicate_set { PredicateSet }
import ./rules

pub type Facts {
  pub readonly blocks: [Block],
  pub readonly flow: Flow,
  usages: List<Usage>,
  live: List<PredicateSet>,
  pub readonly processor: read Processor,
  borrowable: PredicateSet,
  pub readonly limits: Limits,
}
  claim @usages.size == @blocks.size
  claim every at in 0..@blocks.size { @usages[at].covers(@blocks[at]) }
  claim liveness.is_analysis_of(@blocks, @usages, @flow, @live)
  claim every predicate: Predicate {
    @borrowable.has(predicate) == rules.may_borrow(predicate, @processor)
  }

pub fn Facts.new(
  blocks: [Block],
  take usages: List<Usage>,
  processor: Processor,
  limits: Limits,
) -> Facts {
  proved require usages.size == blocks.size and code.lead_to_each_other(blocks)
  proved require every at in 0..blocks.size {
    usages[at].covers(blocks[at]) and usages[at].describes(blocks[at])
  }

  claim result.blocks == blocks and result.processor == processor

  edges = Flow.new(blocks)
  live = liveness.live_on_entry(usages, edges)
  Facts { blocks, flow: edges, usages, live, processor, borrowable: borrowable(processor), limits }
}

// Returns how often a block's branch runs, or fails if its profile gives no reason to flatten it.
pub inline fn Facts.runs_of(self, head: BlockId) -> Size fails Reason {
  :branch(branch) = @blocks[head].exit else panic("a fork opens with a branch")
  profile = branch.profile else fail :no_profile
  if profile.runs == 0 { fail :never_runs }
  profile.runs
}

// Returns the registers that a fork may borrow.
pub fn Facts.free_in(self, fork: Fork) -> PredicateSet {
  proved require fork.is_in(@blocks)
  claim flatten.is_free_in(fork, @blocks, result)
  claim result.is_within(@borrowable) and are_dead(result, @blocks, fork.join)
  claim if fork.exit is some(exit) { are_dead(result, @blocks, exit) }

  opener = predicate_set.tested_by(@blocks[fork.nodes[0].block].exit)
  var busy = @live[fork.join].union(opener)
  if fork.exit is some(exit) { busy = busy.union(@live[exit]) }
  for at in 1..fork.nodes.size {
    invariant opener.is_within(busy) and @live[fork.join].is_within(busy)
    invariant if fork.exit is some(exit) { @live[exit].is_within(busy) }
    invariant every done in 1..at { @usages[fork.nodes[done].block].mentioned().is_within(busy) }

    busy = busy.union(@usages[fork.nodes[at].block].mentioned())
  }

  free = @borrowable.without(busy)
  proof liveness.the_rest_are_dead(@blocks, @usages, @flow, @live, fork.join, free)
  proof liveness.the_rest_are_dead(@blocks, @usages, @flow, @live, fork.exit else fork.join, free)
  free
}

pub fn borrowable(processor: Processor) -> PredicateSet {
  claim every predicate: Predicate {
    result.has(predicate)
      == (predicate < processor.predicate_count and not processor.reserved.has(predicate))
  }

  var all = predicate_set.below(processor.predicate_count)
  for predicate in processor.reserved { all = all.without(predicate_set.only(predicate)) }
  all
}
