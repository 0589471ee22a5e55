// What the pass says about each branch. A branch is named by the label of the block that it ends.

pub module

import ./processor { Cycles }

// A fork that was flattened, together with any that were nested in it.
pub type Change {
  pub readonly label: Text,
  pub readonly exit: Text?,  // The label of the block that its new branch leads out to.
  pub readonly branches_removed: Size,
  pub readonly predicates_borrowed: Size,
  pub readonly runs: Size,
  pub readonly costs: Costs,
}
  claim @costs.flat < @costs.branching and @runs > 0

Change is Equal

// The expected cost of one run of a fork, as far as its join or its exit, with its old branches and
// once it's flat.
pub data Costs { branching: Cycles, flat: Cycles }

internal fn Change.new(
  label: Str,
  branches_removed: Size,
  predicates_borrowed: Size,
  runs: Size,
  costs: Costs,
  take exit: Text? = none,
) -> Change {
  proved require costs.flat < costs.branching and runs > 0

  Change { label, exit, branches_removed, predicates_borrowed, runs, costs }
}

// The cycles that are saved each time the fork runs.
pub fn Change.gain(self) -> Cycles {
  claim result > 0 and @costs.flat + result == @costs.branching

  @costs.branching - @costs.flat
}

const million = 1_000_000

fn Change.millionths_saved(self) -> i128 { i128(@gain().units) * @runs }

// The cycles that are saved in all of its runs, rounded down to an F64.
pub fn Change.total_gain(self) -> F64 {
  // A product of floats could round up. So this scales the total by a power of two, until its whole
  // part has just the 53 bits that an F64 holds.
  var millionths = @millionths_saved(), scale = 1.0
  while millionths < i128(million) << 52 { (millionths, scale) = (millionths * 2, scale / 2.0) }
  while millionths >= i128(million) << 53 { (millionths, scale) = (millionths / 2, scale * 2.0) }
  F64(Int(millionths / million)) * scale
}

// The total that a change's text gives.
fn Change.whole_cycles_saved(self) -> i128 {
  spec exact = (@costs.branching.units - @costs.flat.units) * @runs

  claim result * 1_000_000 <= exact < (result + 1) * 1_000_000

  @millionths_saved() / million
}

Change is Shown {
  fn text(self) -> Text {
    removed = @branches_removed.with_noun("branch", "branches")
    added: Text = if @exit is some(exit) { ", added an exit to {exit}" } else { "" }
    costs = "{short(@costs.branching)} to {short(@costs.flat)} cycles"
    "{@label}: removed {removed}{added}, from {costs}, saving {@whole_cycles_saved()} in all"
  }
}

// A branch that's still there, and why its fork can't be flattened whole.
pub data Kept { label: Text, reason: Reason }

pub type Reason =
  | no_profile
  | never_runs
  | no_join
  | too_large
  | has_call
  | too_few_predicates
  | not_cheaper(Costs)  // Its branching cost allows for the inner forks that were flattened.

Kept is Shown {
  fn text(self) -> Text {
    explanation: Text = match @reason {
      :no_profile => "it or a branch inside it has no profile"
      :never_runs => "it never runs"
      :no_join => "it doesn't rejoin without a loop, a return or another entrance in between"
      :too_large => "it doesn't rejoin within the size limits"
      :has_call => "it contains a call"
      :too_few_predicates => "too few predicate registers are free"
      :not_cheaper(costs) =>
        "it costs {short(costs.branching)} cycles, and {short(costs.flat)} if flat"
    }

    "{@label}: kept, since {explanation}"
  }
}

fn short(cycles: Cycles) -> Text { F64(cycles).to_fixed(2) }
