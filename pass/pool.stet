// Lends free predicate registers to one fork.

import ../code { Predicate }
import ./predicate_set { PredicateSet }

pub data Exhausted {}

// `lendable` never changes, and `available` is the part of it that isn't on loan.
pub type Pool { pub readonly lendable: PredicateSet, pub readonly available: PredicateSet }

pub fn Pool.new(free: PredicateSet) -> Pool { Pool { lendable: free, available: free } }

pub fn Pool.borrow(edit self) -> Predicate fails Exhausted {
  predicate = @available.lowest() else fail Exhausted {}
  @available = @available.without(predicate_set.only(predicate))
  predicate
}

pub fn Pool.give_back(edit self, predicate: Predicate) {
  require @lendable.has(predicate) and not @available.has(predicate)

  @available = @available.union(predicate_set.only(predicate))
}
