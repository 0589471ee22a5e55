// Lends free predicate registers to one fork.

import ../code { Predicate }
import ./predicate_set { PredicateSet }

pub data Exhausted {}

// `lendable` never changes, and `available` is the part of it that isn't on loan.
pub type Pool { pub readonly lendable: PredicateSet, pub readonly available: PredicateSet }
  claim @available.without(@lendable) == predicate_set.empty()

pub fn Pool.new(free: PredicateSet) -> Pool { Pool { lendable: free, available: free } }

pub fn Pool.borrow(edit self) -> Predicate fails Exhausted {
  // It lends only a free register that nobody else holds, and refuses only if there's none.
  claim if succeeds {
    @lendable.has(result) and (old @available).has(result) and not @available.has(result)
  }

  claim if succeeds {
    @available == (old @available).without(predicate_set.only(result))
  }

  claim if fails { @available == old @available }
  claim fails == (old @available == predicate_set.empty())
  claim @lendable == old @lendable

  predicate = @available.lowest() else fail Exhausted {}
  @available = @available.without(predicate_set.only(predicate))
  predicate
}

pub fn Pool.give_back(edit self, predicate: Predicate) {
  require @lendable.has(predicate) and not @available.has(predicate)
  claim @available.has(predicate) and @lendable == old @lendable
  claim @available == (old @available).union(predicate_set.only(predicate))

  @available = @available.union(predicate_set.only(predicate))
}
