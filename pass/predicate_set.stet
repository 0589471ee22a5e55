// Sets of predicate registers, and the ones that instructions use.

import ../code { Condition, Instruction, Predicate, Terminator }
import ../processor { PredicateCount }

pub type PredicateSet { bits: u64 }

pub fn empty() -> PredicateSet {
  claim every each: Predicate { not result.has(each) }

  PredicateSet { bits: 0 }
}

pub fn only(predicate: Predicate) -> PredicateSet {
  claim every each: Predicate { result.has(each) == (each == predicate) }

  PredicateSet { bits: u64(1) << predicate }
}

// Returns all the registers of a processor that has this many.
pub fn below(count: PredicateCount) -> PredicateSet {
  claim every each: Predicate { result.has(each) == (each < count) }

  PredicateSet { bits: u64.max_value() >> (64 - count) }
}

pub fn PredicateSet.has(self, predicate: Predicate) -> Bool { (@bits >> predicate) & 1 == 1 }

pub fn PredicateSet.size(self) -> Int { @bits.count_ones() }

pub fn PredicateSet.lowest(self) -> Predicate? {
  claim if result is some(predicate) {
    @has(predicate)
  } else {
    every each: Predicate { not @has(each) }
  }

  Predicate.of(@bits.trailing_zeros())
}

pub fn PredicateSet.union(self, other: PredicateSet) -> PredicateSet {
  claim every each: Predicate { result.has(each) == (@has(each) or other.has(each)) }

  PredicateSet { bits: @bits | other.bits }
}

pub fn PredicateSet.without(self, other: PredicateSet) -> PredicateSet {
  claim every each: Predicate { result.has(each) == (@has(each) and not other.has(each)) }

  PredicateSet { bits: @bits & ~other.bits }
}

pub spec fn PredicateSet.avoids(self, other: PredicateSet) -> Bool {
  every predicate: Predicate { not (@has(predicate) and other.has(predicate)) }
}

pub spec fn PredicateSet.is_within(self, other: PredicateSet) -> Bool {
  every predicate: Predicate {
    if @has(predicate) { other.has(predicate) }
  }
}

pub fn read_by(instruction: Instruction) -> PredicateSet {
  operands = match instruction.operation {
    :set(_, a) => only(a.predicate)
    :both(_, a, b) | :either(_, a, b) => only(a.predicate).union(only(b.predicate))
    :move(_, _) | :compute(_, _, _, _) | :load(_, _) | :store(_, _) => empty()
    :compare(_, _, _, _) | :call(_) => empty()
  }

  if instruction.guard is some(guard) { operands.union(only(guard.predicate)) } else { operands }
}

// Returns the register that the instruction writes if it's enabled, or the empty set.
pub fn written_by(instruction: Instruction) -> PredicateSet {
  match instruction.operation {
    :compare(to, _, _, _) | :set(to, _) | :both(to, _, _) | :either(to, _, _) => only(to)
    :move(_, _) | :compute(_, _, _, _) | :load(_, _) | :store(_, _) | :call(_) => empty()
  }
}

pub spec fn named_by(instruction: Instruction) -> PredicateSet {
  read_by(instruction).union(written_by(instruction))
}

pub fn tested_by(terminator: Terminator) -> PredicateSet {
  if terminator is :branch(branch) { only(branch.condition.predicate) } else { empty() }
}
