// What the pass needs to know about the processor that will run the code.

pub module

import ./code { Operation, Predicate }

// A number of cycles, which is exact to a millionth.
pub type Cycles = Decimal(6)

// The upper limit keeps every sum of a fork's costs in range.
pub type Cost = Cycles where 0 <= it <= 1_000_000

pub type PredicateCount = Int where 1 <= it <= 64

// An instruction costs the same whether it's on or off. Jumps and returns are free, since they're
// never guessed wrongly, and a later pass lays out the blocks. To describe a processor that issues
// several instructions in each cycle, give fractions.
pub data Processor {
  predicate_count: PredicateCount = 8,  // It has p0 to p7, by default.
  reserved: List<Predicate> = [],       // The pass never borrows these.
  simple: Cost = 1,                     // Any instruction that isn't named below.
  multiply: Cost = 3,
  divide: Cost = 20,
  load: Cost = 2,
  store: Cost = 1,
  branch: Cost = 1,
  penalty: Cost = 16,  // What a wrong guess adds to the cost of a branch.
}

pub fn Processor.cost_of(self, operation: Operation) -> Cost {
  match operation {
    :compute(_, :multiply, _, _) => @multiply
    :compute(_, :divide | :remainder, _, _) => @divide
    :load(_, _) => @load
    :store(_, _) => @store
    :move(_, _) | :compute(_, _, _, _) | :compare(_, _, _, _) | :call(_) => @simple
    :set(_, _) | :both(_, _, _) | :either(_, _, _) => @simple
  }
}
