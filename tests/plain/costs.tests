// Works out costs exactly, by following every path. Floats would hide an error of a millionth of a
// cycle, which is enough to decide a tie.

import big { Integer }
import ../../code { Block, Instruction, Rate }
import ../../processor { Cycles, Processor }
import ./forks { ways }

const million = 1_000_000

// No path in a sample has this many branches, so each of their rates divides an amount evenly.
const depth = 16

pub fn exactly(cycles: Cycles) -> Integer {
  Integer.from_int(million).pow(depth).mul_int(cycles.units)
}

pub fn portion(whole: Integer, rate: Rate) -> Integer {
  division =
    whole.mul_int(rate.units).div_rem_floor(Integer.from_int(million)) else panic("it isn't zero")
  expect division.remainder.is_zero()
  division.quotient
}

// Returns a number of millionths.
pub fn rounded_up(amount: Integer) -> Int {
  amount.div_rounded(exactly(0.000001), :ceiling)?.to_int() else panic("it fits")
}

// Each of a fork's branches may lose a millionth of a cycle twice: in its penalty, and in its
// sides.
pub fn expect_rounded_down(estimate: Cycles, exact: Integer) {
  expect estimate >= 0 and exactly(estimate).compare(exact) <= 0
  expect exactly(estimate + Cycles.units(2 * depth)).compare(exact) > 0
}

// This doesn't call `Processor.cost_of`, so that it checks it.
pub fn code_cost(code: [Instruction], processor: Processor) -> Cycles {
  var total: Cycles = 0
  for instruction in code {
    total += match instruction.operation {
      :compute(_, :multiply, _, _) => processor.multiply
      :compute(_, :divide | :remainder, _, _) => processor.divide
      :load(_, _) => processor.load
      :store(_, _) => processor.store
      else => processor.simple
    }
  }

  total
}

// Returns what it costs on average to leave one of a fork's blocks.
pub fn terminator_cost(block: Block, processor: Processor) -> Integer {
  match block.exit {
    :finish => panic("a fork had a return in it")
    :jump(_) => exactly(0)
    :branch(branch) => {
      profile = branch.profile else panic("a fork that was weighed had no profile")
      exactly(processor.branch).add(portion(exactly(processor.penalty), profile.missed))
    }
  }
}

// Returns the expected sum of each block's `amount`, from this block until one of the `ends`.
pub fn expected(blocks: [Block], at: Int, ends: [Int?], amount: fn(Int) -> Integer) -> Integer {
  var total = amount(at)
  for (next, rate) in ways(blocks[at]) {
    if ends.has(next) { continue }
    total = total.add(portion(expected(blocks, next, ends, amount), rate))
  }

  total
}

// Returns the expected cost from the head's branch until one of the `ends`.
pub fn fork_cost(blocks: [Block], head: Int, ends: [Int?], processor: Processor) -> Integer {
  expected(blocks, head, ends, at => {
    body: Cycles = if at == head { 0 } else { code_cost(blocks[at].body, processor) }
    exactly(body).add(terminator_cost(blocks[at], processor))
  })
}
