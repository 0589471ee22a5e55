// Measures a loop's branches, flattens those for which that pays, and measures it again.

import random
import ../assembly
import ../code { Function }
import ../ifconvert
import ../processor { Processor }
import ../simulator { Run, State }

const pointer_count = 10_000

// Follows r1 pointers, some of which are null (-1), and adds up the absolute values behind them.
const source = """
  top:
    r3 = load r0
    p0 = r3 >= 0
    branch p0 to follow else next
  follow:
    r4 = load r3
    p1 = r4 < 0
    branch p1 to subtract else add
  subtract:
    r2 = r2 - r4
    jump next
  add:
    r2 = r2 + r4
    jump next
  next:
    r0 = r0 + 1
    r5 = r0 & 1023
    p0 = r5 == 0
    branch p0 to report else again
  report:
    call f1
    jump again
  again:
    p0 = r0 < r1
    branch p0 to top else end
  end:
    return
  """

fn random_input() -> State {
  var rng = random.new(1), state = State {}
  state.registers[1] = pointer_count
  for at in 0..pointer_count {
    state.memory.push(if rng.chance(0.3) { -1 } else { pointer_count + at })
  }

  for _ in 0..pointer_count { state.memory.push(rng.between(-99, 99)) }
  state
}

fn measure(title: Str, function: Function, processor: Processor) -> Run {
  var state = random_input()
  run = simulator.run(function, edit state, processor)
  counts =
    "{run.branches} branches, {run.misses} wrong guesses, {run.cycles.to_int(:half_even)} cycles"
  Console.print("{title}: the sum is {state.registers[2]}, after {counts}")
  run
}

fn main() {
  processor = Processor { predicate_count: 8, penalty: 16 }
  var function = assembly.parse(source)
  measure("Before", function, processor).annotate(edit function)

  conversion = ifconvert.convert(function, processor)
  Console.print("\n{assembly.format(conversion.function)}")
  for change in conversion.changes { Console.print("{change}") }
  for kept in conversion.kept { Console.print("{kept}") }

  _ = measure("\nAfter", conversion.function, processor)
}
