// Measures functions over many calls.

import random { Rng }
import ../assembly
import ../code { Function, Profile }
import ../pass/helpers { outcome, parse }
import ../processor { Cycles, Processor }
import ../simulator { DifferentFunction, Fault, Run, State, StillRunning }

const source = """
  top: p0 = r1 == 0, branch p0 to next else slow
  slow: r2 = r2 * r2, r2 = r2 * r2, r2 = r2 * r2, jump next
  next: return
  """

fn with_r1(value: Int) -> State {
  var state = State {}
  state.registers[1] = value
  state
}

// Calls the function with each of these in r1, and fills in its rates.
fn measure(edit function: Function, inputs: [Int]) -> Run {
  var state = with_r1(inputs[0])
  var totals = simulator.run(function, edit state, Processor {})
  for input in inputs[1..] {
    state = with_r1(input)
    totals.go_on(function, edit state, Processor {})
  }

  totals.annotate(edit function)
  totals
}

test "a branch that goes the same way in every call is missed only once, and stays" {
  var function = parse(source)
  totals = measure(edit function, List.filled(1000, 0))
  expect (totals.branches, totals.misses, totals.cycles) == (1000, 1, 2016)
  measured = assembly.format(function)
  expect measured.contains("runs 1000 taken 100% missed 0.1%")
  expect outcome(measured) == ["top: kept, since it costs 1.02 cycles, and 9.00 if flat"]
}

test "a branch that alternates from call to call is always missed, and is flattened" {
  var function = parse(source)
  totals = measure(edit function, List.filled_by(1000, at => at % 2))
  expect (totals.branches, totals.misses, totals.cycles) == (1000, 1000, 22_500)
  measured = assembly.format(function)
  expect measured.contains("runs 1000 taken 50% missed 100%")
  expect outcome(measured)
    == ["top: removed 1 branch, from 21.50 to 9.00 cycles, saving 12500 in all"]
}

test "a call that fails or is refused leaves the measurements and the guesses as they were" {
  var function = parse(source)
  var totals = measure(edit function, List.filled_by(1000, at => at % 2))
  earlier = copy totals

  // This one gets as far as the branch.
  var state = with_r1(0)
  expect totals.go_on(function, edit state, Processor {}, 1) fails StillRunning { max_blocks: 1 }
  expect totals == earlier

  refusal = DifferentFunction { earlier_blocks: 3, blocks: 2 }
  expect totals.go_on(
    parse("a: jump b, b: return"),
    edit state,
    Processor {},
  ) fails DifferentFunction { earlier_blocks: 3, blocks: 2 }
  expect totals == earlier
  expect "{refusal}" == "this function has 2 blocks, but the one that was run earlier had 3"
}

// It names a register that the default processor lacks, and its slow way needs memory.
const with_a_load = """
  top: p9 = r1 == 0, branch p9 to next else slow
  slow: r2 = 7, r3 = load r1, jump next
  next: return
  """

test "each call is charged by its own processor, and a fault leaves the state as far as it got" {
  function = parse(with_a_load)
  var state = State {}
  var totals = simulator.run(function, edit state, Processor {})
  expect (totals.branches, totals.misses, totals.cycles) == (1, 1, 18)

  other = Processor { simple: 0.5, branch: 2 }
  totals.go_on(function, edit state, other)
  expect (totals.branches, totals.misses, totals.cycles) == (2, 1, 20.5)

  state.registers[1] = 5
  expect totals.go_on(function, edit state, other) fails Fault.bad_address(5)
  expect "{Fault.bad_address(5)}" == "there's no memory at address 5"
  expect (totals.branches, totals.misses, totals.cycles) == (2, 1, 20.5)
  expect state.registers[2] == 7
}

// Returns blocks that lead forward, as far as b{count}. Block n branches on bit n of r1.
fn branches(count: Int, edit rng: Rng) -> Text {
  var text = ""
  for at in 0..count {
    (a, b) = (at + 1 + rng.below(count - at), at + 1 + rng.below(count - at))
    text.add("b{at}: r2 = r1 & {1 << at}, p0 = r2 != 0, branch p0 to b{a} else b{b},")
  }

  text
}

fn profiles(function: Function) -> List<Profile> {
  function.blocks.filter_map(block => if block.exit is :branch(branch) {
    branch.profile
  } else {
    none
  })
}

test "many calls measure each branch as one loop does that sends it the same ways" (seed: u64) {
  var rng = random.new(seed)
  count = rng.between(1, 6)
  body = branches(count, edit rng)
  inputs = List.filled_by(rng.between(1, 40), _ => rng.below(1 << count))

  var called = parse("{body} b{count}: return")
  calls = measure(edit called, inputs)

  var looped = parse("""
    top: r1 = load r0, jump b0, {body}
    b{count}: r0 = r0 + 1, p0 = r0 < {inputs.size}, branch p0 to top else end
    end: return
    """)

  var state = State { memory: inputs }
  one = simulator.run(looped, edit state, Processor {})
  one.annotate(edit looped)
  expect profiles(called) == profiles(looped)[..count]

  // The loop itself takes 5 cycles each time, and if it repeats, its first and last guess are
  // wrong.
  own_misses = if inputs.size > 1 { 2 } else { 0 }
  expect calls.branches == one.branches - inputs.size and calls.misses == one.misses - own_misses
  expect calls.cycles == one.cycles - Cycles(5 * inputs.size + 16 * own_misses)
}
