// Measures functions over many calls.

import ../assembly
import ../code { Function }
import ../ifconvert { convert }
import ../pass/helpers { parse }
import ../processor { Processor }
import ../simulator { Run, State }

const source = """
  top: p0 = r1 == 0, branch p0 to next else slow
  slow: r2 = r2 * r2, r2 = r2 * r2, r2 = r2 * r2, jump next
  next: return
  """

fn with_r1(value: Int) -> State {
  var state = State {}
  state.registers[1] = value
  state
}

// Calls the function with each of these in r1, and fills in its rates.
fn measure(edit function: Function, inputs: [Int]) -> Run {
  var state = with_r1(inputs[0])
  var totals = simulator.run(function, edit state, Processor {})
  for input in inputs[1..] {
    totals.annotate(edit function)
    state = with_r1(input)
    totals = simulator.run(function, edit state, Processor {})
  }

  totals.annotate(edit function)
  totals
}

fn report(function: Function) -> List<Text> {
  conversion = convert(function)
  conversion.changes.map(change => "{change}") + conversion.kept.map(kept => "{kept}")
}

test "a branch that goes the same way in every call is missed only once, and stays" {
  var function = parse(source)
  totals = measure(edit function, List.filled(1000, 0))
  expect (totals.branches, totals.misses, totals.cycles) == (1000, 1, 2016)
  expect assembly.format(function).contains("runs 1000 taken 100% missed 0.1%")
  expect report(function) == ["top: kept, since it costs 1.02 cycles, and 9.00 if flat"]
}

test "a branch that alternates from call to call is always missed, and is flattened" {
  var function = parse(source)
  totals = measure(edit function, List.filled_by(1000, at => at % 2))
  expect (totals.branches, totals.misses, totals.cycles) == (1000, 1000, 22_500)
  expect assembly.format(function).contains("runs 1000 taken 50% missed 100%")
  expect report(function)
    == ["top: removed 1 branch, from 21.50 to 9.00 cycles, saving 12500 in all"]
}
