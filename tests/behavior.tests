// Runs random functions before and after the pass, and compares everything that they do.

import random { Rng }
import ../code {
  Block, BlockId, Branch, Condition, Function, Instruction, Operation, Profile, Rate, Terminator,
}
import ../ifconvert { Conversion, Limits, convert }
import ../pass/helpers { parse }
import ../pass/predicate_set
import ../pass/samples
import ../processor { Processor }
import ../simulator { Fault, State }
import ./plain/forks { find, plain_ending, plain_fork }

// An instruction that took effect, and the values that the function's author could see before it.
data Effect { operation: Operation, registers: List<Int>, predicates: List<Bool> }

type Stop = returned | faulted(Fault) | still_running
data Trace { effects: List<Effect>, stop: Stop, memory: List<Int> }

// The first `watched` predicate registers are compared too. Logic that writes any other might be
// the pass's own, so it's only seen through what it switches on.
fn trace(function: Function, start: State, watched: Int) -> Trace {
  var state = copy start, effects = List<Effect>(), at: BlockId = 0
  for _ in 0..70 {
    block = function.blocks[at]
    for instruction in block.body {
      operation = instruction.operation
      is_off = instruction.guard is some(guard) and not state.holds(guard)
      is_hidden = operation is :set(to, _) | :both(to, _, _) | :either(to, _, _) and to >= watched
      if not is_off and not is_hidden {
        registers = state.registers[..samples.register_count]
        effects.push(Effect { operation, registers, predicates: state.predicates[..watched] })
      }

      state.execute(instruction) catch fault {
        return Trace { effects, stop: :faulted(fault), memory: state.memory }
      }
    }

    at = match block.exit {
      :finish => return Trace { effects, stop: :returned, memory: state.memory }
      :jump(target) => target
      :branch(branch) => if state.holds(branch.condition) {
        branch.if_true
      } else {
        branch.if_false
      }
    }
  }

  Trace { effects, stop: :still_running, memory: [] }
}

// Some addresses are out of range and some divisors are zero, so some runs fault.
fn random_state(edit rng: Rng) -> State {
  var state = State {}
  for at in 0..samples.register_count { state.registers[at] = rng.below(6) }
  for edit predicate in state.predicates { predicate = rng.chance(0.5) }
  for _ in 0..12 { state.memory.push(rng.below(6)) }
  state
}

fn expect_same_behavior(original: Function, flat: Function, watched: Int, edit rng: Rng) {
  for _ in 0..8 {
    start = random_state(edit rng)
    before = trace(original, start, watched)
    after = trace(flat, start, watched)
    if before.stop is :still_running {
      // The flat code gets at least as far in the same number of blocks.
      expect after.effects.first_items(before.effects.size) == before.effects
    } else {
      expect after == before
    }
  }
}

// The high penalty makes nearly every fork worth flattening.
fn eager(predicate_count: Int) -> Processor { Processor { predicate_count, penalty: 1000 } }

test "the same instructions take effect, when the function's own dead registers are borrowed" (
  seed: u64,
) {
  var rng = random.new(seed)
  for predicate_count in 4..=7 {
    original = samples.function(edit rng)
    expect_same_behavior(original, convert(original, eager(predicate_count)).function, 0, edit rng)
  }
}

test "reserved registers hold the same values at every step" (seed: u64) {
  var rng = random.new(seed)
  original = samples.function(edit rng)
  flat = convert(original, Processor { ..eager(12), reserved: [0, 1, 2, 3, 4] }).function
  expect_same_behavior(original, flat, 5, edit rng)
}

test "the pass's output is a sound function for the same processor, and can be converted again" (
  seed: u64,
) {
  var rng = random.new(seed)
  original = samples.function(edit rng)
  once = convert(original, Processor { predicate_count: 6 }).function
  expect Function.new(once.blocks) == once
  expect_same_behavior(original, convert(once, eager(6)).function, 0, edit rng)
}

test "behavior is kept in many nested forks, and many that run out of registers" {
  var rng = random.new(1), nested = 0, starved = 0
  for _ in 0..1000 {
    original = samples.function(edit rng)
    conversion = convert(original, eager(6))
    expect_same_behavior(original, conversion.function, 0, edit rng)
    nested += conversion.changes.count(change => change.branches_removed > 1)
    starved += conversion.kept.count(kept => kept.reason is :too_few_predicates)
  }

  expect nested > 50 and starved > 50
}

test "behavior is kept in many forks that get an exit" {
  set_time_limit(120s)
  var rng = random.new(1), exits = 0
  for _ in 0..5000 {
    original = samples.with_rare_ways(edit rng)
    conversion = convert(original, eager(rng.between(4, 7)))
    if conversion.changes.all(change => change.exit is none) { continue }
    exits += 1
    expect_same_behavior(original, conversion.function, 0, edit rng)
    expect_same_behavior(original, convert(conversion.function, eager(8)).function, 0, edit rng)

    roomy = convert(original, Processor { ..eager(12), reserved: [0, 1, 2, 3, 4] })
    expect_same_behavior(original, roomy.function, 5, edit rng)
    expect_each_instruction_once(original, roomy)
  }

  expect exits > 200
}

test "a null pointer isn't followed, even when the register of the skipped test is stale" {
  conversion = convert(parse("""
    h: p1 = 0 == 0, p0 = r0 >= 0, branch p0 to a else j runs 1 taken 50% missed 50%
    a: r1 = load r0, p1 = r1 >= 0, branch p1 to b else j runs 1 taken 50% missed 50%
    b: r2 = load r1, jump j
    j: return
    """))

  expect conversion.kept.is_empty()
  (pointer, value) = each((-1, 0), (0, 0), (1, 7))
  var state = State { memory: [-1, 2, 7] }
  state.registers[0] = pointer
  state.registers[1] = -1
  _ = simulator.run(conversion.function, edit state, Processor {})
  expect state.registers[2] == value
}

test "a fork of the most blocks that can be allowed is flattened as a whole" {
  profile = "runs 1 taken 99% missed 50%"
  var text = ""
  for at in 0..63 {
    text.add("b{at}: p0 = r0 > {at}, branch p0 to b{at + 1} else end {profile},")
  }

  original = parse(text + "b63: r1 = 1, jump end, end: return")
  conversion = convert(original, eager(64), Limits { max_blocks: 63 })
  expect conversion.changes.map(change => change.branches_removed) == [63]

  var start = State {}
  start.registers[0] = each(0, 1, 31, 62, 63)
  expect trace(conversion.function, start, 0).effects == trace(original, start, 0).effects
}

test "a fork of the most blocks that can be allowed may still have an exit" {
  var text = "b0: p0 = r0 > 0, branch p0 to b1 else end runs 1 taken 50% missed 50%,"
  for at in 1..=63 {
    next: Text = if at == 63 { "end" } else { "b{at + 1}" }
    text.add("b{at}: p0 = r0 == {at}, branch p0 to out else {next} runs 1 taken 0.1% missed 0%,")
  }

  original = parse(text + "end: return, out: r1 = 1, return")
  conversion = convert(original, eager(64), Limits { max_blocks: 63 })
  expect conversion.changes.map(change => (change.branches_removed, change.exit)) == [(64, "out")]

  var start = State {}
  start.registers[0] = each(0, 1, 31, 63, 64)
  expect trace(conversion.function, start, 0).effects == trace(original, start, 0).effects
}

// The proofs only cover a call that returns. The pass would panic if it took a block that has
// another entrance for a side, so these graphs have edges to anywhere, and dead code.
fn any_terminator(number: Int, block_count: Int, taken: Rate) -> Terminator {
  if number == 0 { return :finish }
  if number <= block_count { return :jump(BlockId(number - 1)) }
  pair = number - block_count - 1
  :branch(Branch {
    condition: Condition { predicate: 0 },
    if_true: BlockId(pair / block_count),
    if_false: BlockId(pair % block_count),
    profile: Profile { runs: 1, taken, missed: min(taken, 1 - taken) },
  })
}

fn terminator_count(block_count: Int) -> Int { 1 + block_count + block_count * block_count }

// Block n's branch is taken at rate n, or else half the time.
fn graph(terminators: [Int], rates: [Rate] = []) -> Function {
  Function.new(List.filled_by(terminators.size, at => Block {
    label: "b{at}",
    body: [
      Instruction { operation: :compute(0, :add, :register(0), :constant(i32(at + 1))) },
      Instruction { operation: :compute(1, :remainder, :register(0), :constant(3)) },
      Instruction { operation: :compare(0, :equal, :register(1), :constant(0)) },
    ],
    exit: any_terminator(terminators[at], terminators.size, rates.get(at) else 0.5),
  }))
}

test "every graph of up to four blocks is converted" {
  set_time_limit(120s)
  size = each(1..=4)
  choices = terminator_count(size)
  var changes = 0
  for number in 0..choices.pow(size) {
    terminators = List.filled_by(size, at => number / choices.pow(at) % choices)
    changes += convert(graph(terminators), eager(8)).changes.size
    changes += convert(graph(terminators, [0.5, 0.01, 0.01, 0.01]), eager(8)).changes.size
  }

  expect changes > 0
}

test "behavior is kept in larger graphs whose edges lead anywhere" {
  set_time_limit(120s)
  var rng = random.new(1), nested = 0
  for _ in 0..5000 {
    size = rng.between(5, 8)
    original = graph(List.filled_by(size, _ => rng.below(terminator_count(size))))
    conversion = convert(original, eager(8))
    if conversion.changes.any(change => change.branches_removed > 1) {
      nested += 1
      expect_same_behavior(original, conversion.function, 0, edit rng)
    }
  }

  expect nested > 20
}

test "behavior is kept in such graphs when they have rare ways" {
  set_time_limit(120s)
  var rng = random.new(1), exits = 0
  choices: [Rate; 3] = [0.01, 0.5, 0.99]
  for _ in 0..10_000 {
    size = rng.between(4, 8)
    rates = List.filled_by(size, _ => choices[rng.below(3)])
    original = graph(List.filled_by(size, _ => rng.below(terminator_count(size))), rates)
    conversion = convert(original, eager(8))
    if conversion.changes.any(change => change.exit is not none) {
      exits += 1
      expect_same_behavior(original, conversion.function, 0, edit rng)
    }
  }

  expect exits > 100
}

// The samples name only the first few predicate registers, so logic on a later one is the pass's.
fn own_operations(code: [Instruction]) -> List<Text> {
  named = predicate_set.below(samples.register_count)
  code
    .filter(each => predicate_set.written_by(each).without(named).size() == 0)
    .map(each => "{each.operation}")
    .sorted()
}

// Only the second and later copies of a flattened fork's shared ending may be gone.
fn expect_each_instruction_once(original: Function, conversion: Conversion) {
  blocks = original.blocks
  var found = conversion.function.blocks.flat_map(block => block.body)
  for change in conversion.changes {
    head = find(original.blocks, change.label)
    fork = plain_fork(blocks, head, change.exit.map(label => find(original.blocks, label)))
      else panic("that wasn't a fork")
    ending = plain_ending(blocks, head, fork)
    for _ in 1..ending.blocks.size { found.extend(ending.code) }
  }

  expect own_operations(found) == own_operations(blocks.flat_map(block => block.body))
}

// The claims would allow a second copy of an instruction, if it were always switched off.
test "each instruction is still there exactly once, and the blocks keep their order" (seed: u64) {
  var rng = random.new(seed)
  original = samples.function(edit rng)
  conversion = convert(original, Processor { ..eager(12), reserved: [0, 1, 2, 3] })
  expect_each_instruction_once(original, conversion)

  labels = conversion.function.blocks.map(block => block.label)
  expect original.blocks.map(block => block.label).filter(label => labels.has(label)) == labels
}

test "behavior is kept when sides share their endings, and each ending is there once" {
  set_time_limit(120s)
  var rng = random.new(1), shrunk = 0
  for _ in 0..3000 {
    original = samples.with_shared_endings(samples.with_rare_ways(edit rng), edit rng)
    flat = convert(original, eager(rng.between(4, 7))).function
    expect_same_behavior(original, flat, 0, edit rng)

    conversion = convert(original, Processor { ..eager(12), reserved: [0, 1, 2, 3, 4] })
    expect_same_behavior(original, conversion.function, 5, edit rng)
    expect_each_instruction_once(original, conversion)
    shrunk += Int(instruction_count(conversion.function) < instruction_count(original))
  }

  expect shrunk > 500
}

fn instruction_count(function: Function) -> Int { function.blocks.sum(block => block.body.size) }
