// Runs code, which defines what each instruction means. It also counts cycles, and measures the
// rates that the pass needs.

pub module

import ./code {
  Address, BlockId, Condition, Function, Instruction, Operand, Operator, Profile, Rate, Relation,
  Share,
}
import ./meaning { Trace }
import ./processor { Cycles, Processor }

pub data State {
  registers: [Int; 256] = [0; 256],
  predicates: [Bool; 64] = [false; 64],
  memory: List<Int> = [],
  calls: List<u32> = [],  // There are no outside routines here, so a call is only recorded.
}

pub type Fault = bad_address(Int) | division_by_zero

Fault is Shown {
  fn text(self) -> Text {
    match self {
      :bad_address(address) => "there's no memory at address {address}"
      :division_by_zero => "division by zero"
    }
  }
}

pub fn State.holds(self, condition: Condition) -> Bool {
  @predicates[condition.predicate] != condition.is_negated
}

// The trace that starts in this state, and has the right answer if the instruction is a comparison.
spec fn State.trace_for(self, instruction: Instruction) -> Trace {
  answer =
    instruction.operation is :compare(_, relation, a, b) and compare(relation, @value(a), @value(b))
  Trace { predicates: @predicates, effects: [], answers: [answer] }
}

pub fn State.execute(edit self, instruction: Instruction) fails Fault {
  spec expected = (old self).trace_for(instruction).step(instruction)

  // It does what meaning.stet says, which is what the claims about the pass go by. An instruction
  // that isn't listed there as an effect can't fault, and changes nothing but a predicate register.
  claim if succeeds { @predicates == expected.predicates }
  claim if expected.effects.is_empty() {
    succeeds and identical(self, State { ..old self, predicates: @predicates })
  }

  claim if instruction.guard is some(guard)
      and (old self).predicates[guard.predicate] == guard.is_negated {
    succeeds and identical(self, old self)
  }

  if instruction.guard is some(guard) and not @holds(guard) { return }
  match instruction.operation {
    :move(to, a) => @registers[to] = @value(a)
    :compute(to, operator, a, b) => @registers[to] = compute(operator, @value(a), @value(b))
    :load(to, address) => @registers[to] = @memory[@locate(address)]
    :store(address, a) => @memory[@locate(address)] = @value(a)
    :compare(to, relation, a, b) => @predicates[to] = compare(relation, @value(a), @value(b))
    :set(to, a) => @predicates[to] = @holds(a)
    :both(to, a, b) => @predicates[to] = @holds(a) and @holds(b)
    :either(to, a, b) => @predicates[to] = @holds(a) or @holds(b)
    :call(routine) => @calls.push(routine)
  }
}

// Returns the state after an instruction, and its fault if it has one.
fn State.after(self, instruction: Instruction) -> (State, Fault?) {
  var state = copy self
  state.execute(instruction) catch fault { return (state, fault) }
  (state, none)
}

// What an effect does to the rest of the machine depends neither on its guard nor on the predicate
// registers. So two runs that have the same effects compute the same values, and fault alike.
pub proof fn effects_decide_the_rest(a: State, b: State, first: Instruction, second: Instruction) {
  require a.registers == b.registers and a.memory == b.memory and a.calls == b.calls
  require a.trace_for(first).step(first).effects == b.trace_for(second).step(second).effects

  x = a.after(first)
  y = b.after(second)

  claim x.0.registers == y.0.registers and x.0.memory == y.0.memory and x.0.calls == y.0.calls
  claim x.1 == y.1
}

fn State.value(self, operand: Operand) -> Int {
  match operand {
    :register(register) => @registers[register]
    :constant(value) => value
  }
}

fn State.locate(self, address: Address) -> Size {
  at = @value(address.base) +% @value(address.offset)
  if not 0 <= at < @memory.size { fail Fault.bad_address(at) }
  at
}

fn compute(operator: Operator, a: Int, b: Int) -> Int {
  if operator is :divide | :remainder and b == 0 { fail Fault.division_by_zero }
  match operator {
    :add => a +% b
    :subtract => a -% b
    :multiply => a *% b
    :divide => if b == -1 { 0 -% a } else { a / b }
    :remainder => if b == -1 { 0 } else { a % b }
    :bit_and => a & b
    :bit_or => a | b
    :bit_xor => a ^ b
    :shift_left => a <<% (b & 63)
    :shift_right => a >> (b & 63)
  }
}

table compare(relation: Relation, a: Int, b: Int) -> Bool {
  :equal     | _ | _ => a == b
  :not_equal | _ | _ => a != b
  :less      | _ | _ => a < b
  :at_most   | _ | _ => a <= b
  :greater   | _ | _ => a > b
  :at_least  | _ | _ => a >= b
}

// What has been measured in one or more calls of a function.
pub type Run {
  pub readonly cycles: Cycles = 0,
  pub readonly branches: Size = 0,
  pub readonly misses: Size = 0,
  histories: List<History>,  // One for each block.
}
  claim @misses <= @branches and every history in @histories { history.runs <= @branches }

// Each branch has its own two-bit counter, and is guessed to be taken when that's 2 or 3.
type Counter = Int where 0 <= it <= 3

type History { counter: Counter = 1, runs: Size = 0, taken: Size = 0, missed: Size = 0 }
  claim @taken <= @runs and @missed <= @runs

// Returns whether the guess was wrong.
fn History.record(edit self, is_taken: Bool) -> Bool {
  proved require @runs < 1 << 56
  claim @runs == old @runs + 1

  is_missed = is_taken != (@counter >= 2)
  @counter = if is_taken { min(@counter + 1, 3) } else { max(@counter - 1, 0) }
  @runs += 1
  @taken += Int(is_taken)
  @missed += Int(is_missed)
  is_missed
}

const default_max_blocks = 100_000_000

pub data StillRunning { max_blocks: Size }

StillRunning is Shown {
  fn text(self) -> Text {
    "the function hadn't returned after max_blocks ({@max_blocks}) blocks"
  }
}

// The run's cycles don't fit in a Cycles.
pub data TooManyCycles {}

TooManyCycles is Shown {
  fn text(self) -> Text {
    "the run took more cycles than can be counted (about 9 trillion)"
  }
}

// A run can't go on with a function that has a different number of blocks.
pub data DifferentFunction { earlier_blocks: Size, blocks: Size }

DifferentFunction is Shown {
  fn text(self) -> Text {
    size = @blocks.with_noun("block", "blocks")
    "this function has {size}, but the one that was run earlier had {@earlier_blocks}"
  }
}

fn Run.spend(edit self, cycles: Cycles) {
  @cycles = @cycles.checked_add(cycles) else fail TooManyCycles {}
}

// Runs a function until it returns, and at first guesses that no branch is taken. If it fails, the
// state shows how far it got.
pub fn run(
  function: Function,
  edit state: State,
  processor: Processor,
  max_blocks: Size = default_max_blocks,
) -> Run fails Fault | StillRunning | TooManyCycles {
  claim never panics

  fresh = Run { histories: List.filled(function.blocks.size, History {}) }
  fresh.with_call(function, edit state, processor, max_blocks)
}

// Calls the same function again, in any state, with the guesses that the earlier calls have left.
// The measurements are then those of all the calls. If it fails, the state shows how far it got.
pub fn Run.go_on(
  edit self,
  function: Function,
  edit state: State,
  processor: Processor,
  max_blocks: Size = default_max_blocks,
) fails Fault | StillRunning | TooManyCycles | DifferentFunction {
  claim never panics
  claim if fails { identical(self, old self) }
  claim if function.blocks.size != (old @histories).size {
    fails DifferentFunction and identical(state, old state)
  }

  if function.blocks.size != @histories.size {
    fail DifferentFunction { earlier_blocks: @histories.size, blocks: function.blocks.size }
  }

  // The branches of all the calls have to fit in a Size, as one call's do.
  limit = min(max_blocks, (1 << 56) - @branches)
  self = (copy self).with_call(function, edit state, processor, limit)
}

// Returns the measurements after one more call.
fn Run.with_call(
  take self,
  function: Function,
  edit state: State,
  processor: Processor,
  max_blocks: Size,
) -> Run {
  proved require @histories.size == function.blocks.size and @branches + max_blocks <= 1 << 56
  claim never panics

  var at: BlockId = 0
  for done in 0..max_blocks {
    invariant @branches <= old @branches + done

    block = function.blocks[at]
    for instruction in block.body {
      state.execute(instruction)
      @spend(processor.cost_of(instruction.operation))
    }

    match block.exit {
      :finish => return self
      :jump(target) => at = target
      :branch(branch) => {
        is_taken = state.holds(branch.condition)
        @branches += 1
        @spend(processor.branch)
        if @histories[at].record(is_taken) {
          @misses += 1
          @spend(processor.penalty)
        }

        at = if is_taken { branch.if_true } else { branch.if_false }
      }
    }
  }

  fail StillRunning { max_blocks }
}

// Gives each branch of the function that was run the profile that it had in all the calls so far,
// in place of any that it has.
pub fn Run.annotate(self, edit function: Function) {
  require function.blocks.size == @histories.size

  for at, history in @histories {
    if function.blocks[at].exit is not :branch(_) { continue }
    taken = rate(history.taken, history.runs)
    missed = rate(history.missed, history.runs)
    function.set_profile(BlockId(at), Profile { runs: history.runs, taken, missed })
  }
}

fn rate(count: Size, runs: Size) -> Rate {
  if runs == 0 { return 0 }
  Share.from_ratio(count, runs, :half_even) else panic("a branch's counts are at most its runs")
}
