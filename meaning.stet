// What code does, for claims to use. None of this is built.
//
// It follows the predicate registers exactly, and only lists the other operations that take effect.
// Those alone decide the general registers, the memory, the calls and any fault. A comparison's
// answer comes from a list, so a claim about every start covers whatever the registers may hold.

import ./code { Block, BlockId, Condition, Instruction, Operation, Predicate, Terminator }
import ./pass/predicate_set { PredicateSet }

pub spec data Trace {
  predicates: [Bool; 64],
  effects: List<Operation>,  // What has taken effect, in order, apart from logic on predicates.
  answers: List<Bool>,       // If effect n is a comparison, item n is its answer.
}

pub spec fn Trace.holds(self, condition: Condition) -> Bool {
  @predicates[condition.predicate] != condition.is_negated
}

pub spec fn Trace.enables(self, instruction: Instruction) -> Bool {
  if instruction.guard is some(guard) { @holds(guard) } else { true }
}

pub spec fn Trace.setting(self, predicate: Predicate, value: Bool) -> Trace {
  var predicates = @predicates
  predicates[predicate] = value
  Trace { ..self, predicates }
}

pub spec fn Trace.perform(self, operation: Operation) -> Trace {
  listed = Trace { ..self, effects: @effects + [operation] }
  match operation {
    :set(to, a) => @setting(to, @holds(a))
    :both(to, a, b) => @setting(to, @holds(a) and @holds(b))
    :either(to, a, b) => @setting(to, @holds(a) or @holds(b))
    :compare(to, _, _, _) => listed.setting(to, @answers.get(@effects.size) else false)
    :move(_, _) | :compute(_, _, _, _) | :load(_, _) | :store(_, _) | :call(_) => listed
  }
}

pub spec fn Trace.step(self, instruction: Instruction) -> Trace {
  if @enables(instruction) { @perform(instruction.operation) } else { self }
}

pub spec fn Trace.run(self, code: [Instruction]) -> Trace {
  if code.size == 0 { self } else { @run(code[..code.size - 1]).step(code[code.size - 1]) }
}

// A run that's about to enter a block, or that has returned if that's none.
pub spec data Place { trace: Trace, block: BlockId? }

pub spec fn Trace.leave(self, terminator: Terminator) -> Place {
  Place {
    trace: self,
    block: terminator.target(terminator is :branch(branch) and @holds(branch.condition)),
  }
}

pub spec fn Place.next(self, blocks: [Block]) -> Place {
  at = @block else return self
  block = blocks.get(at) else return self
  @trace.run(block.body).leave(block.exit)
}

// Where the run is once it has been through this many more blocks.
pub spec fn Place.after(self, blocks: [Block], count: Int) -> Place {
  decreases max(count, 0)

  if count <= 0 { self } else { @after(blocks, count - 1).next(blocks) }
}

// The same has happened in both, and only the ignored registers may differ.
pub spec fn Trace.agrees(self, other: Trace, ignored: PredicateSet) -> Bool {
  @effects == other.effects and @answers == other.answers and every predicate: Predicate {
    ignored.has(predicate) or @predicates[predicate] == other.predicates[predicate]
  }
}

pub spec fn Place.agrees(self, other: Place, ignored: PredicateSet) -> Bool {
  @block == other.block and @trace.agrees(other.trace, ignored)
}

// What these registers hold on entry to the block never makes a difference to the path, to the
// effects or to any other register.
pub spec fn are_dead(registers: PredicateSet, blocks: [Block], block: BlockId) -> Bool {
  opaque

  every a: Trace {
    every b: Trace {
      every count: Int {
        if a.agrees(b, registers) {
          Place { trace: a, block }.after(blocks, count)
            .agrees(Place { trace: b, block }.after(blocks, count), registers)
        }
      }
    }
  }
}

pub proof fn runs_in_turn(start: Trace, first: [Instruction], second: [Instruction]) {
  claim start.run(first + second) == start.run(first).run(second)
}

pub proof fn runs_one_more(start: Trace, code: [Instruction], last: Instruction) {
  claim start.run(code + [last]) == start.run(code).step(last)
}

// An instruction depends on no register but those that `read_by` gives, and changes none but the
// one that `written_by` gives.
pub proof fn steps_alike(a: Trace, b: Trace, instruction: Instruction, ignored: PredicateSet) {
  require a.agrees(b, ignored), predicate_set.read_by(instruction).avoids(ignored)
  claim a.step(instruction).agrees(b.step(instruction), ignored)
  claim if instruction.guard is none {
    a.step(instruction)
      .agrees(b.step(instruction), ignored.without(predicate_set.written_by(instruction)))
  }

  operation = instruction.operation
  prove if operation is :set(_, x) { a.holds(x) == b.holds(x) }
  prove if operation is :both(_, x, y) | :either(_, x, y) {
    a.holds(x) == b.holds(x) and a.holds(y) == b.holds(y)
  }
}

pub proof fn step_leaves_alone(start: Trace, instruction: Instruction) {
  claim start.step(instruction).answers == start.answers
  claim every predicate: Predicate {
    predicate_set.written_by(instruction).has(predicate)
      or start.step(instruction).predicates[predicate] == start.predicates[predicate]
  }
}

pub proof fn runs_alike(a: Trace, b: Trace, code: [Instruction], ignored: PredicateSet) {
  require a.agrees(b, ignored)
  require every instruction in code { predicate_set.read_by(instruction).avoids(ignored) }
  claim a.run(code).agrees(b.run(code), ignored)

  if code.size > 0 {
    rest = code[..code.size - 1]
    runs_alike(a, b, rest, ignored)
    steps_alike(a.run(rest), b.run(rest), code[code.size - 1], ignored)
  }
}

pub proof fn run_leaves_alone(start: Trace, code: [Instruction], predicate: Predicate) {
  require every instruction in code { not predicate_set.written_by(instruction).has(predicate) }
  claim start.run(code).predicates[predicate] == start.predicates[predicate]

  if code.size > 0 {
    rest = code[..code.size - 1]
    run_leaves_alone(start, rest, predicate)
  }
}

pub proof fn moves_in_turn(place: Place, blocks: [Block], first: Int, second: Int) {
  require first >= 0, second >= 0
  decreases second
  claim place.after(blocks, first).after(blocks, second) == place.after(blocks, first + second)

  if second > 0 { moves_in_turn(place, blocks, first, second - 1) }
}
