// What code does, for claims to use. None of this is built.
//
// It follows the predicate registers exactly, and only lists the other operations that take effect.
// Those alone decide the general registers, the memory, the calls and any fault. A comparison's
// answer comes from a list, so a claim about every start covers whatever the registers may hold.

import ./code { Block, Condition, Exit, Instruction, Operation, Predicate }

pub spec data Trace {
  predicates: [Bool; 64],
  effects: List<Operation>,  // What has taken effect, in order, apart from logic on predicates.
  answers: List<Bool>,       // If effect n is a comparison, item n is its answer.
}

pub spec fn Trace.holds(self, condition: Condition) -> Bool {
  @predicates[condition.predicate] != condition.is_negated
}

pub spec fn Trace.enables(self, instruction: Instruction) -> Bool {
  if instruction.guard is some(guard) { @holds(guard) } else { true }
}

pub spec fn Trace.setting(self, predicate: Predicate, value: Bool) -> Trace {
  var predicates = @predicates
  predicates[predicate] = value
  Trace { ..self, predicates }
}

pub spec fn Trace.perform(self, operation: Operation) -> Trace {
  listed = Trace { ..self, effects: @effects + [operation] }
  match operation {
    :set(to, a) => @setting(to, @holds(a))
    :both(to, a, b) => @setting(to, @holds(a) and @holds(b))
    :either(to, a, b) => @setting(to, @holds(a) or @holds(b))
    :compare(to, _, _, _) => listed.setting(to, @answers.get(@effects.size) else false)
    :move(_, _) | :compute(_, _, _, _) | :load(_, _) | :store(_, _) | :call(_) => listed
  }
}

pub spec fn Trace.step(self, instruction: Instruction) -> Trace {
  if @enables(instruction) { @perform(instruction.operation) } else { self }
}

pub spec fn Trace.run(self, code: [Instruction]) -> Trace {
  if code.size == 0 { self } else { @run(code[..code.size - 1]).step(code[code.size - 1]) }
}

pub proof fn runs_in_turn(start: Trace, first: [Instruction], second: [Instruction]) {
  claim start.run(first + second) == start.run(first).run(second)
}
