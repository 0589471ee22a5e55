// Why the flat code does what the fork did.

part of flatten

// Nobody else gets the register until this node has ended.
spec fn Flattener.keeps(self, predicate: Predicate, last_node: Int) -> Bool {
  not @pool.available.has(predicate)
    and every loan in @loans { loan.predicate != predicate or loan.last_node >= last_node }
}

spec fn run_if(start: Trace, guard: Condition, body: [Instruction]) -> Trace {
  if start.holds(guard) { start.run(body) } else { start }
}

// The flat code has done as much of a block as it should have, and hasn't changed the block's
// guard.
spec fn is_in_step(
  flat: Trace,
  entry: Trace,
  guard: Condition,
  done: [Instruction],
  spare: PredicateSet,
) -> Bool {
  flat.agrees(run_if(entry, guard, done), spare) and flat.holds(guard) == entry.holds(guard)
}

spec fn is_combined(
  flat: Trace,
  scratch: Predicate?,
  guard: Condition,
  combined: Condition?,
) -> Bool {
  predicate = scratch else return true
  own = combined else return true
  flat.predicates[predicate] == (flat.holds(guard) and flat.holds(own))
}

proof fn combining(
  flat: Trace,
  entry: Trace,
  guard: Condition,
  done: [Instruction],
  spare: PredicateSet,
  scratch: Predicate,
  own: Condition,
) {
  require is_in_step(flat, entry, guard, done, spare)
  require spare.has(scratch), not spare.has(guard.predicate), not spare.has(own.predicate)

  after = flat.step(Instruction { operation: :both(scratch, guard, own) })
  claim is_in_step(after, entry, guard, done, spare) and is_combined(after, scratch, guard, own)
}

proof fn guarding(
  flat: Trace,
  entry: Trace,
  guard: Condition,
  body: [Instruction],
  at: Int,
  spare: PredicateSet,
  added: Instruction,
) {
  require 0 <= at < body.size, is_in_step(flat, entry, guard, body[..at], spare)
  require predicate_set.read_by(body[at]).avoids(spare)
  require not predicate_set.written_by(body[at]).has(guard.predicate)
  require added.operation == body[at].operation
  require flat.enables(added) == (flat.holds(guard) and flat.enables(body[at]))
  claim is_in_step(flat.step(added), entry, guard, body[..at + 1], spare)

  if flat.holds(guard) {
    prove flat.step(added) == flat.step(body[at])
    prove entry.run(body[..at + 1]) == entry.run(body[..at]).step(body[at])
    meaning.steps_alike(flat, entry.run(body[..at]), body[at], spare)
    meaning.step_leaves_alone(flat, body[at])
  }
}
