// Why the flat code does what the fork did.

part of flatten

// Nobody else gets the register until this node has ended.
spec fn Flattener.keeps(self, predicate: Predicate, last_node: Int) -> Bool {
  not @pool.available.has(predicate)
    and every loan in @loans { loan.predicate != predicate or loan.last_node >= last_node }
}

spec fn run_if(start: Trace, guard: Condition, body: [Instruction]) -> Trace {
  if start.holds(guard) { start.run(body) } else { start }
}

// A block that's being added after the `earlier` code. The `spare` registers aren't on loan.
spec data BodyJob {
  earlier: List<Instruction>,
  body: List<Instruction>,
  guard: Condition,
  spare: PredicateSet,
}

// The code has done what the block's first instructions should, and hasn't changed the block's
// guard. The scratch register holds that guard together with `combined`.
spec fn is_in_step(
  flat: Trace,
  start: Trace,
  job: BodyJob,
  count: Int,
  scratch: Predicate?,
  combined: Condition?,
) -> Bool {
  entry = start.run(job.earlier)
  0 <= count <= job.body.size
    and flat.agrees(run_if(entry, job.guard, job.body[..count]), job.spare)
    and flat.holds(job.guard) == entry.holds(job.guard)
    and if scratch is some(predicate) and combined is some(own) {
      flat.predicates[predicate] == (flat.holds(job.guard) and flat.holds(own))
    } else {
      true
    }
}

spec fn keeps_step(
  code: [Instruction],
  job: BodyJob,
  count: Int,
  scratch: Predicate?,
  combined: Condition?,
) -> Bool {
  every start: Trace {
    is_in_step(start.run(code), start, job, count, scratch, combined)
  }
}

proof fn combining(
  before: [Instruction],
  after: [Instruction],
  job: BodyJob,
  at: Int,
  scratch: Predicate,
  had: Condition?,
  own: Condition,
) {
  added = Instruction { operation: :both(scratch, job.guard, own) }

  require keeps_step(before, job, at, scratch, had)
  require job.spare.has(scratch),
    not job.spare.has(job.guard.predicate),
    not job.spare.has(own.predicate)
  require after == if had == own { before } else { before + [added] }

  claim every start: Trace { is_in_step(start.run(after), start, job, at, scratch, own) }
}

proof fn guarding(
  before: [Instruction],
  after: [Instruction],
  job: BodyJob,
  at: Int,
  scratch: Predicate?,
  had: Condition?,
  combined: Condition?,
) {
  require 0 <= at < job.body.size, keeps_step(before, job, at, scratch, had)

  own = job.body[at]
  written = predicate_set.written_by(own)

  require predicate_set.named_by(own).avoids(job.spare), not written.has(job.guard.predicate)
  require if scratch is some(predicate) { job.spare.has(predicate) }
  require if combined is some(still) { had == still and not written.has(still.predicate) }
  require if own.guard is none {
    after == before + [Instruction { ..own, guard: job.guard }]
  } else {
    had == own.guard
      and scratch is some(predicate)
      and after == before + [Instruction { ..own, guard: Condition { predicate } }]
  }

  claim every start: Trace {
    is_in_step(start.run(after), start, job, at + 1, scratch, combined)
  } by {
    (flat, entry, added) = (start.run(before), start.run(job.earlier), after[after.size - 1])
    if flat.holds(job.guard) {
      meaning.steps_alike(flat, entry.run(job.body[..at]), own, job.spare)
      meaning.step_leaves_alone(flat, own)
    }
  }
}

spec fn Flattener.has_lent(self, before: Flattener, lent: Predicate, last_node: Int) -> Bool {
  before.pool.available.has(lent)
    and @pool.lendable.has(lent)
    and @pool.available == before.pool.available.without(predicate_set.only(lent))
    and @keeps(lent, last_node)
    and every predicate: Predicate {
      every last: Int {
        if before.keeps(predicate, last) { @keeps(predicate, last) }
      }
    }
}

// Each guard that a node from here on will need still has its register. Only the guards that depend
// on the head alone can share one, and those are never written.
spec fn Flattener.has_registers(self, from: Int) -> Bool {
  @guards.size == @groups.size and every at in 0..@groups.size {
    if @groups[at].last_member() >= from and @guards[at] is some(guard) {
      @keeps(guard.predicate, @groups[at].last_member())
        and (is_direct(@groups[at]) or @has_own_register(at, guard, from))
    }
  }
}

spec fn Flattener.has_own_register(self, group: Int, guard: Condition, from: Int) -> Bool {
  @pool.lendable.has(guard.predicate)
    and not guard.is_negated
    and every other in 0..min(@groups.size, @guards.size) {
      if other != group and @groups[other].last_member() >= from and @guards[other] is some(its) {
        its.predicate != guard.predicate
      }
    }
}

spec fn Flattener.borrows_all_guards_but(self, opener: Predicate, is_overwritten: Bool) -> Bool {
  every each in @guards {
    if each is some(guard) {
      @pool.lendable.has(guard.predicate) or guard.predicate == opener and not is_overwritten
    }
  }
}

spec fn Flattener.has_only_borrowed_since(self, before: Flattener) -> Bool {
  @guards.size == before.guards.size and every at in 0..@guards.size {
    if @guards[at] is some(guard) {
      before.guards[at] == guard or @pool.lendable.has(guard.predicate)
    }
  }
}

spec fn is_on(trace: Trace, guards: [Condition?], group: Int) -> Bool {
  0 <= group < guards.size and guards[group] is some(guard) and trace.holds(guard)
}

// The first `count` guards say whether the head's branch followed one of their edges.
spec fn Flattener.has_opened(self, start: Trace, condition: Condition, count: Int) -> Bool {
  flat = start.run(@code)
  flat.agrees(start, @pool.lendable) and every at in 0..@groups.size {
    is_on(flat, @guards, at) == (at < count and @groups[at].edges.has(0, start.holds(condition)))
  }
}

// The first `count` guards have been switched on if a side's branch followed one of their edges.
spec fn Flattener.has_recorded(
  self,
  before: Flattener,
  start: Trace,
  node: Int,
  guard: Condition,
  condition: Condition,
  count: Int,
) -> Bool {
  entry = start.run(before.code)
  flat = start.run(@code)
  flat.agrees(entry, @pool.lendable) and every at in 0..@groups.size {
    if @groups[at].last_member() > node {
      is_on(flat, @guards, at)
        == (is_on(entry, before.guards, at)
          or at < count
            and entry.holds(guard)
            and @groups[at].edges.has(node, entry.holds(condition)))
    }
  }
}

spec fn Flattener.has_added(
  self,
  code: [Instruction],
  guards: [Condition?],
  start: Trace,
  group: Int,
  guard: Condition,
  edge: Condition,
) -> Bool {
  entry = start.run(code)
  flat = start.run(@code)
  0 <= group < @guards.size
    and @guards[group] is some(own)
    and flat.agrees(entry, predicate_set.only(own.predicate))
    and flat.holds(own) == (is_on(entry, guards, group) or entry.holds(guard) and entry.holds(edge))
}

// The group's guard is needed after this node, and can be written there.
spec fn awaits(group: Group, node: Int) -> Bool {
  group.last_member() > node
    and not is_direct(group)
    and not (group.edges.has(node, true) and group.edges.has(node, false))
}

// The flat code has done what the first `count` nodes do before the shared ending, and each guard
// that's still needed holds exactly if one of its edges has been followed.
spec fn Flattener.follows_from(
  self,
  start: Trace,
  fork: Fork,
  blocks: [Block],
  shared: [Instruction],
  count: Int,
) -> Bool {
  flat = start.run(@code)
  now = walk(fork, blocks, start, count)
  rest = before_ending(fork, blocks, shared, start, count)
  flat.agrees(rest, @pool.lendable) and every at in 0..@groups.size {
    if @groups[at].last_member() >= count {
      is_on(flat, @guards, at) == @groups[at].edges.meet(now.followed)
    }
  }
}

spec fn Flattener.follows(
  self,
  fork: Fork,
  blocks: [Block],
  shared: [Instruction],
  count: Int,
) -> Bool {
  opaque

  every start: Trace { @follows_from(start, fork, blocks, shared, count) }
}

proof fn passing_the_head(
  flattener: Flattener,
  fork: Fork,
  blocks: [Block],
  shared: [Instruction],
  condition: Condition,
) {
  require test_at(fork, blocks, 0) == condition
  require every start: Trace {
    flattener.has_opened(start, condition, flattener.groups.size)
  }

  claim flattener.follows(fork, blocks, shared, 1)

  prove every start: Trace { flattener.follows_from(start, fork, blocks, shared, 1) } by {
    now = walk(fork, blocks, start, 1)
    prove flattener.has_opened(start, condition, flattener.groups.size)
    prove before_ending(fork, blocks, shared, start, 1) == start
    prove now.followed == Edges {}.adding(0, start.holds(condition))
  }
}

// What a node's turn does to a walk, whether the node runs or not.
proof fn taking_a_turn(fork: Fork, blocks: [Block], start: Trace, at: Int, groups: [Group]) {
  require 0 <= at < fork.nodes.size <= 64

  was = walk(fork, blocks, start, at)
  now = walk(fork, blocks, start, at + 1)
  claim now.trace
    == if was.position == at { was.trace.run(body_at(fork, blocks, at)) } else { was.trace }
  claim every group in groups {
    group.edges.meet(now.followed)
      == (group.edges.meet(was.followed)
        or was.position == at
          and test_at(fork, blocks, at) is some(condition)
          and group.edges.has(at, now.trace.holds(condition)))
  } by {
    dependence.meeting_one_more(group.edges, was.followed, at, true)
    dependence.meeting_one_more(group.edges, was.followed, at, false)
  }
}

proof fn skipping(
  flattener: Flattener,
  fork: Fork,
  blocks: [Block],
  shared: [Instruction],
  at: Int,
) {
  require 1 <= at < fork.nodes.size <= 64, flattener.follows(fork, blocks, shared, at)
  require own_body_at(fork, blocks, at, shared).is_empty()
  require every group in flattener.groups { not group.edges.leave(at) }
  claim flattener.follows(fork, blocks, shared, at + 1)

  prove every start: Trace { flattener.follows_from(start, fork, blocks, shared, at + 1) } by {
    taking_a_turn(fork, blocks, start, at, flattener.groups)
  }
}

// A node's own group doesn't depend on its branch, and those that do are needed later.
proof fn reaching(groups: [Group], fork: Fork, blocks: [Block], at: Int, own: Int) {
  require 1 <= at < 64, 0 <= own < groups.size, groups[own].has(at)
  require every group in groups { group.is_sound(fork, blocks) }
  claim groups[own].last_member() >= at and not groups[own].edges.leave(at)
  claim groups[own].edges.lead_to(at, fork, blocks, at)
  claim every group in groups {
    if group.edges.leave(at) { awaits(group, at) }
  }
}

proof fn passing_a_side(
  entry: Flattener,
  middle: Flattener,
  after: Flattener,
  fork: Fork,
  blocks: [Block],
  shared: [Instruction],
  at: Int,
  own: Int,
  guard: Condition,
) {
  free = entry.pool.lendable
  body = own_body_at(fork, blocks, at, shared)

  require fork.is_in(blocks), is_shared(shared, fork, blocks)
  require 1 <= at < fork.nodes.size <= 64, is_free_in(fork, blocks, free)
  require entry.has_registers(at), entry.follows(fork, blocks, shared, at)
  require 0 <= own < entry.groups.size, entry.guards[own] == guard
  require entry.groups[own].last_member() >= at,
    entry.groups[own].edges.lead_to(at, fork, blocks, at)
  require every each in entry.guards {
    if each is some(its) {
      every instruction in body { not predicate_set.written_by(instruction).has(its.predicate) }
    }
  }

  require every start: Trace {
    start.run(middle.code).agrees(run_if(start.run(entry.code), guard, body), entry.pool.available)
  }

  require middle.guards == entry.guards, after.groups == entry.groups, after.pool.lendable == free
  require if test_at(fork, blocks, at) is some(condition) {
    every start: Trace {
      after.has_recorded(middle, start, at, guard, condition, after.groups.size)
    }
  } else {
    after.code == middle.code and after.guards == middle.guards
  }

  claim after.follows(fork, blocks, shared, at + 1)

  prove every start: Trace { after.follows_from(start, fork, blocks, shared, at + 1) } by {
    was = walk(fork, blocks, start, at)
    now = walk(fork, blocks, start, at + 1)
    first = start.run(entry.code)
    second = start.run(middle.code)
    prove entry.follows_from(start, fork, blocks, shared, at)
    prove first.holds(guard) == (was.position == at)
    taking_a_turn(fork, blocks, start, at, entry.groups)
    sharing.ending_last(fork, blocks, shared, start, at)
    sharing.staying_in_the_body(fork, blocks, at, shared)
    rest = before_ending(fork, blocks, shared, start, at + 1)
    prove if was.position == at and test_at(fork, blocks, at) is not none { now.trace == rest }
    meaning.runs_alike(first, before_ending(fork, blocks, shared, start, at), body, free)
    prove second.agrees(run_if(first, guard, body), entry.pool.available)
    prove second.agrees(rest, free)
    prove every each in 0..entry.groups.size {
      if entry.groups[each].last_member() >= at {
        is_on(second, entry.guards, each) == is_on(first, entry.guards, each)
      }
    } by {
      if entry.guards[each] is some(its) { meaning.run_leaves_alone(first, body, its.predicate) }
    }
  }
}

// After the last node, the code has done all that the fork does before the shared ending, and the
// exit's guard is its condition.
proof fn reaching_the_end(
  flattener: Flattener,
  fork: Fork,
  blocks: [Block],
  shared: [Instruction],
) {
  size = fork.nodes.size

  require size <= 64, flattener.follows(fork, blocks, shared, size)
  require every group in flattener.groups { group.is_sound(fork, blocks) }

  claim every start: Trace {
    start.run(flattener.code)
      .agrees(before_ending(fork, blocks, shared, start, size), flattener.pool.lendable)
  }

  claim if flattener.groups.last() is some(group) and group.is_exit() {
    every start: Trace {
      is_on(start.run(flattener.code), flattener.guards, flattener.groups.size - 1)
        == (walk(fork, blocks, start, size).position == fork.exit_position())
    }
  }
}

// The shared ending has been run unless the exit's condition held, and that condition is as it was.
spec fn has_ended(
  flat: Trace,
  entry: Trace,
  shared: [Instruction],
  exit_condition: Condition?,
  spare: PredicateSet,
) -> Bool {
  leaving = exit_condition else return flat == entry.run(shared)
  flat.agrees(run_if(entry, leaving.opposite(), shared), spare)
    and flat.holds(leaving) == entry.holds(leaving)
}

// With the shared ending, the code has done all that the fork does.
proof fn adding_the_shared_ending(
  before: [Instruction],
  after: [Instruction],
  exit_condition: Condition?,
  fork: Fork,
  blocks: [Block],
  shared: [Instruction],
  free: PredicateSet,
  spare: PredicateSet,
) {
  size = fork.nodes.size

  require fork.is_in(blocks), is_shared(shared, fork, blocks), spare.is_within(free)
  require every instruction in shared { predicate_set.named_by(instruction).avoids(free) }
  require (exit_condition is none) == (fork.exit is none)
  require every start: Trace {
    start.run(before).agrees(before_ending(fork, blocks, shared, start, size), free)
  }

  require if exit_condition is some(leaving) {
    every start: Trace {
      start.run(before).holds(leaving)
        == (walk(fork, blocks, start, size).position == fork.exit_position())
    }
  }

  require every start: Trace {
    has_ended(start.run(after), start.run(before), shared, exit_condition, spare)
  }

  claim every start: Trace {
    start.run(after).agrees(walk(fork, blocks, start, size).trace, free)
  } by {
    passing_the_nodes(fork, blocks, start, size)
    sharing.ending_last(fork, blocks, shared, start, size)
    meaning.runs_alike(
      start.run(before),
      before_ending(fork, blocks, shared, start, size),
      shared,
      free,
    )
  }
}

// What's new in the code is logic on a borrowed register, or comes from this block.
spec fn Flattener.has_added_only(self, before: [Instruction], body: [Instruction]) -> Bool {
  every instruction in @code {
    before.has(instruction)
      or is_logic_on(instruction, @pool.lendable)
      or any own in body { own.operation == instruction.operation }
  }
}
