// Why the flat code does what the fork did.

part of flatten

// Nobody else gets the register until this node has ended.
spec fn Flattener.keeps(self, predicate: Predicate, last_node: Int) -> Bool {
  not @pool.available.has(predicate)
    and every loan in @loans { loan.predicate != predicate or loan.last_node >= last_node }
}

spec fn run_if(start: Trace, guard: Condition, body: [Instruction]) -> Trace {
  if start.holds(guard) { start.run(body) } else { start }
}

// The flat code has done as much of a block as it should have, and hasn't changed the block's
// guard.
spec fn is_in_step(
  flat: Trace,
  entry: Trace,
  guard: Condition,
  done: [Instruction],
  spare: PredicateSet,
) -> Bool {
  flat.agrees(run_if(entry, guard, done), spare) and flat.holds(guard) == entry.holds(guard)
}

spec fn is_combined(
  flat: Trace,
  scratch: Predicate?,
  guard: Condition,
  combined: Condition?,
) -> Bool {
  predicate = scratch else return true
  own = combined else return true
  flat.predicates[predicate] == (flat.holds(guard) and flat.holds(own))
}

proof fn combining(
  flat: Trace,
  entry: Trace,
  guard: Condition,
  done: [Instruction],
  spare: PredicateSet,
  scratch: Predicate,
  own: Condition,
) {
  require is_in_step(flat, entry, guard, done, spare)
  require spare.has(scratch), not spare.has(guard.predicate), not spare.has(own.predicate)

  after = flat.step(Instruction { operation: :both(scratch, guard, own) })
  claim is_in_step(after, entry, guard, done, spare) and is_combined(after, scratch, guard, own)
}

proof fn guarding(
  flat: Trace,
  entry: Trace,
  guard: Condition,
  body: [Instruction],
  at: Int,
  spare: PredicateSet,
  added: Instruction,
) {
  require 0 <= at < body.size, is_in_step(flat, entry, guard, body[..at], spare)
  require predicate_set.read_by(body[at]).avoids(spare)
  require not predicate_set.written_by(body[at]).has(guard.predicate)
  require added.operation == body[at].operation
  require flat.enables(added) == (flat.holds(guard) and flat.enables(body[at]))
  claim is_in_step(flat.step(added), entry, guard, body[..at + 1], spare)

  if flat.holds(guard) {
    prove flat.step(added) == flat.step(body[at])
    prove entry.run(body[..at + 1]) == entry.run(body[..at]).step(body[at])
    meaning.steps_alike(flat, entry.run(body[..at]), body[at], spare)
    meaning.step_leaves_alone(flat, body[at])
  }
}

spec fn Flattener.has_lent(self, before: Flattener, lent: Predicate, last_node: Int) -> Bool {
  before.pool.available.has(lent)
    and @pool.lendable.has(lent)
    and @pool.available == before.pool.available.without(predicate_set.only(lent))
    and @keeps(lent, last_node)
    and every predicate: Predicate {
      every last: Int {
        if before.keeps(predicate, last) { @keeps(predicate, last) }
      }
    }
}

// Each guard that a node from here on will need still has its register. Only the guards that depend
// on the head alone can share one, and those are never written.
spec fn Flattener.has_registers(self, from: Int) -> Bool {
  @guards.size == @groups.size and every at in 0..@groups.size {
    if @groups[at].last_member() >= from and @guards[at] is some(guard) {
      @keeps(guard.predicate, @groups[at].last_member())
        and (is_direct(@groups[at]) or @has_own_register(at, guard, from))
    }
  }
}

spec fn Flattener.has_own_register(self, group: Int, guard: Condition, from: Int) -> Bool {
  @pool.lendable.has(guard.predicate)
    and not guard.is_negated
    and every other in 0..min(@groups.size, @guards.size) {
      if other != group and @groups[other].last_member() >= from and @guards[other] is some(its) {
        its.predicate != guard.predicate
      }
    }
}

spec fn Flattener.borrows_all_guards_but(self, opener: Predicate, is_overwritten: Bool) -> Bool {
  every each in @guards {
    if each is some(guard) {
      @pool.lendable.has(guard.predicate) or guard.predicate == opener and not is_overwritten
    }
  }
}

spec fn Flattener.has_only_borrowed_since(self, before: Flattener) -> Bool {
  @guards.size == before.guards.size and every at in 0..@guards.size {
    if @guards[at] is some(guard) {
      before.guards[at] == guard or @pool.lendable.has(guard.predicate)
    }
  }
}

spec fn is_on(trace: Trace, guards: [Condition?], group: Int) -> Bool {
  0 <= group < guards.size and guards[group] is some(guard) and trace.holds(guard)
}

// The first `count` guards say whether the head's branch followed one of their edges.
spec fn Flattener.has_opened(self, start: Trace, condition: Condition, count: Int) -> Bool {
  flat = start.run(@code)
  flat.agrees(start, @pool.lendable) and every at in 0..@groups.size {
    is_on(flat, @guards, at) == (at < count and @groups[at].edges.has(0, start.holds(condition)))
  }
}

// The first `count` guards have been switched on if a side's branch followed one of their edges.
spec fn Flattener.has_recorded(
  self,
  before: Flattener,
  start: Trace,
  node: Int,
  guard: Condition,
  condition: Condition,
  count: Int,
) -> Bool {
  entry = start.run(before.code)
  flat = start.run(@code)
  flat.agrees(entry, @pool.lendable) and every at in 0..@groups.size {
    if @groups[at].last_member() > node {
      is_on(flat, @guards, at)
        == (is_on(entry, before.guards, at)
          or at < count
            and entry.holds(guard)
            and @groups[at].edges.has(node, entry.holds(condition)))
    }
  }
}

spec fn Flattener.has_added(
  self,
  code: [Instruction],
  guards: [Condition?],
  start: Trace,
  group: Int,
  guard: Condition,
  edge: Condition,
) -> Bool {
  entry = start.run(code)
  flat = start.run(@code)
  0 <= group < @guards.size
    and @guards[group] is some(own)
    and flat.agrees(entry, predicate_set.only(own.predicate))
    and flat.holds(own) == (is_on(entry, guards, group) or entry.holds(guard) and entry.holds(edge))
}

// The group's guard is needed after this node, and can be written there.
spec fn awaits(group: Group, node: Int) -> Bool {
  group.last_member() > node
    and not is_direct(group)
    and not (group.edges.has(node, true) and group.edges.has(node, false))
}

// The flat code has done what the first `count` nodes do, and each guard that's still needed holds
// exactly if one of its edges has been followed.
spec fn Flattener.follows_from(
  self,
  start: Trace,
  fork: Fork,
  blocks: [Block],
  count: Int,
) -> Bool {
  flat = start.run(@code)
  now = walk(fork, blocks, start, count)
  flat.agrees(now.trace, @pool.lendable) and every at in 0..@groups.size {
    if @groups[at].last_member() >= count {
      is_on(flat, @guards, at) == @groups[at].edges.meet(now.followed)
    }
  }
}

spec fn Flattener.follows(self, fork: Fork, blocks: [Block], count: Int) -> Bool {
  opaque

  every start: Trace { @follows_from(start, fork, blocks, count) }
}

proof fn following_alike(a: Flattener, b: Flattener, fork: Fork, blocks: [Block], count: Int) {
  require a.code == b.code
    and a.groups == b.groups
    and a.guards == b.guards
    and a.pool.lendable == b.pool.lendable
  require a.follows(fork, blocks, count)
  claim b.follows(fork, blocks, count)

  prove every start: Trace { b.follows_from(start, fork, blocks, count) } by {
    unfold a.follows(fork, blocks, count)
    prove a.follows_from(start, fork, blocks, count)
  }
}

proof fn passing_the_head(flattener: Flattener, fork: Fork, blocks: [Block], condition: Condition) {
  require test_at(fork, blocks, 0) == condition
  require every start: Trace {
    flattener.has_opened(start, condition, flattener.groups.size)
  }

  claim flattener.follows(fork, blocks, 1)

  prove every start: Trace { flattener.follows_from(start, fork, blocks, 1) } by {
    now = walk(fork, blocks, start, 1)
    prove flattener.has_opened(start, condition, flattener.groups.size)
    prove now.trace == start and now.followed == Edges {}.adding(0, start.holds(condition))
    prove every group in flattener.groups {
      group.edges.meet(now.followed) == group.edges.has(0, start.holds(condition))
    }
  }
}

// What a node's turn does to a walk, whether the node runs or not.
proof fn taking_a_turn(fork: Fork, blocks: [Block], start: Trace, at: Int, groups: [Group]) {
  require 0 <= at < fork.nodes.size <= 64

  was = walk(fork, blocks, start, at)
  now = walk(fork, blocks, start, at + 1)
  claim now.trace
    == if was.position == at { was.trace.run(body_at(fork, blocks, at)) } else { was.trace }
  claim every group in groups {
    group.edges.meet(now.followed)
      == (group.edges.meet(was.followed)
        or was.position == at
          and test_at(fork, blocks, at) is some(condition)
          and group.edges.has(at, now.trace.holds(condition)))
  } by {
    dependence.meeting_one_more(group.edges, was.followed, at, true)
    dependence.meeting_one_more(group.edges, was.followed, at, false)
  }
}

proof fn skipping(flattener: Flattener, fork: Fork, blocks: [Block], at: Int) {
  require 1 <= at < fork.nodes.size <= 64, flattener.follows(fork, blocks, at)
  require body_at(fork, blocks, at).is_empty()
  require every group in flattener.groups { not group.edges.leave(at) }
  claim flattener.follows(fork, blocks, at + 1)

  prove every start: Trace { flattener.follows_from(start, fork, blocks, at + 1) } by {
    unfold flattener.follows(fork, blocks, at)
    prove flattener.follows_from(start, fork, blocks, at)
    taking_a_turn(fork, blocks, start, at, flattener.groups)
  }
}

proof fn has_a_last_member(group: Group, fork: Fork, blocks: [Block]) {
  require group.is_sound(fork, blocks)
  claim group.last_member() >= 1 and group.edges.decide(group.last_member(), fork, blocks)
  claim every node in 0..64 {
    if has_bit(group.members, node) { node <= group.last_member() }
  }

  prove has_bit(group.members, group.last_member())
}

// A node's own group doesn't depend on its branch, and those that do are needed later.
proof fn reaching(groups: [Group], fork: Fork, blocks: [Block], at: Int, own: Int) {
  require 1 <= at < 64, 0 <= own < groups.size, groups[own].has(at)
  require every group in groups { group.is_sound(fork, blocks) }
  claim groups[own].last_member() >= at and not groups[own].edges.leave(at)
  claim groups[own].edges.lead_to(at, fork, blocks, at)
  claim every group in groups {
    if group.edges.leave(at) { awaits(group, at) }
  } by {
    has_a_last_member(group, fork, blocks)
  }

  prove has_bit(groups[own].members, at)

  has_a_last_member(groups[own], fork, blocks)
}

proof fn passing_a_side(
  entry: Flattener,
  middle: Flattener,
  after: Flattener,
  fork: Fork,
  blocks: [Block],
  at: Int,
  own: Int,
  guard: Condition,
) {
  free = entry.pool.lendable
  body = body_at(fork, blocks, at)

  require 1 <= at < fork.nodes.size <= 64, is_free_in(fork, blocks, free)
  require entry.has_registers(at), entry.follows(fork, blocks, at)
  require 0 <= own < entry.groups.size, entry.guards[own] == guard
  require entry.groups[own].last_member() >= at,
    entry.groups[own].edges.lead_to(at, fork, blocks, at)
  require every each in entry.guards {
    if each is some(its) {
      every instruction in body { not predicate_set.written_by(instruction).has(its.predicate) }
    }
  }

  require every start: Trace {
    start.run(middle.code).agrees(run_if(start.run(entry.code), guard, body), entry.pool.available)
  }

  require middle.guards == entry.guards, after.groups == entry.groups, after.pool.lendable == free
  require if test_at(fork, blocks, at) is some(condition) {
    every start: Trace {
      after.has_recorded(middle, start, at, guard, condition, after.groups.size)
    }
  } else {
    after.code == middle.code and after.guards == middle.guards
  }

  claim after.follows(fork, blocks, at + 1)

  prove every start: Trace { after.follows_from(start, fork, blocks, at + 1) } by {
    was = walk(fork, blocks, start, at)
    now = walk(fork, blocks, start, at + 1)
    first = start.run(entry.code)
    second = start.run(middle.code)
    unfold entry.follows(fork, blocks, at)
    unfold entry.groups[own].edges.lead_to(at, fork, blocks, at)
    prove entry.follows_from(start, fork, blocks, at)
    prove first.holds(guard) == (was.position == at)
    taking_a_turn(fork, blocks, start, at, entry.groups)
    meaning.runs_alike(first, was.trace, body, free)
    prove second.agrees(run_if(first, guard, body), entry.pool.available)
    prove second.agrees(now.trace, free)
    prove every each in 0..entry.groups.size {
      if entry.groups[each].last_member() >= at {
        is_on(second, entry.guards, each) == is_on(first, entry.guards, each)
      }
    } by {
      if entry.guards[each] is some(its) { meaning.run_leaves_alone(first, body, its.predicate) }
    }

    prove second.holds(guard) == (was.position == at)
    if test_at(fork, blocks, at) is some(condition) {
      prove after.has_recorded(middle, start, at, guard, condition, after.groups.size)
      prove second.holds(condition) == now.trace.holds(condition)
    }
  }
}

// What's new in the code is logic on a borrowed register, or comes from this block.
spec fn Flattener.has_added_only(self, before: [Instruction], body: [Instruction]) -> Bool {
  every instruction in @code {
    before.has(instruction)
      or is_logic_on(instruction, @pool.lendable)
      or any own in body { own.operation == instruction.operation }
  }
}
