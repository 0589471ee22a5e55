// Turns a fork into straight-line code, in which each side's instructions have a guard. An ending
// that the sides share comes once, after the rest.
//
// bounds.stet predicts the least that `open`, `add_body` and `add_branch` put in. If you make the
// flat code cheaper, lower those bounds too, or exits that now pay will be skipped.

part proofs/flatten

import ../code { Block, Condition, Instruction, Predicate }
import ../meaning { Trace }
import ./dependence { Edges, Group, bit }
import ./fork { Fork }
import ./pool { Exhausted, Pool }
import ./predicate_set { PredicateSet }
import ./sharing { before_ending, is_shared, own_body, own_body_at }
import ./walk { body_at, passing_the_nodes, test_at, walk }

// A register that's borrowed until the end of a node.
type Loan { predicate: Predicate, last_node: Int }

// Keeps its lists from one fork to the next, so that trying a fork doesn't allocate.
pub type Flattener {
  pub readonly code: List<Instruction> = [],
  pub readonly exit_condition: Condition? = none,
  pub readonly borrowed: PredicateSet = predicate_set.empty(),
  groups: List<Group> = [],
  guards: List<Condition?> = [],  // One for each group, once some code has defined it.
  loans: List<Loan> = [],
  pool: Pool = Pool.new(predicate_set.empty()),
}
  // A register that's on loan isn't lent again.
  claim every loan in @loans { not @pool.available.has(loan.predicate) }
  claim every later in 0..@loans.size {
    every earlier in 0..later { @loans[earlier].predicate != @loans[later].predicate }
  }

pub fn Flattener.new() -> Flattener { Flattener {} }

// None of the fork's instructions or branches names one of these registers.
pub spec fn is_free_in(fork: Fork, blocks: [Block], free: PredicateSet) -> Bool {
  every at in 0..fork.nodes.size {
    (every instruction in body_at(fork, blocks, at) {
      predicate_set.named_by(instruction).avoids(free)
    }) and not (test_at(fork, blocks, at) is some(condition) and free.has(condition.predicate))
  }
}

pub spec fn is_logic_on(instruction: Instruction, registers: PredicateSet) -> Bool {
  instruction.operation is :set(to, _) | :both(to, _, _) | :either(to, _, _) and registers.has(to)
}

pub spec fn is_from(instruction: Instruction, fork: Fork, blocks: [Block]) -> Bool {
  any at in 1..fork.nodes.size {
    any own in body_at(fork, blocks, at) { own.operation == instruction.operation }
  }
}

// Sets `code` to the instructions that replace the head's branch and the fork's sides. They may
// overwrite the registers in `free`. If the fork has an exit, `exit_condition` then says whether to
// leave by it.
pub fn Flattener.flatten(edit self, fork: Fork, blocks: [Block], free: PredicateSet)
    fails Exhausted {
  proved require fork.is_in(blocks)
  proved require is_free_in(fork, blocks, free)

  // From any start, the flat code has the effects that the fork had, in the same order, and leaves
  // the same values in every register that isn't free.
  claim if succeeds {
    every start: Trace {
      start.run(@code).agrees(walk(fork, blocks, start, fork.nodes.size).trace, free)
    }
  }

  // The exit's condition then holds exactly if the fork would have left by it.
  claim if succeeds { (@exit_condition is none) == (fork.exit is none) }
  claim if succeeds and @exit_condition is some(condition) {
    every start: Trace {
      start.run(@code).holds(condition)
        == (walk(fork, blocks, start, fork.nodes.size).position == fork.exit_position())
    }
  }

  // All that it adds to the fork's own instructions is logic that writes a free register.
  claim if succeeds {
    every instruction in @code {
      is_logic_on(instruction, free) or is_from(instruction, fork, blocks)
    }
  }

  // If there's no exit, it ends with the fork's shared ending, just as that was written.
  claim if succeeds and fork.exit is none { sharing.comes_last(@code, fork, blocks) }

  @code.clear()
  @borrowed = predicate_set.empty()
  @loans.clear()
  @pool = Pool.new(free)
  shared = sharing.shared_ending(fork, blocks)
  dependence.find_groups(fork, blocks, shared, edit @groups)
  @guards.clear()
  @guards.grow_by(@groups.size, none)

  :branch(opening) = blocks[fork.nodes[0].block].exit else panic("a fork opens with a branch")
  opener = opening.condition.predicate
  is_overwritten = is_written_early(opener, fork, blocks, shared)
  @open(opening.condition, is_overwritten)

  spec groups = @groups
  proof passing_the_head(self, fork, blocks, shared, opening.condition)
  for at in 1..fork.nodes.size {
    invariant @groups == groups and @pool.lendable == free and @has_registers(at)
    invariant @borrows_all_guards_but(opener, is_overwritten)

    // The code so far does what the earlier nodes do before the ending, and each guard that's still
    // needed holds exactly if one of its edges has been followed.
    invariant @follows(fork, blocks, shared, at)
    invariant every instruction in @code {
      is_logic_on(instruction, free) or is_from(instruction, fork, blocks)
    }

    spec entry = self
    group = @groups.find_where(each => each.has(at)) else {
      proof skipping(self, fork, blocks, shared, at)
      continue
    }

    guard = @guards[group] else panic("a node comes after the branches that decide it")
    block = blocks[fork.nodes[at].block]
    proof reaching(groups, fork, blocks, at, group)
    @add_body(own_body(fork, blocks, at, shared), guard)
    spec middle = self
    if block.exit is :branch(branch) { @add_branch(at, guard, branch.condition) }
    proof passing_a_side(entry, middle, self, fork, blocks, shared, at, group, guard)
    @end_loans(at)
  }

  proof reaching_the_end(self, fork, blocks, shared)
  @exit_condition = if fork.exit is none {
    none
  } else {
    @guards[@groups.size - 1] else panic("an inner branch leads to the exit")
  }

  spec sides = self
  proof sharing.coming_from_a_side(shared, fork, blocks)
  @add_shared_ending(shared)
  proof adding_the_shared_ending(
    sides.code, @code, @exit_condition, fork, blocks, shared, free, sides.pool.available,
  )
}

// Adds the shared ending. Every run that gets to the join would have run it, so it needs a guard
// only if there's an exit.
fn Flattener.add_shared_ending(edit self, shared: [Instruction]) {
  proved require if @exit_condition is some(leaving) { not @pool.available.has(leaving.predicate) }
  proved require every instruction in shared {
    predicate_set.named_by(instruction).avoids(@pool.lendable)
  }

  claim if succeeds {
    every start: Trace {
      has_ended(
        start.run(@code),
        start.run(old @code),
        shared,
        @exit_condition,
        old @pool.available,
      )
    }
  }

  claim if @exit_condition is none { @code == old @code + shared }
  claim @has_added_only(old @code, shared)
  claim @exit_condition == old @exit_condition and @pool.lendable == old @pool.lendable

  if @exit_condition is some(leaving) {
    if not @pool.lendable.has(leaving.predicate) {
      panic("an exit's condition is in a borrowed register")
    }

    @add_body(shared, leaving.opposite())
    prove every start: Trace {
      has_ended(
        start.run(@code),
        start.run(old @code),
        shared,
        @exit_condition,
        old @pool.available,
      )
    } by {
      meaning.run_leaves_alone(start.run(old @code), shared, leaving.predicate)
    }
  } else {
    @code.extend(shared)
  }
}

// Returns whether a side may write the register before the shared ending, when guards still read
// it.
pub inline fn is_written_early(
  predicate: Predicate,
  fork: Fork,
  blocks: [Block],
  shared: [Instruction],
) -> Bool {
  claim result or every at in 1..fork.nodes.size {
    every instruction in own_body_at(fork, blocks, at, shared) {
      not predicate_set.written_by(instruction).has(predicate)
    }
  }

  for at in 1..fork.nodes.size {
    body = own_body(fork, blocks, at, shared)
    if body.any(each => predicate_set.written_by(each).has(predicate)) { return true }
  }

  false
}

// Defines the guards that depend on the head's branch.
fn Flattener.open(edit self, condition: Condition, is_overwritten: Bool) {
  proved require @code.is_empty() and @loans.is_empty() and @pool.available == @pool.lendable
  proved require not @pool.lendable.has(condition.predicate)
  proved require @guards.size == @groups.size and every guard in @guards { guard is none }
  proved require every group in @groups {
    group.edges.if_true & group.edges.if_false == 0 and group.last_member() >= 1
  }

  claim if succeeds {
    every start: Trace { @has_opened(start, condition, @groups.size) }
  }

  claim if succeeds {
    @has_registers(1) and @borrows_all_guards_but(condition.predicate, is_overwritten)
  }

  claim @groups == old @groups and @pool.lendable == old @pool.lendable
  claim @has_added_only(old @code, [])

  // The groups that depend on nothing else use the branch's own register, unless a side could
  // change it. Then they share a copy.
  var last_direct_use = 0
  for at, group in @groups {
    invariant every done in 0..at {
      if is_direct(@groups[done]) { @groups[done].last_member() <= last_direct_use }
    }

    if is_direct(group) { last_direct_use = max(last_direct_use, group.last_member()) }
  }

  var stable = condition
  if last_direct_use > 0 and is_overwritten {
    stable = Condition { predicate: @borrow_until(last_direct_use) }
    @code.push(Instruction { operation: :set(stable.predicate, condition) })
  }

  prove every start: Trace {
    @has_opened(start, condition, 0) and start.run(@code).holds(stable) == start.holds(condition)
  } by {
    meaning.runs_one_more(start, [], Instruction { operation: :set(stable.predicate, condition) })
  }

  for at in 0..@groups.size {
    invariant @groups == old @groups and @pool.lendable == old @pool.lendable
    invariant @has_added_only(old @code, [])
    invariant @has_registers(1) and @borrows_all_guards_but(condition.predicate, is_overwritten)
    invariant @keeps(stable.predicate, last_direct_use)
    invariant every each in 0..@groups.size {
      if @guards[each] is some(guard) {
        each < at and (is_direct(@groups[each]) or guard.predicate != stable.predicate)
      }
    }

    invariant every start: Trace {
      @has_opened(start, condition, at) and start.run(@code).holds(stable) == start.holds(condition)
    }

    spec before = self
    group = @groups[at]
    edge = edge_condition(group.edges, 0, stable) else continue
    if is_direct(group) {
      @guards[at] = edge
    } else {
      @code.push(Instruction { operation: :set(@start_guard(at), edge) })
    }

    prove every start: Trace {
      @has_opened(start, condition, at + 1)
        and start.run(@code).holds(stable) == start.holds(condition)
    } by {
      if not is_direct(group) {
        meaning.runs_one_more(start, before.code, @code[@code.size - 1])
      }
    }
  }
}

fn is_direct(group: Group) -> Bool { group.edges.sources() == bit(0) }

// Returns when a node's branch follows one of these edges, or none if it never does.
fn edge_condition(edges: Edges, node: Int, condition: Condition) -> Condition? {
  claim result
    == if edges.has(node, true) {
      condition
    } else if edges.has(node, false) {
      condition.opposite()
    } else {
      none
    }

  if edges.if_true & bit(node) != 0 { return condition }
  if edges.if_false & bit(node) != 0 { return condition.opposite() }
  none
}

// Adds a block's instructions. One that already has a guard needs both its own and the block's.
fn Flattener.add_body(edit self, body: [Instruction], guard: Condition) {
  proved require not @pool.available.has(guard.predicate)
  proved require every instruction in body {
    predicate_set.named_by(instruction).avoids(@pool.lendable)
      and not predicate_set.written_by(instruction).has(guard.predicate)
  }

  claim if succeeds {
    every start: Trace {
      start.run(@code).agrees(run_if(start.run(old @code), guard, body), @pool.available)
    }
  }

  claim if succeeds { @pool == old @pool }
  claim @has_added_only(old @code, body)
  claim @loans == old @loans and @groups == old @groups and @guards == old @guards

  // `scratch` holds the block's guard combined with `combined`.
  var scratch: Predicate? = none, combined: Condition? = none
  spec spare = @pool.available
  spec job = BodyJob { earlier: @code, body, guard, spare }
  for at, instruction in body {
    invariant @has_added_only(old @code, body)
    invariant if scratch is some(predicate) {
      spare.has(predicate) and @pool.available == spare.without(predicate_set.only(predicate))
    } else {
      @pool.available == spare and combined is none
    }

    invariant keeps_step(@code, job, at, scratch, combined)

    spec var before = @code
    operation = instruction.operation
    if instruction.guard is some(own) {
      predicate = scratch else @borrow()
      scratch = predicate
      if combined != own {
        @code.push(Instruction { operation: :both(predicate, guard, own) })
      }

      proof combining(before, @code, job, at, predicate, combined, own)
      spec before = @code
      combined = own
      @code.push(Instruction { operation, guard: Condition { predicate } })
    } else {
      @code.push(Instruction { operation, guard })
    }

    spec had = combined
    if combined is some(own) and predicate_set.written_by(instruction).has(own.predicate) {
      combined = none
    }

    proof guarding(before, @code, job, at, scratch, had, combined)
  }

  if scratch is some(predicate) { @pool.give_back(predicate) }
}

// Records an inner branch's outcome in the guards that depend on it. It's read here, where the
// branch was, since later blocks may reuse its register. A guard's first definition always runs,
// so that a block whose branch was skipped is switched off.
fn Flattener.add_branch(edit self, node: Int, guard: Condition, condition: Condition) {
  proved require 1 <= node < 64 and @has_registers(node + 1)
  proved require not @pool.available.has(guard.predicate)
    and not @pool.lendable.has(condition.predicate)
  proved require every at in 0..@groups.size {
    if @groups[at].edges.leave(node) {
      awaits(@groups[at], node) and @guards[at]?.predicate != guard.predicate
    }
  }

  claim @groups == old @groups and @pool.lendable == old @pool.lendable
  claim @has_added_only(old @code, [])
  claim if succeeds {
    @has_registers(node + 1) and @has_only_borrowed_since(old self)
  }

  claim if succeeds {
    every start: Trace {
      @has_recorded(old self, start, node, guard, condition, @groups.size)
    }
  }

  last = @groups.find_last_where(group => group.edges.sources() & bit(node) != 0) else return
  for at in 0..last + 1 {
    invariant @has_added_only(old @code, [])
    invariant every next in at..@groups.size { @guards[next] == (old @guards)[next] }
    invariant at > last or not @pool.available.has(guard.predicate)
    invariant every start: Trace {
      @has_recorded(old self, start, node, guard, condition, at)
        and (at > last or start.run(@code).holds(guard) == start.run(old @code).holds(guard))
    }

    edge = edge_condition(@groups[at].edges, node, condition) else continue

    // If this is the last use of the node's own guard, the new one can take over its register.
    if at == last { @end_loans(node) }
    @add_edge(at, guard, edge, proof_only(node + 1))
  }
}

// Switches a group's guard on if `guard` and `edge` both hold.
fn Flattener.add_edge(
  edit self,
  group: Size,
  guard: Condition,
  edge: Condition,
  from: ProofOnly<Int>,
) {
  proved require @has_registers(from) and group < @groups.size
  proved require @groups[group].last_member() >= from and not is_direct(@groups[group])

  claim @groups == old @groups and @pool.lendable == old @pool.lendable
  claim @has_added_only(old @code, [])
  claim if succeeds { @has_registers(from) }
  claim if succeeds {
    @guards[group] is some(own)
      and @guards == (old @guards).with_item_at(group, own)
      and ((old @guards)[group] == own or (old @pool.available).has(own.predicate))
      and every predicate: Predicate {
        if @pool.available.has(predicate) { (old @pool.available).has(predicate) }
      }
  }

  claim if succeeds {
    every start: Trace {
      @has_added(old @code, old @guards, start, group, guard, edge)
    }
  }

  if @guards[group] is some(so_far) {
    @code.push(Instruction { operation: :either(so_far.predicate, so_far, edge), guard })
  } else {
    @code.push(Instruction { operation: :both(@start_guard(group), guard, edge) })
  }
}

// Gives a group a register for its guard.
fn Flattener.start_guard(edit self, group: Size) -> Predicate {
  claim if succeeds {
    @has_lent(old self, result, @groups[group].last_member())
      and @guards == (old @guards).with_item_at(group, Condition { predicate: result })
  }

  claim @groups == old @groups and @code == old @code and @pool.lendable == old @pool.lendable

  predicate = @borrow_until(@groups[group].last_member())
  @guards[group] = Condition { predicate }
  predicate
}

fn Flattener.borrow(edit self) -> Predicate {
  claim if succeeds {
    (old @pool.available).has(result) and @pool.lendable.has(result)
  }

  claim if succeeds {
    @pool.available == (old @pool.available).without(predicate_set.only(result))
  }

  claim @pool.lendable == old @pool.lendable

  predicate = @pool.borrow()
  @borrowed = @borrowed.union(predicate_set.only(predicate))
  predicate
}

fn Flattener.borrow_until(edit self, last_node: Int) -> Predicate {
  claim if succeeds { @has_lent(old self, result, last_node) }
  claim @pool.lendable == old @pool.lendable

  predicate = @borrow()
  @loans.push(Loan { predicate, last_node })
  predicate
}

fn Flattener.end_loans(edit self, node: Int) {
  // It frees the registers whose loans have run out, and none that's needed later.
  claim every loan in old @loans {
    if loan.last_node <= node { @pool.available.has(loan.predicate) }
  }

  claim every predicate: Predicate {
    every last: Int {
      if last > node and (old self).keeps(predicate, last) { @keeps(predicate, last) }
    }
  }

  claim @pool.lendable == old @pool.lendable

  while @loans.find_where(loan => loan.last_node <= node) is some(at) {
    invariant every loan in old @loans { @loans.has(loan) or @pool.available.has(loan.predicate) }

    @pool.give_back(@loans.swap_remove(at).predicate)
  }
}
