// Turns a fork into straight-line code, in which each instruction has a guard.

part proofs/flatten

import ../code { Block, Condition, Instruction, Predicate }
import ../meaning { Trace }
import ./dependence { Edges, Group, bit }
import ./fork { Fork }
import ./pool { Exhausted, Pool }
import ./predicate_set { PredicateSet }
import ./walk { body_at, test_at, walk }

// A register that's borrowed until the end of a node.
type Loan { predicate: Predicate, last_node: Int }

// Keeps its lists from one fork to the next, so that trying a fork doesn't allocate.
pub type Flattener {
  pub readonly code: List<Instruction> = [],
  pub readonly borrowed: PredicateSet = predicate_set.empty(),
  groups: List<Group> = [],
  guards: List<Condition?> = [],  // One for each group, once some code has defined it.
  loans: List<Loan> = [],
  pool: Pool = Pool.new(predicate_set.empty()),
}
  // A register that's on loan isn't lent again.
  claim every loan in @loans { not @pool.available.has(loan.predicate) }
  claim every later in 0..@loans.size {
    every earlier in 0..later { @loans[earlier].predicate != @loans[later].predicate }
  }

pub fn Flattener.new() -> Flattener { Flattener {} }

// Sets `code` to the instructions that replace the head's branch and the fork's sides. They may
// overwrite the registers in `free`.
pub fn Flattener.flatten(edit self, fork: Fork, blocks: [Block], free: PredicateSet)
    fails Exhausted {
  proved require fork.is_in(blocks)

  // Only the fork's own instructions write a register that isn't free.
  tested claim every instruction in @code {
    predicate_set.written_by(instruction).without(free) == predicate_set.empty()
      or fork.has_instruction(blocks, own => own.operation == instruction.operation)
  }

  @code.clear()
  @borrowed = predicate_set.empty()
  @loans.clear()
  @pool = Pool.new(free)
  dependence.find_groups(fork, blocks, edit @groups)
  @guards.clear()
  @guards.grow_by(@groups.size, none)

  :branch(opening) = blocks[fork.nodes[0].block].exit else panic("a fork opens with a branch")
  opener = opening.condition.predicate
  is_overwritten = fork.has_instruction(blocks, each => predicate_set.written_by(each).has(opener))
  @open(opening.condition, is_overwritten)
  for at in 1..fork.nodes.size {
    group = @groups.find_where(each => each.has(at)) else continue
    guard = @guards[group] else panic("a node comes after the branches that decide it")
    block = blocks[fork.nodes[at].block]
    @add_body(block.body, guard)
    if block.exit is :branch(branch) { @add_branch(at, guard, branch.condition) }
    @end_loans(at)
  }
}

// Defines the guards that depend on the head's branch.
fn Flattener.open(edit self, condition: Condition, is_overwritten: Bool) {
  // The groups that depend on nothing else use the branch's own register, unless a side could
  // change it. Then they share a copy.
  var last_direct_use = 0
  for group in @groups {
    if is_direct(group) { last_direct_use = max(last_direct_use, group.last_member()) }
  }

  var stable = condition
  if last_direct_use > 0 and is_overwritten {
    stable = Condition { predicate: @borrow_until(last_direct_use) }
    @code.push(Instruction { operation: :set(stable.predicate, condition) })
  }

  for at in 0..@groups.size {
    group = @groups[at]
    edge = edge_condition(group.edges, 0, stable) else continue
    if is_direct(group) {
      @guards[at] = edge
    } else {
      @code.push(Instruction { operation: :set(@start_guard(at), edge) })
    }
  }
}

fn is_direct(group: Group) -> Bool { group.edges.sources() == bit(0) }

// Returns when a node's branch follows one of these edges, or none if it never does.
fn edge_condition(edges: Edges, node: Int, condition: Condition) -> Condition? {
  if edges.if_true & bit(node) != 0 { return condition }
  if edges.if_false & bit(node) != 0 { return condition.opposite() }
  none
}

// Adds a block's instructions. One that already has a guard needs both its own and the block's.
fn Flattener.add_body(edit self, body: [Instruction], guard: Condition) {
  proved require not @pool.available.has(guard.predicate)
  proved require every instruction in body {
    predicate_set.named_by(instruction).avoids(@pool.lendable)
      and not predicate_set.written_by(instruction).has(guard.predicate)
  }

  claim if succeeds {
    every start: Trace {
      start.run(@code).agrees(run_if(start.run(old @code), guard, body), @pool.available)
    }
  }

  claim if succeeds { @pool == old @pool }
  claim @loans == old @loans and @groups == old @groups and @guards == old @guards

  // `scratch` holds the block's guard combined with `combined`.
  var scratch: Predicate? = none, combined: Condition? = none
  spec spare = @pool.available
  for at, instruction in body {
    invariant @loans == old @loans and @groups == old @groups and @guards == old @guards
    invariant @pool.lendable == old @pool.lendable
    invariant if scratch is some(predicate) {
      spare.has(predicate) and @pool.available == spare.without(predicate_set.only(predicate))
    } else {
      @pool.available == spare and combined is none
    }

    invariant if combined is some(own) { not spare.has(own.predicate) }
    invariant every start: Trace {
      is_in_step(start.run(@code), start.run(old @code), guard, body[..at], spare)
        and is_combined(start.run(@code), scratch, guard, combined)
    }

    spec var before = @code
    spec had = combined
    operation = instruction.operation
    if instruction.guard is some(own) {
      predicate = scratch else @borrow()
      scratch = predicate
      if combined != own {
        @code.push(Instruction { operation: :both(predicate, guard, own) })
      }

      prove every start: Trace {
        is_in_step(start.run(@code), start.run(old @code), guard, body[..at], spare)
          and is_combined(start.run(@code), predicate, guard, own)
      } by {
        if had != own {
          meaning.runs_one_more(start, before, Instruction {
            operation: :both(predicate, guard, own),
          })

          combining(
            start.run(before),
            start.run(old @code),
            guard,
            body[..at],
            spare,
            predicate,
            own,
          )
        }
      }

      spec before = @code
      combined = own
      @code.push(Instruction { operation, guard: Condition { predicate } })
    } else {
      @code.push(Instruction { operation, guard })
    }

    if combined is some(own) and predicate_set.written_by(instruction).has(own.predicate) {
      combined = none
    }

    spec added = @code[@code.size - 1]
    prove @code == before + [added]
    prove every start: Trace {
      is_in_step(start.run(@code), start.run(old @code), guard, body[..at + 1], spare)
        and is_combined(start.run(@code), scratch, guard, combined)
    } by {
      meaning.runs_one_more(start, before, added)
      guarding(start.run(before), start.run(old @code), guard, body, at, spare, added)
      meaning.step_leaves_alone(start.run(before), added)
    }
  }

  if scratch is some(predicate) { @pool.give_back(predicate) }
}

// Records an inner branch's outcome in the guards that depend on it. It's read here, where the
// branch was, since later blocks may reuse its register. A guard's first definition always runs,
// so that a block whose branch was skipped is switched off.
fn Flattener.add_branch(edit self, node: Int, guard: Condition, condition: Condition) {
  last = @groups.find_last_where(group => group.edges.sources() & bit(node) != 0) else return
  for at in 0..=last {
    edge = edge_condition(@groups[at].edges, node, condition) else continue

    // If this is the last use of the node's own guard, the new one can take over its register.
    if at == last { @end_loans(node) }
    if @guards[at] is some(so_far) {
      @code.push(Instruction { operation: :either(so_far.predicate, so_far, edge), guard })
    } else {
      @code.push(Instruction { operation: :both(@start_guard(at), guard, edge) })
    }
  }
}

// Gives a group a register for its guard.
fn Flattener.start_guard(edit self, group: Size) -> Predicate {
  predicate = @borrow_until(@groups[group].last_member())
  @guards[group] = Condition { predicate }
  predicate
}

fn Flattener.borrow(edit self) -> Predicate {
  claim if succeeds {
    (old @pool.available).has(result) and @pool.lendable.has(result)
  }

  claim if succeeds {
    @pool.available == (old @pool.available).without(predicate_set.only(result))
  }

  claim @pool.lendable == old @pool.lendable

  predicate = @pool.borrow()
  @borrowed = @borrowed.union(predicate_set.only(predicate))
  predicate
}

fn Flattener.borrow_until(edit self, last_node: Int) -> Predicate {
  predicate = @borrow()
  @loans.push(Loan { predicate, last_node })
  predicate
}

fn Flattener.end_loans(edit self, node: Int) {
  claim every predicate: Predicate {
    every last: Int {
      if last > node and (old self).keeps(predicate, last) { @keeps(predicate, last) }
    }
  }

  claim @pool.lendable == old @pool.lendable

  while @loans.find_where(loan => loan.last_node <= node) is some(at) {
    invariant @pool.lendable == old @pool.lendable
    invariant every loan in @loans { (old @loans).has(loan) }
    invariant every predicate: Predicate {
      if @pool.available.has(predicate) {
        (old @pool.available).has(predicate)
          or any loan in old @loans { loan.predicate == predicate and loan.last_node <= node }
      }
    }

    @pool.give_back(@loans.swap_remove(at).predicate)
  }
}
