// Lower bounds on what a fork with an exit costs once it's flat, which don't need its flat code.
//
// They predict the logic that flatten.stet adds, and the rates that rates.stet gives. An exit is
// skipped if they say that it can't win, so a bound that's too high silently loses good exits,
// while one that's too low only loses time. bounds.tests compares them with the real costs.

import ../code { Block, Condition, Instruction, Rate }
import ../processor { Cycles, Processor }
import ./cost { straight_cost }
import ./flatten
import ./flow { Flow }
import ./fork { Fork, position_count }
import ./sharing { own_body }

// Returns a cost that the flat code and its branch to the exit can't be below.
pub fn least_code_cost(fork: Fork, blocks: [Block], flow: Flow, processor: Processor) -> Cycles {
  proved require fork.is_in(blocks)

  shared = sharing.shared_ending(fork, blocks)
  var total: Cycles = processor.branch + least_body_cost(shared, processor)
  for at in 1..fork.nodes.size {
    total += least_body_cost(own_body(fork, blocks, at, shared), processor)
  }

  total + processor.simple * (
    opening_logic(fork, blocks, shared) + branch_logic(fork, blocks, flow, shared)
  )
}

// `Flattener.add_body` keeps every instruction, and adds logic wherever their own guard changes.
fn least_body_cost(body: [Instruction], processor: Processor) -> Cycles {
  straight_cost(body, processor) + processor.simple * guard_changes(body)
}

// Counts the instructions whose own guard isn't the last one before them.
fn guard_changes(body: [Instruction]) -> Int {
  var count = 0, last: Condition? = none
  for instruction in body {
    if instruction.guard is none or instruction.guard == last { continue }
    last = instruction.guard
    count += 1
  }

  count
}

// `Flattener.open` copies the head's condition if a side overwrites it.
fn opening_logic(fork: Fork, blocks: [Block], shared: [Instruction]) -> Int {
  :branch(opening) = blocks[fork.nodes[0].block].exit else panic("a fork opens with a branch")
  Int(flatten.is_written_early(opening.condition.predicate, fork, blocks, shared))
}

// `Flattener.add_branch` adds logic for each way to the exit, and for each way of an inner branch
// that's the only entrance to some instructions.
fn branch_logic(fork: Fork, blocks: [Block], flow: Flow, shared: [Instruction]) -> Int {
  var count = 0, is_after_a_branch = [false; position_count]
  for at in 1..fork.nodes.size {
    node = fork.nodes[at]
    needs_a_guard = is_after_a_branch[at]
      and not own_body(fork, blocks, at, shared).is_empty()
      and flow.entrance_count(node.block) == 1
    count += Int(fork.leads_to_exit(at)) + Int(needs_a_guard)
    if node.if_true != node.if_false {
      (is_after_a_branch[node.if_true], is_after_a_branch[node.if_false]) = (true, true)
    }
  }

  count
}

// Returns a cost that the wrong guesses of the branch to the exit can't be below. It follows
// `rates.exit_profile`, but rounds down at each branch, which is far quicker than being exact.
pub fn least_penalty(fork: Fork, blocks: [Block], processor: Processor) -> Cycles {
  // The penalty, times how often each node is reached.
  var weights = [Cycles(0); position_count], missed: Cycles = 0
  weights[0] = processor.penalty
  for at, node in fork.nodes {
    :branch(branch) = blocks[node.block].exit else {
      weights[node.if_true] += weights[at]
      continue
    }

    profile = branch.profile else panic("every branch has a profile")
    weights[node.if_true] += portion(weights[at], profile.taken)
    weights[node.if_false] += portion(weights[at], 1 - profile.taken)
    if fork.leads_to_exit(at) { missed += portion(weights[at], profile.missed) }
  }

  min(max(missed, weights[fork.exit_position()]), processor.penalty)
}

fn portion(cycles: Cycles, rate: Rate) -> Cycles {
  cycles.mul(rate, :floor) else panic("a rate is at most 1")
}
