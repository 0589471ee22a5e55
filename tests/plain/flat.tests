// Says plainly whether the rules let a fork be flattened, and what its flat code then has.

import ../../code { Block, BlockId, Condition, Instruction, Predicate }
import ../../pass/flatten { Flattener }
import ../../pass/helpers { fork_at, may_read }
import ../../pass/order
import ../../pass/predicate_set
import ../jobs { Job }
import ./forks { PlainFork, has_call, plain_ending, plain_fork }

fn names(block: Block, predicate: Predicate) -> Bool {
  block.exit is :branch(branch) and branch.condition.predicate == predicate
    or block.body.any(
      each => each.guard?.predicate == predicate or match each.operation {
        :compare(to, _, _, _) => to == predicate
        :set(to, a) => [to, a.predicate].has(predicate)
        :both(to, a, b) | :either(to, a, b) => [to, a.predicate, b.predicate].has(predicate)
        else => false
      }
    )
}

fn free_count(job: Job, opener: Predicate, fork: PlainFork) -> Int {
  blocks = job.function.blocks
  var count = 0
  for number in 0..job.processor.predicate_count {
    predicate = Predicate(number)
    var seen = Set<BlockId>()
    is_busy = predicate == opener
      or job.processor.reserved.has(predicate)
      or fork.sides.any(at => names(blocks[at], predicate))
      or may_read(blocks, BlockId(fork.join), predicate, edit seen)
      or fork.exit is some(exit) and may_read(blocks, BlockId(exit), predicate, edit seen)
    count += Int(not is_busy)
  }

  count
}

fn is_too_large(job: Job, fork: PlainFork) -> Bool {
  fork.sides.size > job.limits.max_blocks
    or fork.sides.sum(at => job.function.blocks[at].body.size) > job.limits.max_instructions
}

pub fn is_kept_for_a_call(job: Job, head: Int) -> Bool {
  blocks = job.function.blocks
  whole = plain_fork(blocks, head) else return false
  not is_too_large(job, whole) and has_call(blocks, whole)
}

// Returns a fork's flat code, or none if the rules keep it whatever it costs.
pub fn flat_code(job: Job, head: Int, fork: PlainFork) -> List<Instruction>? {
  blocks = job.function.blocks
  :branch(branch) = blocks[head].exit else return none
  if (try branch.profile).runs == 0 or is_too_large(job, fork) { return none }
  if has_call(blocks, fork) { return none }
  for at in fork.sides {
    if blocks[at].exit is :branch(inner) and inner.profile is none { return none }
  }

  ending = plain_ending(blocks, head, fork)
  var cut = copy blocks
  for at in ending.blocks {
    cut[at].body.truncate(blocks[at].body.size - ending.code.size)
  }

  // Only the flat code before the ending comes from the pass, which is given all the registers that
  // it wants. So do the orders that it may come in, each of which has to have as much logic.
  var flattener = Flattener.new()
  plenty = predicate_set.below(64).without(predicate_set.below(8))
  found = fork_at(job.function, BlockId(head), fork.exit.map(exit => BlockId(exit)))
  flattener.flatten(found, cut, plenty)
  var last = copy ending.code, needed = flattener.borrowed.size()
  size = flattener.code.size
  for other in order.alternatives(found, cut) {
    flattener.flatten(other, cut, plenty)
    expect flattener.code.size == size
    needed = min(needed, flattener.borrowed.size())
  }

  if flattener.exit_condition is some(leaving) {
    last = guarded(ending.code, leaving.opposite())
    if ending.code.any(each => each.guard is not none) { needed = max(needed, 2) }
  }

  if needed > free_count(job, branch.condition.predicate, fork) { return none }
  flattener.code + last
}

// Puts code under a guard. That's combined with an instruction's own in p63, unless it's there
// already.
fn guarded(body: [Instruction], guard: Condition) -> List<Instruction> {
  var code = List<Instruction>(), combined: Condition? = none
  for instruction in body {
    if instruction.guard is some(own) {
      if combined != own { code.push(Instruction { operation: :both(63, guard, own) }) }
      combined = own
      code.push(Instruction { ..instruction, guard: Condition { predicate: 63 } })
    } else {
      code.push(Instruction { ..instruction, guard })
    }

    if combined is some(own) and predicate_set.written_by(instruction).has(own.predicate) {
      combined = none
    }
  }

  code
}
