// Why a register that's not in a live set can be overwritten.

part of liveness

// Registers that aren't in a block's live set are dead there.
pub proof fn the_rest_are_dead(
  blocks: [Block],
  usages: [Usage],
  flow: Flow,
  live: [PredicateSet],
  block: BlockId,
  registers: PredicateSet,
) {
  require is_analysis_of(blocks, usages, flow, live),
    block < blocks.size,
    registers.avoids(live[block])
  claim are_dead(registers, blocks, block)

  prove every a: Trace {
    every b: Trace {
      every count: Int {
        if a.agrees(b, registers) {
          Place { trace: a, block }.after(blocks, count)
            .agrees(Place { trace: b, block }.after(blocks, count), registers)
        }
      }
    }
  } by {
    if a.agrees(b, registers) {
      staying_alike(
        blocks,
        usages,
        flow,
        live,
        Place { trace: a, block },
        Place { trace: b, block },
        registers,
        count,
      )
    }
  }
}

pub spec fn is_analysis_of(
  blocks: [Block],
  usages: [Usage],
  flow: Flow,
  live: [PredicateSet],
) -> Bool {
  usages.size == blocks.size
    and code.lead_to_each_other(blocks)
    and flow.has_every_edge(blocks)
    and is_settled(live, usages, flow)
    and every at in 0..blocks.size { usages[at].describes(blocks[at]) }
}

spec fn are_alike(a: Place, b: Place, live: [PredicateSet], ignored: PredicateSet) -> Bool {
  a.agrees(b, ignored)
    and if a.block is some(at) {
      at < live.size and a.trace.agrees(b.trace, ignored.without(live[at]))
    } else {
      true
    }
}

proof fn staying_alike(
  blocks: [Block],
  usages: [Usage],
  flow: Flow,
  live: [PredicateSet],
  a: Place,
  b: Place,
  ignored: PredicateSet,
  count: Int,
) {
  require is_analysis_of(blocks, usages, flow, live), are_alike(a, b, live, ignored)
  decreases max(count, 0)
  claim are_alike(a.after(blocks, count), b.after(blocks, count), live, ignored)

  if count > 0 {
    staying_alike(blocks, usages, flow, live, a, b, ignored, count - 1)
    moving_alike(
      blocks,
      usages,
      flow,
      live,
      a.after(blocks, count - 1),
      b.after(blocks, count - 1),
      ignored,
    )
  }
}

proof fn moving_alike(
  blocks: [Block],
  usages: [Usage],
  flow: Flow,
  live: [PredicateSet],
  a: Place,
  b: Place,
  ignored: PredicateSet,
) {
  require is_analysis_of(blocks, usages, flow, live), are_alike(a, b, live, ignored)
  claim are_alike(a.next(blocks), b.next(blocks), live, ignored)

  if a.block is some(at) {
    block = blocks[at]
    usage = usages[at]
    dead = ignored.without(live[at])
    (x, y) = (a.trace.run(block.body), b.trace.run(block.body))
    prove usage.needed.avoids(dead)
    prove x.agrees(y, dead.without(usage.replaced))
    is_true = block.exit is :branch(branch) and x.holds(branch.condition)
    prove x.leave(block.exit).block == y.leave(block.exit).block
    if block.exit.target(is_true) is some(target) {
      prove target < blocks.size and flow.has_edge(at, target)
      prove flows_back(live, usages, at, target)
    }
  }
}

proof fn reading_one_more(
  body: [Instruction],
  at: Int,
  needed: PredicateSet,
  replaced: PredicateSet,
  now_needed: PredicateSet,
  now_replaced: PredicateSet,
) {
  require 0 <= at < body.size, depends_only_on(body[..at], needed, replaced)
  require needed.is_within(now_needed),
    predicate_set.read_by(body[at]).is_within(now_needed.union(replaced))
  require now_replaced
    == if body[at].guard is none {
      replaced.union(predicate_set.written_by(body[at]))
    } else {
      replaced
    }

  claim depends_only_on(body[..at + 1], now_needed, now_replaced)

  prove every a: Trace {
    every b: Trace {
      every ignored: PredicateSet {
        if a.agrees(b, ignored) and now_needed.avoids(ignored) {
          a.run(body[..at + 1]).agrees(b.run(body[..at + 1]), ignored.without(now_replaced))
        }
      }
    }
  } by {
    if a.agrees(b, ignored) and now_needed.avoids(ignored) {
      prove needed.avoids(ignored)
      meaning.steps_alike(a.run(body[..at]), b.run(body[..at]), body[at], ignored.without(replaced))
    }
  }
}

proof fn needing_more(
  body: [Instruction],
  needed: PredicateSet,
  more: PredicateSet,
  replaced: PredicateSet,
) {
  require depends_only_on(body, needed, replaced), needed.is_within(more)
  claim depends_only_on(body, more, replaced)

  prove every ignored: PredicateSet {
    if more.avoids(ignored) { needed.avoids(ignored) }
  }
}
