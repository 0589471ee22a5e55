// Why the function that `convert` returns keeps the rules, given that each of its forks does.

part of ifconvert

// Where a block goes, once the absorbed ones have been removed.
spec fn position(fates: [Fate], at: Int) -> Int {
  decreases max(at, 0)
  claim 0 <= result <= max(at, 0)

  if not 0 < at <= fates.size { return 0 }
  position(fates, at - 1) + if fates[at - 1] is :absorbed { 0 } else { 1 }
}

spec fn survives(fates: [Fate], at: Int) -> Bool {
  0 <= at < fates.size and fates[at] is not :absorbed
}

spec fn are_new_ids(new_ids: [BlockId?], fates: [Fate]) -> Bool {
  new_ids.size == fates.size and every at in 0..fates.size {
    if new_ids[at] is some(id) { survives(fates, at) and id == position(fates, at) }
  }
}

spec fn has_moved(new: BlockId, old_id: BlockId, fates: [Fate]) -> Bool {
  survives(fates, old_id) and new == position(fates, old_id)
}

spec fn is_renumbered(new: Terminator, original: Terminator, fates: [Fate]) -> Bool {
  match original {
    :finish => new is :finish
    :jump(target) => new is :jump(moved) and has_moved(moved, target, fates)
    :branch(branch) => new is :branch(moved)
      and moved.condition == branch.condition
      and moved.profile == branch.profile
      and has_moved(moved.if_true, branch.if_true, fates)
      and has_moved(moved.if_false, branch.if_false, fates)
  }
}

spec fn body_after(block: Block, fate: Fate) -> [Instruction] {
  if fate is :flattened(replacement) { block.body + replacement.code } else { block.body }
}

spec fn terminator_after(block: Block, fate: Fate) -> Terminator {
  if fate is :flattened(replacement) { replacement.terminator } else { block.exit }
}

spec fn is_filled_in(new: Block, original: Block, fate: Fate) -> Bool {
  new.label == original.label
    and new.body == body_after(original, fate)
    and new.exit == terminator_after(original, fate)
}

spec fn is_rewritten_at(new: [Block], original: [Block], fates: [Fate], at: Int) -> Bool {
  require 0 <= at < fates.size, fates.size == original.size

  new.get(position(fates, at)) is some(block)
    and block.label == original[at].label
    and block.body == body_after(original[at], fates[at])
    and is_renumbered(block.exit, terminator_after(original[at], fates[at]), fates)
}

spec fn is_rewritten(new: [Block], original: [Block], fates: [Fate]) -> Bool {
  fates.size == original.size
    and new.size == position(fates, fates.size)
    and survives(fates, 0)
    and every at in 0..fates.size {
      if survives(fates, at) { is_rewritten_at(new, original, fates, at) }
    }
}

spec fn lists_the_changes(changes: [Change], fates: [Fate], count: Int) -> Bool {
  (every at in 0..min(count, fates.size) {
    if fates[at] is :flattened(replacement) { changes.has(replacement.change) }
  })
    and every change in changes {
      any at in 0..fates.size {
        fates[at] is :flattened(replacement) and replacement.change == change
      }
    }
}

// The block that ends up at a position, of the first `count`.
spec fn origin(fates: [Fate], new: Int, count: Int) -> Int {
  require 0 <= count <= fates.size, 0 <= new < position(fates, count)
  decreases count
  claim result < count and survives(fates, result) and position(fates, result) == new

  if new < position(fates, count - 1) { origin(fates, new, count - 1) } else { count - 1 }
}

proof fn staying_well_formed(new: [Block], original: [Block], fates: [Fate]) {
  require is_rewritten(new, original, fates), code.are_well_formed(original)
  claim code.are_well_formed(new)

  prove is_rewritten_at(new, original, fates, 0)
  prove every at in 0..new.size { new[at].exit.leads_below(new.size) } by {
    prove is_rewritten_at(new, original, fates, origin(fates, at, fates.size))
    prove every each in 0..fates.size {
      if survives(fates, each) { position(fates, each) < new.size }
    }
  }

  prove every later in 0..new.size {
    every earlier in 0..later { new[earlier].label != new[later].label }
  } by {
    (a, b) = (origin(fates, earlier, fates.size), origin(fates, later, fates.size))
    prove is_rewritten_at(new, original, fates, a) and is_rewritten_at(new, original, fates, b)
    prove original[a].label != original[b].label
  }
}

// What one block of the new code does, with blocks numbered as they were in the original.
spec fn leap(place: Place, original: [Block], fates: [Fate]) -> Place {
  at = place.block else return place
  if at >= min(original.size, fates.size) { return place }
  place.trace.run(body_after(original[at], fates[at]))
    .leave(terminator_after(original[at], fates[at]))
}

spec fn leaps(place: Place, original: [Block], fates: [Fate], count: Int) -> Place {
  decreases max(count, 0)

  if count <= 0 {
    place
  } else {
    leap(leaps(place, original, fates, count - 1), original, fates)
  }
}

// How many of the original's blocks a leap stands for.
spec fn leap_length(place: Place, original: [Block], fates: [Fate]) -> Int {
  opaque

  claim 1 <= result <= 64

  at = place.block else return 1
  if at >= min(original.size, fates.size) { return 1 }
  :flattened(replacement) = fates[at] else return 1
  flattened = replacement.origin.fork
  if not flattened.is_in(original) { return 1 }
  walk.blocks_run(flattened, original, place.trace.run(original[at].body), flattened.nodes.size)
}

spec fn total_length(place: Place, original: [Block], fates: [Fate], count: Int) -> Int {
  decreases max(count, 0)
  claim max(count, 0) <= result <= 64 * max(count, 0)

  if count <= 0 { return 0 }
  total_length(place, original, fates, count - 1)
    + leap_length(leaps(place, original, fates, count - 1), original, fates)
}

spec fn is_borrowable(spare: PredicateSet, processor: Processor) -> Bool {
  every predicate: Predicate {
    spare.has(predicate) == rules.may_borrow(predicate, processor)
  }
}

// However far the original goes on after a leap, it can't tell that from its own blocks, since they
// differ only in registers that are dead.
proof fn leaping_once(
  place: Place,
  function: Function,
  fates: [Fate],
  processor: Processor,
  spare: PredicateSet,
  more: Int,
) {
  original = function.blocks

  require planner.are_right(fates, original, processor), is_borrowable(spare, processor)
  require 0 <= more <= 1 << 62

  length = leap_length(place, original, fates)
  claim leap(place, original, fates)
    .after(original, more)
    .agrees(place.after(original, length + more), spare)

  meaning.moves_in_turn(place, original, length, more)
  if place.block is some(at) and at < fates.size and fates[at] is :flattened(replacement) {
    flat = replacement.origin
    start = place.trace.run(original[at].body)
    a = start.run(flat.code)
    end = walk.walk(flat.fork, original, start, flat.fork.nodes.size)
    (b, next) = (end.trace, flat.fork.block_at(end.position))
    meaning.runs_in_turn(place.trace, original[at].body, flat.code)
    walk.follows_the_blocks(flat.fork, original, place.trace, flat.fork.nodes.size)
    prove leap(place, original, fates) == Place { trace: a, block: next }
    prove place.after(original, length) == Place { trace: b, block: next }
    prove a.agrees(b, flat.free)
    prove are_dead(flat.free, original, next)
    prove leap(place, original, fates)
      .after(original, more)
      .agrees(place.after(original, length).after(original, more), flat.free)
  }
}

proof fn leaping(
  entry: Place,
  function: Function,
  fates: [Fate],
  processor: Processor,
  spare: PredicateSet,
  count: Int,
  more: Int,
) {
  original = function.blocks

  require planner.are_right(fates, original, processor), is_borrowable(spare, processor)
  require count >= 0, more >= 0, more + 64 * count <= 1 << 62
  decreases count

  claim leaps(entry, original, fates, count)
    .after(original, more)
    .agrees(entry.after(original, total_length(entry, original, fates, count) + more), spare)

  if count > 0 {
    before = leaps(entry, original, fates, count - 1)
    leaping_once(before, function, fates, processor, spare, more)
    leaping(
      entry,
      function,
      fates,
      processor,
      spare,
      count - 1,
      leap_length(before, original, fates) + more,
    )
  }
}

spec fn is_moved_place(new: Place, original: Place, fates: [Fate]) -> Bool {
  new.trace == original.trace
    and if original.block is some(at) {
      new.block is some(moved) and has_moved(moved, at, fates)
    } else {
      new.block is none
    }
}

proof fn leaps_are_the_new_code(
  new: [Block],
  original: [Block],
  fates: [Fate],
  start: Trace,
  count: Int,
) {
  require is_rewritten(new, original, fates), count >= 0
  decreases count

  entry = Place { trace: start, block: 0 }
  claim is_moved_place(entry.after(new, count), leaps(entry, original, fates, count), fates)

  if count > 0 {
    leaps_are_the_new_code(new, original, fates, start, count - 1)
  }
}

proof fn behaving_alike(new: [Block], function: Function, fates: [Fate], processor: Processor) {
  original = function.blocks

  require is_rewritten(new, original, fates), planner.are_right(fates, original, processor)

  claim rules.behaves_alike(new, original, processor)

  spare = facts.borrowable(processor)
  prove every start: Trace {
    every count: Size {
      any steps in count..64 * count + 1 {
        entry = Place { trace: start, block: 0 }
        rules.are_level(
          entry.after(new, count),
          new,
          entry.after(original, steps),
          original,
          processor,
        )
      }
    }
  } by {
    entry = Place { trace: start, block: 0 }
    leaping(entry, function, fates, processor, spare, count, 0)
    leaps_are_the_new_code(new, original, fates, start, count)
  }
}

proof fn placing(new: [Block], original: [Block], fates: [Fate], processor: Processor, at: Int) {
  require is_rewritten(new, original, fates), planner.are_right(fates, original, processor)
  require survives(fates, at)
  claim new.get(position(fates, at)) is some(block)
    and block.label == original[at].label
    and original[at].body.is_prefix_of(block.body)
    and if fates[at] is :flattened(replacement) {
      rules.is_flattened(block, replacement.change, new, original, processor)
    } else {
      rules.is_untouched(block, new, original)
    }
}

proof fn accounting(
  new: [Block],
  changes: [Change],
  original: [Block],
  fates: [Fate],
  processor: Processor,
) {
  require is_rewritten(new, original, fates), planner.are_right(fates, original, processor)
  require lists_the_changes(changes, fates, fates.size)

  claim every at in 0..new.size {
    rules.is_untouched(new[at], new, original) or any change in changes {
      rules.is_flattened(new[at], change, new, original, processor)
    }
  } by {
    placing(new, original, fates, processor, origin(fates, at, fates.size))
  }

  claim every change in changes {
    any block in new { rules.is_flattened(block, change, new, original, processor) }
  }

  claim every at in 0..original.size {
    if rules.has_call(original[at].body) {
      any block in new {
        block.label == original[at].label and original[at].body.is_prefix_of(block.body)
      }
    }
  }
}
