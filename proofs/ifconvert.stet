// Why the function that `convert` returns keeps the rules, given that each of its forks does.

part of ifconvert

// Where a block goes, once the absorbed ones have been removed.
spec fn position(fates: [Fate], at: Int) -> Int {
  decreases max(at, 0)
  claim 0 <= result <= max(at, 0)

  if not 0 < at <= fates.size { return 0 }
  position(fates, at - 1) + if fates[at - 1] is :absorbed { 0 } else { 1 }
}

spec fn survives(fates: [Fate], at: Int) -> Bool {
  0 <= at < fates.size and fates[at] is not :absorbed
}

spec fn are_new_ids(new_ids: [BlockId?], fates: [Fate]) -> Bool {
  new_ids.size == fates.size and every at in 0..fates.size {
    if new_ids[at] is some(id) { survives(fates, at) and id == position(fates, at) }
  }
}

spec fn has_moved(new: BlockId, old_id: BlockId, fates: [Fate]) -> Bool {
  survives(fates, old_id) and new == position(fates, old_id)
}

spec fn is_renumbered(new: Exit, original: Exit, fates: [Fate]) -> Bool {
  match original {
    :finish => new is :finish
    :jump(target) => new is :jump(moved) and has_moved(moved, target, fates)
    :branch(branch) => new is :branch(moved)
      and moved.condition == branch.condition
      and moved.profile == branch.profile
      and has_moved(moved.if_true, branch.if_true, fates)
      and has_moved(moved.if_false, branch.if_false, fates)
  }
}

spec fn body_after(block: Block, fate: Fate) -> [Instruction] {
  if fate is :flattened(replacement) { block.body + replacement.code } else { block.body }
}

spec fn exit_after(block: Block, fate: Fate) -> Exit {
  if fate is :flattened(replacement) { :jump(replacement.join) } else { block.exit }
}

spec fn is_filled_in(new: Block, original: Block, fate: Fate) -> Bool {
  new.label == original.label
    and new.body == body_after(original, fate)
    and new.exit == exit_after(original, fate)
}

spec fn is_rewritten_at(new: [Block], original: [Block], fates: [Fate], at: Int) -> Bool {
  require 0 <= at < fates.size, fates.size == original.size

  new.get(position(fates, at)) is some(block)
    and block.label == original[at].label
    and block.body == body_after(original[at], fates[at])
    and is_renumbered(block.exit, exit_after(original[at], fates[at]), fates)
}

spec fn is_rewritten(new: [Block], original: [Block], fates: [Fate]) -> Bool {
  fates.size == original.size
    and new.size == position(fates, fates.size)
    and survives(fates, 0)
    and every at in 0..fates.size {
      if survives(fates, at) { is_rewritten_at(new, original, fates, at) }
    }
}

spec fn lists_the_changes(changes: [Change], fates: [Fate], count: Int) -> Bool {
  (every at in 0..min(count, fates.size) {
    if fates[at] is :flattened(replacement) { changes.has(replacement.change) }
  })
    and every change in changes {
      any at in 0..fates.size {
        fates[at] is :flattened(replacement) and replacement.change == change
      }
    }
}

// The block that ends up at a position, of the first `count`.
spec fn origin(fates: [Fate], new: Int, count: Int) -> Int {
  require 0 <= count <= fates.size, 0 <= new < position(fates, count)
  decreases count
  claim result < count and survives(fates, result) and position(fates, result) == new

  if new < position(fates, count - 1) { origin(fates, new, count - 1) } else { count - 1 }
}

proof fn staying_well_formed(new: [Block], original: [Block], fates: [Fate]) {
  require is_rewritten(new, original, fates), code.are_well_formed(original)
  claim code.are_well_formed(new)

  prove is_rewritten_at(new, original, fates, 0)
  prove every at in 0..new.size { new[at].exit.leads_below(new.size) } by {
    prove is_rewritten_at(new, original, fates, origin(fates, at, fates.size))
    prove every each in 0..fates.size {
      if survives(fates, each) { position(fates, each) < new.size }
    }
  }

  prove every later in 0..new.size {
    every earlier in 0..later { new[earlier].label != new[later].label }
  } by {
    (a, b) = (origin(fates, earlier, fates.size), origin(fates, later, fates.size))
    prove is_rewritten_at(new, original, fates, a) and is_rewritten_at(new, original, fates, b)
    prove original[a].label != original[b].label
  }
}
