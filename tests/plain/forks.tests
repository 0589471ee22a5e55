// Finds forks and shared endings plainly, by trying every block and following every path.

import ../../code { Block, Instruction, Profile, Rate }

pub fn find(blocks: [Block], label: Str) -> Size {
  blocks.find_where(block => block.label == label) else panic("{label} is gone")
}

pub fn profile_of(block: Block) -> Profile? {
  if block.exit is :branch(branch) { branch.profile } else { none }
}

pub fn targets(block: Block) -> List<Int> {
  match block.exit {
    :finish => []
    :jump(target) => [target]
    :branch(branch) => [branch.if_true, branch.if_false]
  }
}

// Returns how often a block goes to each of its targets.
pub fn ways(block: Block) -> List<(Int, Rate)> {
  taken = profile_of(block)?.taken else 0.5
  match targets(block) {
    [a, b] => [(a, taken), (b, 1 - taken)]
    [a] => [(a, 1)]
    else => []
  }
}

// Adds this block to `seen`, and all that it leads to.
pub fn reach(blocks: [Block], at: Int, edit seen: Set<Int>) {
  if seen.has(at) { return }
  seen.add(at)
  for next in targets(blocks[at]) { reach(blocks, next, edit seen) }
}

// Adds the blocks between the end of `path` and the `ends`. Returns false for a return or a loop.
fn gather(blocks: [Block], path: [Int], ends: [Int?], edit sides: Set<Int>) -> Bool {
  for next in targets(blocks[path[path.size - 1]]) {
    if ends.has(next) { continue }
    if path.has(next) or blocks[next].exit is :finish { return false }
    sides.add(next)
    if not gather(blocks, path + [next], ends, edit sides) { return false }
  }

  true
}

pub data PlainFork { sides: List<Int>, join: Int, exit: Int? }

pub fn PlainFork.ends(self) -> List<Int?> { [@join, @exit] }

// Tries every block as the join, and returns the smallest fork. It follows no way to the exit.
pub fn plain_fork(blocks: [Block], head: Int, exit: Int? = none) -> PlainFork? {
  var best: PlainFork? = none
  for join in 0..blocks.size {
    var sides = Set<Int>()
    if exit == join or not gather(blocks, [head], [join, exit], edit sides) { continue }
    var has_entrance = sides.has(0)
    for at, block in blocks {
      if at != head and not sides.has(at) {
        has_entrance |= targets(block).any(to => sides.has(to))
      }
    }

    if not has_entrance and sides.size < (best?.sides.size else blocks.size) {
      best = PlainFork { sides: sides.keys(), join, exit }
    }
  }

  best
}

// A fork's shared ending, and the blocks that have a copy of it.
pub data PlainEnding { code: List<Instruction> = [], blocks: List<Int> = [] }

// Tries every length, from the longest.
pub fn plain_ending(blocks: [Block], head: Int, fork: PlainFork) -> PlainEnding {
  ways = ([head] + fork.sides).filter(at => targets(blocks[at]).has(fork.join))
  if ways.size < 2 or ways.any(at => blocks[at].exit is not :jump(_)) { return PlainEnding {} }
  first = blocks[ways[0]].body
  for start in 0..first.size {
    if ways.all(at => blocks[at].body.ends_with(first[start..])) {
      return PlainEnding { code: first[start..], blocks: ways }
    }
  }

  PlainEnding {}
}

pub fn has_call(blocks: [Block], fork: PlainFork) -> Bool {
  fork.sides.any(at => blocks[at].body.any(each => each.operation is :call(_)))
}
