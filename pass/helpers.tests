// Helpers that the tests of several modules use.

import ../assembly
import ../code { Block, BlockId, Function, Predicate }
import ../ifconvert { convert }
import ../processor { Processor }
import ./flow { Flow }
import ./fork { Finder, Fork, Limits }

pub const no_exits = Limits { rare_below: 0 }

// Reads a function that's written on few lines, with a comma in place of each line break.
pub fn parse(text: Str) -> Function { assembly.parse(text.replace(",", "\n").replace(":", ":\n")) }

// Converts such a function. Returns the text of each change, followed by its new branch's targets
// and rates if it has one, and then the text of each branch that was kept.
pub fn outcome(
  text: Str,
  processor: Processor = Processor {},
  limits: Limits = Limits {},
) -> List<Text> {
  conversion = convert(parse(text), processor, limits)
  lines = assembly.format(conversion.function).lines().map(line => Text(line))
  var found = List<Text>()
  for change in conversion.changes {
    found.push("{change}")
    if change.exit is none { continue }
    start = lines.find("{change.label}:") else panic("a fork's head stays")
    branch = lines[start..].first_where(line => line.contains("branch")) else panic("it branches")
    found.push(branch.cut_text(" to ").1 else panic("a branch has a target"))
  }

  found + conversion.kept.map(kept => "{kept}")
}

// Returns the fork that a block opens, whole or with this exit.
pub fn fork_at(function: Function, head: BlockId = 0, exit: BlockId? = none) -> Fork {
  var finder = Finder.new()
  limits = Limits { max_blocks: 63, rare_below: 0.5 }
  finder.find(function.blocks, Flow.new(function.blocks), head, limits, exit)
  finder.fork
}

// A plain version of liveness, which searches for a path that reads the register before writing it.
pub fn may_read(
  blocks: [Block],
  at: BlockId,
  predicate: Predicate,
  edit seen: Set<BlockId>,
) -> Bool {
  if seen.has(at) { return false }
  seen.add(at)
  for instruction in blocks[at].body {
    if instruction.guard?.predicate == predicate { return true }
    (written, read): (Predicate, List<Predicate>) = match instruction.operation {
      :compare(to, _, _, _) => (to, [])
      :set(to, a) => (to, [a.predicate])
      :both(to, a, b) | :either(to, a, b) => (to, [a.predicate, b.predicate])
      else => continue
    }

    if read.has(predicate) { return true }
    if written == predicate and instruction.guard is none { return false }
  }

  match blocks[at].exit {
    :finish => false
    :jump(target) => may_read(blocks, target, predicate, edit seen)
    :branch(branch) => branch.condition.predicate == predicate
      or may_read(blocks, branch.if_true, predicate, edit seen)
      or may_read(blocks, branch.if_false, predicate, edit seen)
  }
}
