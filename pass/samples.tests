// Makes random functions for tests. They use few registers, so that their uses overlap.

import random { Rng }
import ../code {
  Address, Block, BlockId, Branch, Condition, Function, Instruction, Operand, Operation, Operator,
  Predicate, Profile, Rate, Register, Relation, Share, Terminator,
}
import ./helpers { parse }

// The functions use only p0 to p3, and r0 to r3.
pub const register_count = 4

// Most edges lead a few blocks ahead, which makes forks of every shape. The rest make loops.
pub fn function(edit rng: Rng) -> Function {
  count = rng.between(3, 14)
  var blocks = List<Block>()
  for at in 0..count {
    var body = List<Instruction>()
    for _ in 0..rng.below(4) { body.push(instruction(edit rng)) }
    blocks.push(Block { label: "b{at}", body, exit: terminator(edit rng, at, count) })
  }

  Function.new(blocks)
}

// Many of its branches have a rare way, and some of those share a block that may be anywhere.
pub fn with_rare_ways(edit rng: Rng) -> Function {
  var blocks = function(edit rng).into_blocks()
  common = BlockId(rng.below(blocks.size))
  for edit block in blocks {
    if edit block.exit is :branch(branch) and edit branch.profile is some(profile) {
      if rng.chance(0.5) { continue }
      if rng.chance(0.4) { branch.if_false = common }
      profile.taken = 1 - rate(edit rng).div(8, :down)
      profile.missed = rate(edit rng).div(4, :down)
      if rng.chance(0.5) {
        (branch.if_true, branch.if_false) = (branch.if_false, branch.if_true)
        profile.taken = 1 - profile.taken
      }
    }
  }

  Function.new(blocks)
}

// Makes every way to some of the blocks a jump, and gives those jumps' blocks a common ending. A
// few get only the last of it, or a different guard.
pub fn with_shared_endings(take original: Function, edit rng: Rng) -> Function {
  var blocks = original.into_blocks()
  count = blocks.size
  for number in 1..count {
    if rng.chance(0.6) { continue }
    join = BlockId(number)
    for at in 0..count {
      :branch(was) = blocks[at].exit else continue
      var branch = was
      if branch.if_true == join { branch.if_true = add_jump(edit blocks, join) }
      if branch.if_false == join { branch.if_false = add_jump(edit blocks, join) }
      blocks[at].exit = :branch(branch)
    }

    ending = List.filled_by(rng.between(1, 3), _ => instruction(edit rng))
    for edit block in blocks {
      if block.exit != :jump(join) { continue }
      var own = copy ending[Int(rng.chance(0.05))..]
      if not own.is_empty() and rng.chance(0.05) { own[0].guard = condition(edit rng) }
      block.body.extend(own)
    }
  }

  Function.new(blocks)
}

fn add_jump(edit blocks: List<Block>, to: BlockId) -> BlockId {
  blocks.push(Block { label: "b{blocks.size}", body: [], exit: :jump(to) })
  BlockId(blocks.size - 1)
}

// Many of its blocks have a call, and many of its branches never ran.
pub fn with_calls(take function: Function, edit rng: Rng) -> Function {
  var blocks = function.into_blocks()
  for edit block in blocks {
    if rng.chance(0.2) { block.body.push(Instruction { operation: :call(1) }) }
    if edit block.exit is :branch(branch) and edit branch.profile is some(profile) {
      if rng.chance(0.4) { profile.runs = 0 }
    }
  }

  Function.new(blocks)
}

// Most of its branches have a rare way, which may lead to more of them.
pub fn nest(edit rng: Rng) -> Function {
  parse("{nest_text("b", rng.between(2, 7), edit rng)} end: return")
}

// Returns the blocks of a nest that starts at this label and rejoins at `end`.
fn nest_text(label: Str, branch_count: Int, edit rng: Rng) -> Text {
  body = ["", "r0 = 1,", "r0 = r0 * 3,", "r0 = r0 / 3,"][rng.below(4)]
  if branch_count == 0 { return "{label}: {body} jump end," }
  taken = ["2", "5", "7.7777", "50", "95", "98.7654"][rng.below(6)]
  profile = "runs 9 taken {taken}% missed {rng.below(101)}%"
  share = rng.below(branch_count)
  "{label}: {body} branch p0 to {label}t else {label}f {profile},"
    + nest_text("{label}t", share, edit rng)
    + nest_text("{label}f", branch_count - 1 - share, edit rng)
}

fn terminator(edit rng: Rng, at: Int, count: Int) -> Terminator {
  if at == count - 1 or rng.chance(0.02) { return :finish }
  if rng.chance(0.4) { return :jump(target(edit rng, at, count)) }
  :branch(Branch {
    condition: condition(edit rng),
    if_true: BlockId(at + 1),
    if_false: target(edit rng, at, count),
    profile: Profile { runs: rng.between(1, 1000), taken: rate(edit rng), missed: rate(edit rng) },
  })
}

fn target(edit rng: Rng, at: Int, count: Int) -> BlockId {
  BlockId(if rng.chance(0.06) { rng.below(count) } else { min(at + 1 + rng.below(4), count - 1) })
}

fn rate(edit rng: Rng) -> Rate {
  Share.units(if rng.chance(0.5) { rng.below(5) * 250_000 } else { rng.below(1_000_001) })
}

fn instruction(edit rng: Rng) -> Instruction {
  Instruction {
    operation: operation(edit rng),
    guard: if rng.chance(0.25) { condition(edit rng) } else { none },
  }
}

fn operation(edit rng: Rng) -> Operation {
  to = u8(rng.below(register_count))
  a = operand(edit rng)
  b = operand(edit rng)
  match rng.below(40) {
    0 => :call(u32(rng.below(9)))
    1..=4 => :load(to, Address { base: a, offset: b })
    5..=8 => :store(Address { base: a }, b)
    9..=11 => :move(to, a)
    12..=21 => :compute(to, Operator.all[rng.below(Operator.all.size)], a, b)
    22..=33 => :compare(to, Relation.all[rng.below(Relation.all.size)], a, b)
    34..=35 => :set(to, condition(edit rng))
    36..=37 => :both(to, condition(edit rng), condition(edit rng))
    else => :either(to, condition(edit rng), condition(edit rng))
  }
}

fn operand(edit rng: Rng) -> Operand {
  if rng.chance(0.7) {
    :register(Register(rng.below(register_count)))
  } else {
    :constant(i32(rng.below(4)))
  }
}

fn condition(edit rng: Rng) -> Condition {
  Condition { predicate: Predicate(rng.below(register_count)), is_negated: rng.chance(0.3) }
}
