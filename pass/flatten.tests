import ../assembly
import ../code { BlockId, Branch, Function, Profile, Terminator }
import ../processor { Processor }
import ../simulator { State }
import ./helpers { fork_at, parse }

// Flattens a fork, which may borrow that many registers from p8 up.
fn flattened(function: Function, fork: Fork, free_count: Int = 56) -> Flattener {
  var flattener = Flattener.new()
  free = predicate_set.below(8 + free_count).without(predicate_set.below(8))
  flattener.flatten(fork, function.blocks, free)
  flattener
}

fn listing(text: Str, free_count: Int, exit: BlockId? = none) -> List<Text> {
  function = parse(text)
  flat = flattened(function, fork_at(function, 0, exit), free_count)
  block = Block { label: "a", body: flat.code, exit: :finish }
  lines = assembly.format(Function.new([block])).lines().map(line => Text(line.trim()))
  copy lines[1..lines.size - 1]
}

test "a plain fork needs no extra register" {
  text = "h: branch p0 to a else b, a: r0 = load r1, jump j, b: r0 = 0, jump j, j: return"
  expect listing(text, 0) == ["(p0) r0 = load r1", "(!p0) r0 = 0"]
}

test "a condition that a side overwrites is copied first" {
  text = "h: branch !p0 to a else b, a: p0 = r0 < 1, jump j, b: r0 = 0, jump j, j: return"
  expect listing(text, 1) == ["p8 = !p0", "(p8) p0 = r0 < 1", "(!p8) r0 = 0"]
  expect listing(text, 0) fails Exhausted {}
}

test "an instruction's own guard is combined with its block's, again if it has changed" {
  text = "h: branch p0 to a else j, a: (p1) r0 = 1, (p1) p1 = p2, (p1) r0 = 2, jump j, j: return"
  expect listing(text, 1)
    == ["p8 = p0 and p1", "(p8) r0 = 1", "(p8) p1 = p2", "p8 = p0 and p1", "(p8) r0 = 2"]
}

test "a side that two tests share runs if either leads to it" {
  text = """
    h: branch p0 to a else c
    a: p1 = r0 < 1, branch p1 to b else c
    b: r0 = 1, jump j
    c: r0 = 2, jump j
    j: return
    """

  expect listing(text, 2) == [
    "p8 = !p0",
    "(p0) p1 = r0 < 1",
    "p9 = p0 and p1",
    "(p0) p8 = p8 or !p1",
    "(p9) r0 = 1",
    "(p8) r0 = 2",
  ]
}

test "a chain of tests passes one register along" {
  text = """
    h: branch p0 to a else j
    a: branch p1 to b else j
    b: branch p2 to c else j
    c: r0 = 1, jump j
    j: return
    """

  expect listing(text, 1) == ["p8 = p0 and p1", "p8 = p8 and p2", "(p8) r0 = 1"]
}

test "blocks with guards of their own take turns with one scratch register" {
  text = "h: branch p0 to a else b, a: (p1) r0 = 1, jump j, b: (p1) r0 = 2, jump j, j: return"
  expect listing(text, 1) == ["p8 = p0 and p1", "(p8) r0 = 1", "p8 = !p0 and p1", "(p8) r0 = 2"]
}

test "an inner fork's registers are free again once its sides are done" {
  text = """
    h: branch p0 to a else j
    a: branch p1 to b else c
    b: r0 = 1, jump c
    c: (p2) r0 = 2, jump j
    j: return
    """

  expect listing(text, 1) == ["p8 = p0 and p1", "(p8) r0 = 1", "p8 = p0 and p2", "(p8) r0 = 2"]
}

test "what follows a way out is switched off by it, and its condition is kept to the end" {
  text = """
    h: branch p0 to a else j
    x: return
    a: p1 = r0 == 0, branch p1 to x else b runs 1 taken 1% missed 1%
    b: r1 = r1 / r0, jump j
    j: return
    """

  expect listing(text, 2, 1)
    == ["(p0) p1 = r0 == 0", "p8 = p0 and !p1", "p9 = p0 and p1", "(p8) r1 = r1 / r0"]
  expect listing(text, 1, 1) fails Exhausted {}
}

// Lists the ways that a block can end, if it only leads forward. Block n tests pn.
fn forward_terminators(at: Int, last: Int) -> List<Terminator> {
  var terminators = List<Terminator>()
  for a in at + 1..=last {
    if at > 0 { terminators.push(:jump(BlockId(a))) }
    for b in at + 1..=last {
      condition = Condition { predicate: Predicate(at) }
      terminators.push(:branch(Branch { condition, if_true: BlockId(a), if_false: BlockId(b) }))
    }

    // The block after the last is for the exit, which only a rare way leads to.
    if at > 0 {
      condition = Condition { predicate: Predicate(at) }
      (on, out) = (BlockId(a), BlockId(last + 1))
      profile = Profile { runs: 1, taken: 0, missed: 0 }
      terminators.push(:branch(Branch { condition, if_true: out, if_false: on, profile }))
      usual = Profile { ..profile, taken: 1 }
      terminators.push(:branch(Branch { condition, if_true: on, if_false: out, profile: usual }))
    }
  }

  terminators
}

// Each side calls its own routine, so the calls show which sides ran, and in what order.
fn calls_made(function: Function, outcomes: Int, is_stale: Bool) -> List<u32> {
  var state = State { predicates: [is_stale; 64] }
  for at in 0..8 { state.predicates[at] = (outcomes >> at) & 1 == 1 }
  _ = simulator.run(function, edit state, Processor {})
  state.calls
}

fn try_every_shape(edit blocks: List<Block>, last: Int) -> Int {
  at = blocks.size
  if at == last {
    end = Block { label: "end", body: [], exit: :finish }
    out = Block { label: "out", body: [Instruction { operation: :call(99) }], exit: :finish }
    return try_shape(blocks + [end, out]) + try_shape(with_shared_ending(blocks) + [end, out])
  }

  // A block that nothing leads to would only repeat a smaller shape.
  var is_entered = at == 0
  for block in blocks {
    block.exit.each_target(target => { is_entered |= target == at })
  }

  if not is_entered { return 0 }

  var count = 0
  for terminator in forward_terminators(at, last) {
    blocks.push(Block {
      label: "b{at}",
      body: [Instruction { operation: :call(u32(at)) }],
      exit: terminator,
    })

    count += try_every_shape(edit blocks, last)
    blocks.truncate(at)
  }

  count
}

// Ends each block that jumps past the last with the same call. In every other one, that's all it
// has.
fn with_shared_ending(take blocks: List<Block>) -> List<Block> {
  end = BlockId(blocks.size)
  for at, edit block in blocks {
    if block.exit != :jump(end) { continue }
    if at % 2 == 0 { block.body.clear() }
    block.body.push(Instruction { operation: :call(50) })
  }

  blocks
}

fn try_shape(blocks: [Block]) -> Int {
  original = Function.new(blocks)
  var rewritten = copy blocks
  out = BlockId(blocks.size - 1)
  fork = fork_at(original) catch _ { fork_at(original, 0, out) }
  flattener = flattened(original, fork)
  rewritten[0].body.extend(flattener.code)
  rewritten[0].exit = if flattener.exit_condition is some(condition) {
    :branch(Branch { condition, if_true: out, if_false: fork.join })
  } else {
    :jump(fork.join)
  }

  flat = Function.new(rewritten)
  for outcomes in 0..1 << (blocks.size - 2) {
    expected = calls_made(original, outcomes, false)
    expect calls_made(flat, outcomes, false) == expected
      and calls_made(flat, outcomes, true) == expected
  }

  1
}

test "every fork of up to five blocks runs the same blocks, however its branches go" {
  set_time_limit(120s)
  var blocks = List<Block>()
  expect try_every_shape(edit blocks, each(1..=5)) > 0
}
