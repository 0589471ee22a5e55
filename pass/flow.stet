// The edges between a function's blocks.

import ../code { Block, BlockId, Terminator }

// The sources of the edges into block b are sources[starts[b]..starts[b + 1]].
pub type Flow { starts: List<Size>, sources: List<BlockId> }

pub spec fn Flow.has_edge(self, source: Int, target: Int) -> Bool {
  0 <= target < @starts.size - 1
    and is_among(@sources, @starts[target], @starts[target + 1], source)
}

spec fn is_among(sources: [BlockId], from: Int, to: Int, source: Int) -> Bool {
  any at in 0..sources.size { from <= at < to and sources[at] == source }
}

pub spec fn Flow.has_every_edge(self, blocks: [Block]) -> Bool {
  every source in 0..blocks.size {
    every is_true: Bool {
      if blocks[source].exit.target(is_true) is some(target) { @has_edge(source, target) }
    }
  }
}

spec fn edges_to(target: Int, terminator: Terminator) -> Int {
  match terminator {
    :jump(only) => Int(only == target)
    :branch(branch) => Int(branch.if_true == target) + Int(branch.if_false == target)
    :finish => 0
  }
}

// Counts the edges to a block from the first `count` blocks.
spec fn edge_count(target: Int, blocks: [Block], count: Int) -> Int {
  claim result >= 0

  if not 0 < count <= blocks.size { return 0 }
  edge_count(target, blocks, count - 1) + edges_to(target, blocks[count - 1].exit)
}

pub fn Flow.new(blocks: [Block]) -> Flow {
  claim if code.lead_to_each_other(blocks) { result.has_every_edge(blocks) }

  var starts = List<Size>.filled(blocks.size + 1, 0)
  for at, block in blocks {
    invariant every each in 0..starts.size { starts[each] == edge_count(each, blocks, at) }

    block.exit.each_target(target => { starts[target] += 1 })
  }

  spec counts = starts
  for at in 0..blocks.size {
    invariant every later in 0..at + 1 {
      every earlier in 0..later { starts[earlier] <= starts[later] - counts[later] }
    }

    starts[at + 1] += starts[at]
  }

  // Each entry is now the end of its block's range, and moves to the start as the range is filled.
  spec ends = starts
  var sources = List.filled(starts[blocks.size], BlockId(0))
  for at, block in blocks {
    invariant every each in 0..starts.size {
      starts[each] == ends[each] - edge_count(each, blocks, at)
    }

    invariant every done in 0..at {
      every is_true: Bool {
        if blocks[done].exit.target(is_true) is some(target) {
          target < starts.size and is_among(sources, starts[target], ends[target], done)
        }
      }
    }

    prove every each in 0..starts.size { edge_count(each, blocks, at + 1) <= counts[each] }

    spec (was_starts, was_sources) = (starts, sources)
    block.exit.each_target(target => {
      starts[target] -= 1
      sources[starts[target]] = BlockId(at)
    })

    prove every each in 0..starts.size {
      every slot in 0..sources.size {
        if was_starts[each] <= slot < ends[each] { sources[slot] == was_sources[slot] }
      }
    }
  }

  Flow { starts, sources }
}

pub fn Flow.predecessors(self, block: BlockId) -> [BlockId] {
  claim every source: BlockId {
    if @has_edge(source, block) { result.has(source) }
  }

  @sources[@starts[block]..@starts[Int(block) + 1]]
}

// Counts the ways into a block. The function's caller is one of the first block's.
pub fn Flow.entrance_count(self, block: BlockId) -> Int {
  @predecessors(block).size + Int(block == 0)
}

// Returns the blocks that can be reached, in depth-first postorder. So a block comes before any
// block that has to be passed to get to it.
pub fn postorder(blocks: [Block]) -> List<BlockId> {
  var order = List<BlockId>(), is_seen = List.filled(blocks.size, false)
  var steps: List<Step> = [:enter(0)]
  while steps.pop() is some(step) {
    match step {
      :leave(block) => order.push(block)
      :enter(block) => {
        if replace(edit is_seen[block], true) { continue }
        steps.push(:leave(block))
        blocks[block].exit.each_target(target => steps.push(:enter(target)))
      }
    }
  }

  order
}

type Step = enter(BlockId) | leave(BlockId)
