// The edges between a function's blocks.

import ../code { Block, BlockId }

// The sources of the edges into block b are sources[starts[b]..starts[b + 1]].
pub type Flow { starts: List<Size>, sources: List<BlockId> }

pub fn Flow.new(blocks: [Block]) -> Flow {
  var starts = List<Size>.filled(blocks.size + 1, 0)
  for block in blocks {
    block.exit.each_target(target => { starts[target] += 1 })
  }

  for at in 0..blocks.size { starts[at + 1] += starts[at] }

  // Each entry is now the end of its block's range, and moves to the start as the range is filled.
  var sources = List.filled(starts[blocks.size], BlockId(0))
  for at, block in blocks {
    block.exit.each_target(target => {
      starts[target] -= 1
      sources[starts[target]] = BlockId(at)
    })
  }

  Flow { starts, sources }
}

pub fn Flow.predecessors(self, block: BlockId) -> [BlockId] {
  @sources[@starts[block]..@starts[Int(block) + 1]]
}

// Counts the ways into a block. The function's caller is one of the first block's.
pub fn Flow.entrance_count(self, block: BlockId) -> Int {
  @predecessors(block).size + Int(block == 0)
}

// Returns the blocks that can be reached, in depth-first postorder. So a block comes before any
// block that has to be passed to get to it.
pub fn postorder(blocks: [Block]) -> List<BlockId> {
  var order = List<BlockId>(), is_seen = List.filled(blocks.size, false)
  var steps: List<Step> = [:enter(0)]
  while steps.pop() is some(step) {
    match step {
      :leave(block) => order.push(block)
      :enter(block) => {
        if replace(edit is_seen[block], true) { continue }
        steps.push(:leave(block))
        blocks[block].exit.each_target(target => steps.push(:enter(target)))
      }
    }
  }

  order
}

type Step = enter(BlockId) | leave(BlockId)
