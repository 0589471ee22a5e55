// Finds the branches that have to stay for a call, whatever their profiles say.

import ../code { Block, BlockId }
import ./flow { Flow }
import ./fork { Finder, Limits }

// Remembers its answers, since each of the forks around a branch may ask about it.
pub type Calls { finder: Finder, answers: List<Bool?> }

pub fn Calls.new(block_count: Size) -> Calls {
  Calls { finder: Finder.new(), answers: List.filled(block_count, none) }
}

// Returns whether the head's whole fork is within the size limits, and contains a call.
pub fn Calls.keep(edit self, head: BlockId, blocks: [Block], flow: Flow, limits: Limits) -> Bool {
  if @answers[head] is some(known) { return known }
  answer = {
    @finder.find(blocks, flow, head, limits)
    @finder.fork.has_instruction(blocks, each => each.operation is :call(_))
  } catch _ {
    false
  }

  @answers[head] = answer
  answer
}
