import ../assembly
import ../code { BlockId, Function }
import ./flow { Flow }
import ./fork { Finder, Fork, Limits }

// Reads a function that's written on few lines, with a comma in place of each line break.
pub fn parse(text: Str) -> Function { assembly.parse(text.replace(",", "\n").replace(":", ":\n")) }

// Returns the fork that a block opens.
pub fn fork_at(function: Function, head: BlockId = 0) -> Fork {
  var finder = Finder.new()
  finder.find(function.blocks, Flow.new(function.blocks), head, Limits { max_blocks: 63 })
  finder.fork
}
