import ../assembly
import ../code { Function }

// Reads a function that's written on few lines, with a comma in place of each line break.
pub fn parse(text: Str) -> Function { assembly.parse(text.replace(",", "\n").replace(":", ":\n")) }
