// Flattens short, unpredictable branches into predicated instructions, where that costs less than
// the processor's wrong guesses.

pub module
