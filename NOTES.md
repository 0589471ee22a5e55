# Notes

## Rules that must always hold
1. My instructions take effect under exactly the conditions they did before, and in the same order.
   So my code leaves by a fork's exit exactly when it did, having done just what it had done by
   then, and no load, store or division that it would have skipped takes effect or faults.
2. A fork is flattened only when its expected cost falls. Its flat cost is that of the code that I
   get, and the gain that I'm told is never more than my rates imply. No change that was undone is
   reported.
3. The new branch to an exit never looks cheaper than the rates that README.md gives it.
4. The pass borrows only predicate registers that exist and are free. It never overwrites one that
   my code still needs, even if only the rare path does.
5. A fork that contains a call stays a branch, even if the call is in a shared ending. A branch
   whose whole fork is within the size limits and contains a call stays, whatever its profile. It
   gets no exit, and no fork around it can remove it by taking one.
6. The pass takes linear time.
7. Over many calls, the simulator counts each branch's runs and wrong guesses as it would if one
   loop had sent it the same ways.

## Other rules
### Forks
- By default, a fork's sides hold at most 64 instructions, in at most 32 blocks. The caller can
  change both limits, up to 65,535 instructions and 63 blocks.
- Any fork that runs is flattened if it pays, in a loop or not. One that never runs is left alone.
- A fork that has a return, a loop or a second entrance in it stays, even if that entrance is from
  dead code. Two sides that both return don't count as rejoining.
- A call before the branch, or in the join, isn't in the fork.
- A predicate register is free for a fork if the fork doesn't name it, even in a shared ending, and
  no path from the join or the exit may read it before an unguarded write.
- In flat code, a branch's taken side comes first, unless the pass finds an order that borrows fewer
  registers.

### Exits
- Nothing in a fork but the rare ways of its inner branches may lead to its exit. The join is then
  the first block where all the other paths meet. They're different blocks, and either may be the
  one that opens the fork.
- The exit isn't part of the fork, and stays where it is. It and what follows it may have calls,
  loops, returns and other entrances, and don't count toward the size limits.

### Shared endings
- A shared ending needs two or more ways to the join, and may be the whole of a block. It's found in
  the blocks as I wrote them, whatever becomes of the forks inside.
- Instructions are the same if `format` writes them the same. So `load r1 + 0` is `load r1`, but
  `r1 + r2` isn't `r2 + r1`.
- In a fork with an exit, the ending still comes after the other instructions, and is guarded by the
  opposite of the new branch's condition. Any guard of its own is combined with that, which takes
  logic and a borrowed register, as in a side.
- Only a fork's own join counts. An outer fork that's flattened has every copy of an ending that
  comes before some other block. Instructions that the sides begin with aren't merged.

### Costs
- A disabled instruction costs as much as an enabled one.
- The flat cost that's given for a kept branch counts a shared ending once, as a change's does.
- An inner branch's `runs` doesn't affect the estimate for the fork around it.
- Both of a fork's costs run as far as the join or the exit.
- An estimate of the cost with branches is rounded down, by less than two millionths of a cycle for
  each of the fork's branches. A tie keeps the branch.
- The inner forks that an outer one has to beat may have exits of their own. Those are taken as
  often as the old rates say, with no rounding up. An outer fork that wins is one change, whose gain
  is measured against the original code.
- Each inner change that an exit replaces or undoes counts with its whole gain, weighed by how often
  the outer fork's rates reach it, and a tie keeps them. Forks beyond the exit count for nothing in
  the exit's favor. An undone gain is rounded up, by less than two millionths of a cycle for each of
  its branches.
- Of a fork's choices, whole or with one exit or another, the one that saves the most beyond its
  inner forks is taken, going by those estimates. On a tie, whole wins, and then the exit that comes
  first in the function.

### The report
- A change counts all of its fork's old branches as removed, even if it adds one to an exit.
- A branch that stays is given the reason why its fork can't be flattened whole. If it never ran,
  that's the reason, even if its fork contains a call.
- A report's text shows each cost to the nearest hundredth, so a gain of 0.004 can read "from 1.00
  to 1.00". `gain()` is their exact difference.
- A change's total gain is rounded down: to a whole cycle in its text, and to an F64 by
  `total_gain`.

### The simulator
- It always has all 64 predicate registers, so it runs code that the pass refuses for naming one
  that the processor lacks.
- It counts up to about 9 trillion cycles and 2^56 branches, over all of a run's calls. A call that
  would take more fails. `max_blocks` is for each call.
- Going on from a run checks only the function's number of blocks. Each call is charged by the
  processor that it's given. One that fails leaves the machine's state as far as it got.
