# Notes

## Open questions about the spec
None.

## Rules that must always hold
1. My instructions take effect under exactly the conditions they did before, and in the same order.
2. A load, a store or a division that a branch protected never faults once the branch is gone.
3. A fork is flattened only when its expected cost falls, and the gain that I'm told is never more
   than my rates imply. No change that was undone is reported.
4. The pass borrows only predicate registers that exist and are free. It never overwrites one that
   my code still needs, even if only the rare path does.
5. A fork that contains a call stays a branch. So a branch whose whole fork is within the size limits
   and contains a call stays, whatever its profile.
6. My code leaves by a fork's exit exactly when it did before, having done just what it had done by
   then. No load, store or division that it would have skipped takes effect or faults.
7. The new branch to an exit never looks cheaper than the rules below make it.
8. A change's flat cost is that of the code that I get.
9. The pass takes linear time.
10. Over many calls, the simulator counts each branch's runs and wrong guesses as it would if one
    loop had sent it the same ways.

## Other rules
### Forks
- By default, a fork's sides hold at most 64 instructions, in at most 32 blocks. The caller can
  change both limits, up to 65,535 instructions and 63 blocks. Every copy of a shared ending counts.
- Any fork that runs is flattened if it pays, in a loop or not. One that never runs is left alone.
- A fork that has a return, a loop or a second entrance in it stays, even if that entrance is from
  dead code. Two sides that both return don't count as rejoining.
- A call before the branch, or in the block where the sides rejoin, isn't in the fork.
- Predicate registers belong to one function. A calling convention that shares some has to list them
  as reserved, and the pass then never borrows them.
- A predicate register is free for a fork if the fork doesn't name it, and no path from the join or
  the exit may read it before an unguarded write.
- An `else if` chain whose sides are single blocks gets the same choice and cost, and borrows as few
  registers, whichever way round each branch is written. Other forks may not borrow the fewest.
- In flat code, a branch's taken side comes first, unless the pass finds an order that borrows fewer
  registers.

### Exits
- A way of a branch is rare if its profile takes it less than 10% of the time. The caller can set
  that limit from 0%, which allows no exits, to 50%.
- A fork may have one exit: a block, other than its join, to which one or more rare ways of its
  inner branches lead, and nothing else in the fork does. The join is the first block where all the
  other paths meet. Either may be the block that opens the fork.
- The exit isn't part of the fork, and stays where it is. It and what follows it may have calls,
  loops, returns and other entrances, and don't count toward the size limits.
- The exit may be a side of an inner fork that would be flattened. That change is then undone, and
  isn't reported. Forks beyond the exit are flattened where they pay, as if it had never been made.
- A branch whose whole fork is within the size limits and contains a call is kept, however rare the
  call. It gets no exit, and no fork around it can remove it by taking one. If it never ran, that's
  still the reason that's reported.
- The flat code ends in one branch, to the exit or else to the join, which has the fork's runs. It's
  taken as often as the fork left by the exit. It's missed as many times as the old branches to the
  exit were together, or as often as it's taken if that's more, and at most 100%. Both rates are
  worked out exactly from the old ones, and then rounded up to four places of a percent.

### Shared endings
- A fork has a shared ending if every way to its join is a jump, there are two or more of those, and
  their blocks all end with the same instructions. It's the longest such run, and may be the whole
  of a block. Those are the blocks as I wrote them, whatever becomes of the forks inside.
- Instructions are the same if `format` writes them the same, guards included. So `load r1 + 0` is
  `load r1`, but `r1 + r2` isn't `r2 + r1`.
- The flat code has the ending once, after the fork's other instructions. In a fork with no exit,
  it's just as I wrote it, and takes no logic and no borrowed register.
- In a fork with an exit, the ending is guarded by the opposite of the new branch's condition. Any
  guard of its own is combined with that, which takes logic and a borrowed register, as in a side.
- Only a fork's own join counts. An outer fork that's flattened has every copy of an ending that
  comes before some other block. Instructions that the sides begin with aren't merged.
- A shared ending is still in the fork, so a call in it keeps the branch, and the registers that it
  names aren't free.

### Costs
- A disabled instruction costs as much as an enabled one.
- The flat cost counts a shared ending once, for a branch that's kept too.
- A fork stays if any of its branches has no profile. The rates of its branches are taken to be
  independent, and an inner branch's `runs` doesn't affect the estimate for the fork around it.
- Both of a fork's costs run as far as the join or the exit. The flat one includes the new branch
  and its wrong guesses, at the rate written on it, and is rounded up to a millionth of a cycle.
- An estimate of the cost with branches is rounded down, by less than two millionths of a cycle for
  each of the fork's branches. A tie keeps the branch.
- An outer fork is flattened only if that beats flattening just the forks inside it, which may have
  exits of their own. Those are taken as often as the old rates say, with no rounding up. The outer
  fork is then one change, whose gain is measured against the original code.
- So an exit has to save more than the inner changes that it replaces or undoes. Each counts with
  its whole gain, weighed by how often the outer fork's rates reach it, and a tie keeps them. Forks
  beyond the exit count for nothing on the exit's side. An undone gain is rounded up, by less than
  two millionths of a cycle for each of its branches.
- Of a fork's choices, whole or with one exit or another, the one that saves the most beyond its
  inner forks is taken, going by those estimates. On a tie, whole wins, and then the exit that comes
  first in the function.

### The report, and the rest
- A change counts all of its fork's old branches as removed, even if it adds one to an exit.
- A branch that stays is given the reason why its fork can't be flattened whole.
- A report's text shows each cost to the nearest hundredth, so a gain of 0.004 can read "from 1.00
  to 1.00". `gain()` is their exact difference.
- A change's total gain is rounded down: to a whole cycle in its text, and to an F64 by
  `total_gain`.
- The pass refuses, as a whole, code that names a predicate register that the processor lacks. The
  simulator runs it, since it always has all 64.
- The simulator counts up to about 9 trillion cycles and 2^56 branches, over all of a run's calls. A
  call that would take more fails. `max_blocks` is for each call.
- Going on from a run checks only the function's number of blocks. Each call is charged by the
  processor that it's given. One that fails leaves the machine's state as far as it got.
