# Notes

## Open questions about the spec
SPEC.md is a short brief, so these were decided without the owner.
- **What does a disabled instruction cost?** As much as an enabled one. That's the cautious reading
  of "running both sides". A machine that skips a disabled load would gain from more flattening.
- **How small is a "small" fork?** By default, its sides hold at most 64 instructions, in at most 32
  blocks. The caller can change both limits, up to 65,535 instructions and 63 blocks.
- **Which loops are "hot"?** There's no threshold. Any fork that runs is flattened if it pays, in a
  loop or not, and its gain is also given for all of its runs. One that never runs is left alone.
- **Can callers and callees see predicate registers?** No, they belong to one function. A calling
  convention that shares some has to list them as reserved, and the pass then never borrows them.
- **Should a report's text give exact costs?** It shows each to the nearest hundredth, so a gain of
  0.002 can read "from 1.01 to 1.00", and one of 0.004 "from 1.00 to 1.00". `gain()`, which is their
  exact difference, and the total aren't affected. Six places would be exact, but harder to read.

## Rules that must always hold
1. My instructions take effect under exactly the conditions they did before, and in the same order.
2. A load, a store or a division that a branch protected never faults once the branch is gone.
3. A fork is flattened only when its expected cost falls, and the gain that I'm told is never more
   than my rates imply.
4. The pass borrows only predicate registers that exist and are free. It never overwrites one that
   my code still needs.
5. A fork that contains a call stays a branch.

## Other rules
- A fork that has a return, a loop or a second entrance in it stays, even if that entrance is from
  dead code. Two sides that both return don't count as rejoining.
- A predicate register is free for a fork if the fork doesn't name it, and no path from the join may
  read it before an unguarded write.
- A fork stays if any of its branches has no profile. The rates of its branches are taken to be
  independent, and an inner branch's `runs` doesn't affect the estimate for the fork around it.
- An estimate is rounded down, by less than two millionths of a cycle for each of the fork's
  branches. A tie keeps the branch.
- A change's total gain is rounded down: to a whole cycle in its text, and to an F64 by
  `total_gain`.
- An outer fork is flattened only if that beats flattening just the forks inside it. It's then one
  change, whose gain is measured against the original code.
- A call before the branch, or in the block where the sides rejoin, isn't in the fork.
- The pass refuses, as a whole, code that names a predicate register that the processor lacks. The
  simulator runs it, since it always has all 64.
- The simulator counts up to about 9 trillion cycles, and a run that takes more fails.
