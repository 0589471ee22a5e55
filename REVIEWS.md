# Reviews

## 2027-01-07, at 900c7f3
One minor bug, and three things for the owner to decide. No wrong code, wrong cost or panic was
found. The examples use the default processor and limits, unless they say otherwise.

### What was tried
All of it went through a separate program that imports the package.
- 754,000 random functions, with loops, dead code, guards, calls, exits and shared endings, few or
  reserved registers, low limits, costs from 0 to the highest, and rates at the edge of rare. A
  model written for this review agreed on behavior, costs, exit rates, counts, total gains and that
  each ending is there once. On 431,000 of them, where logic cost nothing and registers were
  plentiful, it also agreed on each choice and reason. It skips near ties, and shares the bug below.
- 40,000 functions with no shared ending convert just as they did before endings were shared.
- Odd text: a byte-order mark, CR LF, tabs, keywords as labels, labels in comments, numbers at and
  past their limits, and rates with too many places. The simulator's arithmetic at its extremes.
- Nests at the largest limits, and up to four million blocks. The slowest shape was a chain with
  edges both ways, in shuffled order, with all 64 predicate registers live. One, two and four
  million blocks of it took 4, 12 and 27 seconds.

### Bug: a branch with a call is removed if it has `runs 0` (minor)
```text
top:
  p0 = r1 == 0
  branch p0 to a else b runs 1000 taken 50% missed 50%
a:
  p1 = r4 > 100
  branch p1 to slow else next runs 0 taken 0% missed 0%
b:
  r4 = r4 - 1
  jump next
slow:
  r5 = r5 + 1  ; write this line 63 times
  call f1
  jump next
next:
  return
```
**The right answer** is that both branches stay. The fork at `a` is within the size limits and has a
call, so NOTES.md says that it's kept "however rare the call", and that "no fork around it can
remove it" by taking an exit. With `runs 1` in `a`, both do stay.

**The program** reports `top: removed 2 branches, added an exit to slow, from 10.50 to 4.00 cycles,
saving 6500 in all`. It does the like with rates that the simulator measured, when both sides of a
fork have a way that was never taken to such a branch. The new code behaves as the old did, and the
call stays where it was, so the owner may prefer to change the rule.

### For the owner to decide
The rules as written allow each of these.

1. **Should sharing an ending be able to make the result slower than it was?**
   ```text
   top:
     p0 = r1 == 0
     branch p0 to a else next runs 1000 taken 50% missed 50%
   a:
     p1 = r2 < 0
     branch p1 to c else d runs 500 taken 2% missed 2%
   c:
     r4 = 0 - r2
     r5 = r4 * r4
     r5 = r5 * r3
     store r5 at r6
     jump next
   d:
     r4 = r2
     r5 = r4 * r4
     r5 = r5 * r3
     store r5 at r6
     jump next
   next:
     return
   ```
   Before endings were shared (3c792ec), `top` was flattened with an exit to `c`, saving 1,920
   cycles. Now only `a` is, saving 160, and the coin-flip branch stays, since a flat inner fork
   offers no way out. Converting that result again removes the branch, and saves another 2,000.
2. **Should the way round that a branch is written decide whether there are enough registers?** Take
   an `else if` chain of four tests, `p0 = r1 == N`, each missed 40% of the time, whose five sides
   each set `r2` to a different number. Written `branch p0 to SIDE else REST`, taken 20%, it borrows
   2 registers. Written `branch !p0 to REST else SIDE`, taken 80%, it borrows 5. So on a processor
   with four, the first is flattened whole, and the second keeps two branches, "since too few
   predicate registers are free".
3. **Should a predicate register be free when only a routine or the caller reads it?** Put
   `p2 = r9 == 0` before a fork on `p0` whose side is `(p1) r1 = 1`, and `call f1` and `return`
   after it. The pass overwrites `p2`, with no warning. With `reserved: [2]` it doesn't. NOTES.md
   has that rule, but a user who misses it gets wrong code.
