# Reviews

## 2027-01-07, second review, at fafe1d3
One minor bug, in speed, and two more things for the owner to decide. No wrong code, wrong cost or
panic was found. The code hasn't changed since the review below, so its findings are still open.
The examples use the default processor and limits, unless they say otherwise.

### What was tried
All of it went through separate programs that import the package.
- **Reported gains against measured ones.** 30,000 random loops on random data, with `and`, `or`,
  `else if`, rare ways out and shared endings, were measured in the simulator, converted and run
  again. Each gave the same answers. In the 12,053 that changed and got no exit, the cycles saved
  were within half a cycle of the report. Of the 2,874 that got an exit, 4 saved less than it said.
- **Choices when logic costs something and registers are few.** 60,000 functions were converted
  again with one thing changed. Renaming and reserving predicate registers, shuffling the blocks and
  scaling every cost changed no choice. One more register, or allowing exits, never saved less. A
  lower size limit saved more only where the higher one kept a branch for a call, or in two
  cases flattened an inner fork that ruled out an exit, as in the earlier review's first question.
- **A caller's project:** README.md's example and the demo, `stet run`, `stet release`, and a test
  that measures, converts and reads back 150,000 blocks. The edge of the simulator's `max_blocks`.
- **Text that's nearly right:** `!!p0`, two guards, hex, exponents, signs, odd spaces and digits.
- **Times:** `else if` chains, a million instructions in a head or a join, half a million ways to
  one join, and shared endings of 2,000 instructions.

### Bug: `else if` chains with rare cases take four times README.md's longest time (minor)
Write this for each `n` below 500,000, where `j` is the first multiple of 16 above `n`. End with
`s500000:` and `return`. That's a million blocks, in chains of 16 tests.
```text
s{n}:
  p0 = r0 < r1
  branch p0 to a{n} else s{n + 1} runs 1000 taken 5% missed 5%
a{n}:
  r2 = {n}
  jump s{j}
```
**The right answer** is about 4 seconds at most. README.md gives 1.4 for a million blocks nested 32
deep, and says that "deep nests with rare ways take up to three times that".

**The program** took 17 seconds in `convert`, in a release too, and 1.0 with `rare_below: 0`. On the
same machine, test/scale.stet's `deep` took 2.6, and its slowest shape 4.7. Chains of 32 tests, with
`taken 1% missed 8%` and `max_blocks: 63`, took 95 seconds. The time is still linear, and a function
of ordinary size won't show it, so the owner may prefer to change README.md.

### For the owner to decide
The rules as written allow both. In each, a user who measures, converts and runs, as the demo does,
is told of a gain and can get slower code.

1. **Should the branch to an exit be assumed to be missed more often, when several ways share it?**
   ```text
   top:
     r1 = r1 * 1103515245
     r1 = r1 + 12345
     r20 = r1 >> 56
     r20 = r20 & 255
     r21 = r1 >> 48
     r21 = r21 & 255
     r22 = r1 >> 40
     r22 = r22 & 255
     p0 = r20 < 232
     branch p0 to c1 else next
   c1:
     p1 = r21 < 23
     branch p1 to out else c2
   c2:
     p1 = r22 < 23
     branch p1 to out else next
   out:
     r0 = r0 + 1
     jump top
   next:
     r0 = r0 + 1
     p0 = r0 < 100000
     branch p0 to top else end
   end:
     return
   ```
   Run it from `State {}`, annotate it and convert it. The change adds an exit to `out`, "saving
   7745 in all". But the simulator then counts 2,256,308 cycles, up from 2,248,870, which is a loss
   of 7,438. The new branch has the rate that NOTES.md gives it, but the simulator misses it more
   often than the two old ones together. The largest loss seen was 0.9%, with three such ways.
2. **Should a function that's called many times be measurable in the simulator?**
   ```text
   top:
     p0 = r1 == 0
     branch p0 to next else slow
   slow:
     r2 = r2 * r2
     r2 = r2 * r2
     r2 = r2 * r2
     jump next
   next:
     return
   ```
   Call `run` and `annotate` 1,000 times, with `r1` at 0. The branch always goes the same way, yet
   it's given `runs 1 taken 100% missed 100%`. Each run starts by guessing that no branch is taken,
   and each `annotate` replaces the last profile, and neither README.md nor NOTES.md says so. The
   pass then reports "from 17.00 to 9.00 cycles", for a fork that costs 1 on a processor that has
   learned it. Written `branch !p0 to slow else next`, it's given `missed 0%`, and is kept.

## 2027-01-07, at 900c7f3
One minor bug, and three things for the owner to decide. No wrong code, wrong cost or panic was
found. The examples use the default processor and limits, unless they say otherwise.

### What was tried
All of it went through a separate program that imports the package.
- 754,000 random functions, with loops, dead code, guards, calls, exits and shared endings, few or
  reserved registers, low limits, costs from 0 to the highest, and rates at the edge of rare. A
  model written for this review agreed on behavior, costs, exit rates, counts, total gains and that
  each ending is there once. On 431,000 of them, where logic cost nothing and registers were
  plentiful, it also agreed on each choice and reason. It skips near ties, and shares the bug below.
- 40,000 functions with no shared ending convert just as they did before endings were shared.
- Odd text: a byte-order mark, CR LF, tabs, keywords as labels, labels in comments, numbers at and
  past their limits, and rates with too many places. The simulator's arithmetic at its extremes.
- Nests at the largest limits, and up to four million blocks. The slowest shape was a chain with
  edges both ways, in shuffled order, with all 64 predicate registers live. One, two and four
  million blocks of it took 4, 12 and 27 seconds.

### Bug: a branch with a call is removed if it has `runs 0` (minor)
```text
top:
  p0 = r1 == 0
  branch p0 to a else b runs 1000 taken 50% missed 50%
a:
  p1 = r4 > 100
  branch p1 to slow else next runs 0 taken 0% missed 0%
b:
  r4 = r4 - 1
  jump next
slow:
  r5 = r5 + 1  ; write this line 63 times
  call f1
  jump next
next:
  return
```
**The right answer** is that both branches stay. The fork at `a` is within the size limits and has a
call, so NOTES.md says that it's kept "however rare the call", and that "no fork around it can
remove it" by taking an exit. With `runs 1` in `a`, both do stay.

**The program** reports `top: removed 2 branches, added an exit to slow, from 10.50 to 4.00 cycles,
saving 6500 in all`. It does the like with rates that the simulator measured, when both sides of a
fork have a way that was never taken to such a branch. The new code behaves as the old did, and the
call stays where it was, so the owner may prefer to change the rule.

### For the owner to decide
The rules as written allow each of these.

1. **Should sharing an ending be able to make the result slower than it was?**
   ```text
   top:
     p0 = r1 == 0
     branch p0 to a else next runs 1000 taken 50% missed 50%
   a:
     p1 = r2 < 0
     branch p1 to c else d runs 500 taken 2% missed 2%
   c:
     r4 = 0 - r2
     r5 = r4 * r4
     r5 = r5 * r3
     store r5 at r6
     jump next
   d:
     r4 = r2
     r5 = r4 * r4
     r5 = r5 * r3
     store r5 at r6
     jump next
   next:
     return
   ```
   Before endings were shared (3c792ec), `top` was flattened with an exit to `c`, saving 1,920
   cycles. Now only `a` is, saving 160, and the coin-flip branch stays, since a flat inner fork
   offers no way out. Converting that result again removes the branch, and saves another 2,000.
2. **Should the way round that a branch is written decide whether there are enough registers?** Take
   an `else if` chain of four tests, `p0 = r1 == N`, each missed 40% of the time, whose five sides
   each set `r2` to a different number. Written `branch p0 to SIDE else REST`, taken 20%, it borrows
   2 registers. Written `branch !p0 to REST else SIDE`, taken 80%, it borrows 5. So on a processor
   with four, the first is flattened whole, and the second keeps two branches, "since too few
   predicate registers are free".
3. **Should a predicate register be free when only a routine or the caller reads it?** Put
   `p2 = r9 == 0` before a fork on `p0` whose side is `(p1) r1 = 1`, and `call f1` and `return`
   after it. The pass overwrites `p2`, with no warning. With `reserved: [2]` it doesn't. NOTES.md
   has that rule, but a user who misses it gets wrong code.
