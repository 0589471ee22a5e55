# ifconvert
A compiler pass that flattens short, unpredictable branches into predicated instructions, where that
costs less than the processor's wrong guesses. It handles `if`, `if`/`else`, nests of those, the
shared sides that `and` and `or` leave, a rare way out such as a `break`, and code that's already
predicated. It pays only once for an ending that a fork's sides share. It returns the new code, the
estimated gain of each change, and the reason that each other branch was kept.

## Using it
Add the package to your project with `stet add PATH/TO/THIS/FOLDER local/ifconvert`.

```stet
import local/ifconvert
import local/ifconvert/assembly
import local/ifconvert/processor { Processor }

const source = """
  top:
    p0 = r1 != 0
    branch p0 to read else zero runs 1000 taken 50% missed 40%
  read:
    r2 = load r1
    jump end
  zero:
    r2 = 0
    jump end
  end:
    return
  """

fn main() {
  processor = Processor { predicate_count: 8, penalty: 16 }
  conversion = ifconvert.convert(assembly.parse(source), processor)
  Console.print(assembly.format(conversion.function))
  for change in conversion.changes { Console.print("{change}") }
  for kept in conversion.kept { Console.print("{kept}") }
}
```
```text
top:
  p0 = r1 != 0
  (p0) r2 = load r1
  (!p0) r2 = 0
  jump end
end:
  return

top: removed 1 branch, from 8.90 to 3.00 cycles, saving 5900 in all
```

demo/main.stet measures a loop's rates in the simulator, converts it and runs it again. Build it
with `stet build demo/main.stet -o tmp/demo`, and run `tmp/demo`.

| Module | What it has |
|-|-|
| ifconvert | `convert`, and the `Limits` on a fork's size and on what's rare |
| code | Instructions and blocks, and `Function.new`, to build code without text |
| assembly | `parse` and `format` |
| processor | The costs of instructions and wrong guesses, and the predicate registers to use |
| report | `Change`, with its `exit`, `gain()` and `total_gain()`, and `Kept`, with its `reason` |
| simulator | `run` and `Run.go_on` to count cycles, and `Run.annotate` to fill in the rates |

The pass takes linear time. On one core, a function of a million blocks takes about this long, as
measured by test/scale.stet and slow/full_chains.stet after `stet build`:

| Shape | Seconds |
|-|-|
| Small forks | 0.2 to 1 |
| Forks nested 32 deep | 1.7, or 3 with a rare way out |
| `else if` chains of 16 tests, whose cases are all rare | 3 to 5.5 |
| The same with 32 tests, and `max_blocks: 63` | 12 to 18 |

Such chains are slow because each case could be the exit of each fork around it. With other rates or
sides, or written the other way round, they took up to 6 and 25 seconds, and twice that if
registers also ran out. `Limits { rare_below: 0 }` skips that work.

## Measuring rates
`simulator.run` calls a function once. **A fresh run guesses that no branch is taken,** and learns
from there, so a branch that's taken in a single call looks as if it's always missed. To measure
many calls, go on from the first:
```stet
import local/ifconvert/code { Function }
import local/ifconvert/processor { Processor }
import local/ifconvert/simulator { State }

fn measure(edit function: Function, processor: Processor) {
  var state = State {}
  var run = simulator.run(function, edit state, processor)
  for input in 1..1000 {
    state = State {}  // Each call can start in any state.
    state.registers[1] = input
    run.go_on(function, edit state, processor)
  }

  run.annotate(edit function)
}
```
The guesses carry over, and the run's `cycles`, `branches`, `misses` and rates are those of all the
calls so far. **`annotate` replaces the function's old rates,** and doesn't add to them. A call that
fails leaves the run as it was. Going on with a different number of blocks fails with
`DifferentFunction`.

## A rare way out
A `break`, an error return or a slow path needn't keep a whole fork. If only the rare ways of inner
branches lead to a block, it can be the fork's *exit*. The rest is flattened, and ends in one
branch, which has a profile:
```text
top:
  p0 = r1 == 0
  (p0) r4 = r4 + r2
  (p0) p1 = r4 > 100
  p2 = p0 and p1
  (!p0) r4 = r4 - 1
  branch p2 to out else next runs 1000 taken 1% missed 1%

top: removed 2 branches, added an exit to out, from 11.16 to 5.16 cycles, saving 6000 in all
```
A way is rare if it's taken less than 10% of the time. To change that, pass `convert` a limit such
as `Limits { rare_below: 0.05 }`. It can be from 0, which allows no exits, to 0.5. A fork has at
most one exit, and gets it only if that saves more than flattening it whole.

The exit can be a side of an inner fork that would otherwise be flattened. It then has to save more
than the inner changes that it replaces or undoes, which aren't reported. Forks beyond the exit are
still flattened where they pay.

## A shared ending
If every way from a fork to its join is a jump, and the blocks that make those jumps all end with
the same instructions, the flat code has them once, and its cost counts them once. Here each side
worked out `r4`, and then divided it and stored it:
```text
top:
  p0 = r1 == 0
  (p0) r4 = r2 + r3
  (!p0) r4 = r2 - r3
  r5 = r4 / 7
  store r5 at r6
  jump next

top: removed 1 branch, from 31.00 to 23.00 cycles, saving 8000 in all
```
The instructions have to be written the same, guards included, and the size limits still count every
copy. The ending gets no new guard, unless the fork has an exit. Then it's switched off in the runs
that leave by the exit, since those never ran it.

## The machine
It has registers `r0` to `r255` of 64 bits, up to 64 predicate registers from `p0`, and a memory of
64-bit words. A block is a label, its instructions and one terminator, each on its own line, with
spaces between words. `;` starts a comment. Below, `a` and `b` are registers or signed 32-bit constants, and
`c` and `d` are conditions such as `p1` or `!p1`.

| Line | Meaning |
|-|-|
| `r1 = a`, `r1 = a + b` | Also `-` `*` `/` `%` `&` `\|` `^` `<<` `>>`. Dividing by zero faults. |
| `r1 = load a + b`, `store r1 at a + b` | `+ b` is optional. An address outside memory faults. |
| `p1 = a < b` | Also `==` `!=` `<=` `>` `>=` |
| `p1 = c`, `p1 = c and d`, `p1 = c or d` | Logic on predicates |
| `call f3` | Calls an outside routine |
| `(c) INSTRUCTION` | Does nothing, and can't fault, unless `c` holds |
| `jump LABEL`, `return` | Terminators |
| `branch c to LABEL else LABEL` | A terminator. To supply its rates, add `runs 1000 taken 50% missed 40%`. |

## What's proved, and what's tested
These are proved of what `convert` returns, for every function, processor and limits. The claims are
at the top of `convert`, and pass/rules.stet defines their words.
- **Instructions take effect under exactly the conditions they did before.** From any start, and
  through any loops, the new code performs the same moves, arithmetic, comparisons, loads, stores
  and calls, in the same order, and returns exactly if the original does. So a load that a branch
  protected still can't fault. Your own logic on predicates still switches the same instructions on,
  and leaves the same values in reserved registers.
- **Code leaves by an exit exactly when it did before,** having done just what it had done by then.
- **A flattened fork with no exit ends with its shared ending,** just as you wrote it. That's the
  longest run that all the ways to its join end with.
- **The branch to an exit has the rates that the old ones imply.** It has the fork's runs, and is
  taken as often as the fork left by the exit. It's missed as often as the old branches to the exit
  were together, or as it's taken if that's more, and at most 100%. Each rate is the exact one,
  rounded up to four places of a percent.
- **A fork is flattened only if its expected cost falls,** and all of its branches have rates. Each
  block of the result is either as it was, or is a reported change. Each reported change is in
  the result, so none that was undone is reported.
- **A change's flat cost is that of the code that you get:** the instructions that were put in, and
  any new branch at the rate written on it, rounded up to a millionth of a cycle.
- **A gain is never more than your rates imply,** taking the branches to be independent. The total
  in a change's text is rounded down.
- **Only free registers are borrowed.** Besides the fork's own instructions, the pass puts in only
  logic that writes a free predicate register. That's one which exists, isn't reserved, isn't named
  in the fork, and whose value at the join or the exit can't affect the rest of the function.
- **A call never moves or gets a new guard.** No flattened fork had a call in its sides, and a block
  that has a call keeps its label and its instructions. An exit isn't a side, so a fork can still be
  flattened when its rare way out leads to a call.
- The result is a well-formed function, and code is refused if it names a predicate register that
  the processor lacks.

`simulator.run` and `Run.go_on` are also proved never to panic. A call that goes wrong fails with a
`Fault`, `StillRunning` or `TooManyCycles`. `go_on` is proved to refuse a different number of
blocks, and to leave the measurements and the guesses alone whenever it fails.

Where those proofs stop:
- They assume that the routines you call don't use your predicate registers, and that your caller
  doesn't read them. **If you pass a value in one, list it in the processor's `reserved`,** or the
  pass may overwrite it.
- They go by meaning.stet, which says what code does. The simulator is proved to agree with it on
  each instruction: one that's disabled does nothing and can't fault, and the same operation gives
  the same values and the same fault under any guard that holds. The simulator's arithmetic, its way
  from block to block, and the cycles and rates that it measures are only tested.
- They take each instruction's cost from `Processor.cost_of`, which is only tested.
- The pass is proved to notice every predicate register that an instruction uses. That it counts no
  others, and so refuses no code needlessly, is only tested.
- That `convert` ends without a panic is only tested: on every graph of up to four blocks, on random
  ones, and on a million blocks. It checks these on every call, and would panic if one were false:
  - A fork's sides are entered only from inside it. None is the first block, and none always runs.
  - Each new guard is set before it's used. So is an exit's condition, in a borrowed register.
  - When a fork's sides are put in another order, each still comes before those that it leads to.
- A pass that flattened nothing would meet them all.

Only tested:
- **A fork that should be flattened is.** On random functions, with few registers, low limits and
  no exits, the result costs the least of any choice of inner and outer forks that a plain search
  finds. The forks that are found and the live registers agree with plain versions. How few
  registers a fork needs is tested on examples, and isn't always the fewest possible.
- **An `else if` chain fares the same whichever way round its branches are written,** if its sides
  are single blocks. Random chains get the same choices, costs and count of borrowed registers in
  every mixture.
- **Which exit a fork gets, if any.** That only rare ways lead to it, that it's the choice that
  saves the most, and that a branch which is kept for a call gets none, are compared with a plain
  version that tries every block, in exact arithmetic. So are the inner changes that an exit undoes,
  and what becomes of the forks beyond it.
- **An outer fork is flattened only if that beats its inner ones.** The cost that it has to beat is
  proved never to be too high, given the inner changes that were found and the gain of any that's
  undone. That gain comes from a cost that's proved never to be too low. Finding those changes is
  only tested.
- **A branch whose fork is within the size limits and has a call stays,** whatever its profile, even
  if a fork around it could take an exit to the call.
- An estimate is too low by no more than some millionths of a cycle.
- **A shared ending is there only once,** and takes no logic or borrowed register unless the fork
  has an exit. The costs and the choices agree with a plain version that cuts out the copies first.
- That the limits on a fork's size are kept, that each other instruction is still there just once,
  that the new code reads only registers which exist, and that the blocks keep their order.
- The reason that a branch was kept, a change's counts of branches and registers, that no change is
  listed twice, and that `total_gain()` rounds down.
- Many calls give each branch the counts that one loop would, if it sent the branch the same ways.
- Text that `format` writes is read back as the same function.

The main rule is also tested apart from meaning.stet, in the simulator. Every fork of up to five
blocks is run with every outcome of its branches, with and without an exit and a shared ending.
Random functions are also run before and after the pass.

NOTES.md has the rules in full.
