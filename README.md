# ifconvert
A processor loses many cycles whenever it guesses a branch wrongly. This package is a compiler pass
that removes such branches from code for an invented machine, whose instructions can each be
switched on or off by a one-bit predicate register. You give it a function, with the rates at which
its branches are taken and guessed wrongly. It returns the new code, the estimated gain of each
change, and the reason that each other branch was kept.

A *fork* is a branch together with the blocks that its paths go through before they meet again.
Those blocks are its *sides*, and the block where they meet is its *join*. To *flatten* a fork is to
put its sides in one straight line, and give each instruction a *guard*: a condition, such as
`(p0)`, that switches it on. The pass does that only where the expected cost falls. It handles `if`,
`if`/`else`, nests of those, the shared sides that `and` and `or` leave, and code that already has
guards.

## Using it
Add the package to your project with `stet add PATH/TO/THIS/FOLDER local/ifconvert`. Then save this
program as example.stet, and run it with `stet run example.stet`. Its fork opens at `top`, has the
sides `read` and `zero`, and has `end` as its join.

```stet
import local/ifconvert
import local/ifconvert/assembly
import local/ifconvert/processor { Processor }

const source = """
  top:
    p0 = r1 != 0
    branch p0 to read else zero runs 1000 taken 50% missed 40%
  read:
    r2 = load r1
    jump end
  zero:
    r2 = 0
    jump end
  end:
    return
  """

fn main() {
  processor = Processor { predicate_count: 8, penalty: 16 }
  conversion = ifconvert.convert(assembly.parse(source), processor)
  Console.print(assembly.format(conversion.function))
  for change in conversion.changes { Console.print("{change}") }
  for kept in conversion.kept { Console.print("{kept}") }
}
```
It prints the flat code and the one change:
```text
top:
  p0 = r1 != 0
  (p0) r2 = load r1
  (!p0) r2 = 0
  jump end
end:
  return

top: removed 1 branch, from 8.90 to 3.00 cycles, saving 5900 in all
```

demo/main.stet measures a loop's rates in the simulator, converts it and runs it again. Build it
with `stet build demo/main.stet -o tmp/demo`, and run `tmp/demo`.

| Module | What it has |
|-|-|
| ifconvert | `convert`, and the `Limits` on a fork's size and on what's rare |
| code | Instructions and blocks, and `Function.new`, to build code without text |
| assembly | `parse` and `format` |
| processor | The costs of instructions and wrong guesses, and the predicate registers to use |
| report | `Change`, with its `exit`, `gain()` and `total_gain()`, and `Kept`, with its `reason` |
| simulator | `run` and `Run.go_on` to count cycles, and `Run.annotate` to fill in the rates |

## Measuring rates
`simulator.run` calls a function once. **A fresh run guesses that no branch is taken,** and learns
from there, so a branch that's taken in a single call looks as if it's always missed. To measure
many calls, go on from the first:
```stet
import local/ifconvert/code { Function }
import local/ifconvert/processor { Processor }
import local/ifconvert/simulator { State }

fn measure(edit function: Function, processor: Processor) {
  var state = State {}
  var run = simulator.run(function, edit state, processor)
  for input in 1..1000 {
    state = State {}  // Each call can start in any state.
    state.registers[1] = input
    run.go_on(function, edit state, processor)
  }

  run.annotate(edit function)
}
```
The guesses carry over, and the run's `cycles`, `branches`, `misses` and rates are those of all the
calls so far. **`annotate` replaces the function's old rates,** and doesn't add to them. A call that
fails leaves the run as it was. Going on with a different number of blocks fails with
`DifferentFunction`.

## A rare way out
A `break`, an error return or a slow path needn't keep a whole fork. If only the rare ways of inner
branches lead to a block, it can be the fork's *exit*. The rest is flattened, and ends in one
branch, which has a profile:
```text
top:
  p0 = r1 == 0
  (p0) r4 = r4 + r2
  (p0) p1 = r4 > 100
  p2 = p0 and p1
  (!p0) r4 = r4 - 1
  branch p2 to out else next runs 1000 taken 1% missed 1%

top: removed 2 branches, added an exit to out, from 11.16 to 5.16 cycles, saving 6000 in all
```
A way is rare if it's taken less than 10% of the time. To change that, pass `convert` a limit such
as `Limits { rare_below: 0.05 }`. It can be from 0, which allows no exits, to 0.5. A fork has at
most one exit, and gets it only if that saves more than flattening it whole.

The exit can be a side of an inner fork that would otherwise be flattened. It then has to save more
than the inner changes that it replaces or undoes, which aren't reported. Forks beyond the exit are
still flattened where they pay.

## A shared ending
If every way from a fork to its join is a jump, and the blocks that make those jumps all end with
the same instructions, those are its *shared ending*. The flat code has them once, after the rest,
and its cost counts them once. Here each side worked out `r4`, and then divided it and stored it:
```text
top:
  p0 = r1 == 0
  (p0) r4 = r2 + r3
  (!p0) r4 = r2 - r3
  r5 = r4 / 7
  store r5 at r6
  jump next

top: removed 1 branch, from 31.00 to 23.00 cycles, saving 8000 in all
```
The instructions have to be written the same, guards included, and the size limits still count every
copy. The ending gets no new guard, unless the fork has an exit. Then it's switched off in the runs
that leave by the exit, since those never ran it.

## The machine
It has registers `r0` to `r255` of 64 bits, up to 64 predicate registers from `p0`, and a memory of
64-bit words. A block is a label, its instructions and one *terminator*, which says where to go
next. In the `code` module, a terminator is `Block.exit`, of the type `Exit`, which isn't the same
thing as a fork's exit.

In text, each of those has its own line, with spaces between words, and `;` starts a comment. Below,
`a` and `b` are registers or signed 32-bit constants, and `c` and `d` are conditions such as `p1` or
`!p1`.

| Line | Meaning |
|-|-|
| `r1 = a`, `r1 = a + b` | Also `-` `*` `/` `%` `&` `\|` `^` `<<` `>>`. Dividing by zero faults. |
| `r1 = load a + b`, `store r1 at a + b` | `+ b` is optional. An address outside memory faults. |
| `p1 = a < b` | Also `==` `!=` `<=` `>` `>=` |
| `p1 = c`, `p1 = c and d`, `p1 = c or d` | Logic on predicates |
| `call f3` | Calls an outside routine |
| `(c) INSTRUCTION` | Does nothing, and can't fault, unless `c` holds |
| `jump LABEL`, `return` | Terminators |
| `branch c to LABEL else LABEL` | A terminator. To supply its rates, add `runs 1000 taken 50% missed 40%`. |

## Limits
- **A rate has at most four decimal places of a percent,** apart from trailing zeros. So `33.33330%`
  is read, and `33.333333%` is refused.
- **A small reported gain can be a small loss.** When several ways share an exit, its branch can be
  missed more often than its rate says. One loop with two such ways was reported to save 7,745
  cycles, and ran 0.3% slower in the simulator.
- **Predicate registers belong to one function.** If your caller or a routine that you call uses
  one, list it in the processor's `reserved`, or the pass may overwrite it. The proofs assume that
  the routines you call don't use them.

The pass takes linear time. On one core, a function of a million blocks takes about this long, as
measured by test/scale.stet and slow/full_chains.stet after `stet build`:

| Shape | Seconds |
|-|-|
| Small forks | 0.2 to 1 |
| Forks nested 32 deep | 1.7, or 3 with a rare way out |
| `else if` chains of 16 tests, whose cases are all rare | 3 to 5.5 |
| The same with 32 tests, and `max_blocks: 63` | 12 to 18 |

Such chains are slow because each case could be the exit of each fork around it. With other rates or
sides, or written the other way round, they took up to 6 and 25 seconds, and twice that if
registers also ran out. `Limits { rare_below: 0 }` skips that work.

## What's proved, and what's tested
These are proved of whatever `convert` returns. The claims are at the top of that function, and
pass/rules.stet defines their words.
- **The code does what it did.** From any start, the same moves, arithmetic, comparisons, loads,
  stores and calls take effect in the same order, and it returns or leaves by an exit exactly when
  it did before. So a load that a branch protected still can't fault. Reserved registers get the
  same values too.
- **A fork is flattened only if all its branches have rates, and its expected cost falls.** Its flat
  cost is that of the code that you get, with any new branch at its written rate, rounded up to a
  millionth of a cycle. Its gain is never more than your rates imply, if branches are independent,
  and the total in its text is rounded down.
- **Each block that's left is as it was or is a reported change,** and each such change is there.
- **Only free predicate registers are borrowed.** They exist, aren't reserved, aren't named in the
  fork, and hold nothing that's needed after the join or the exit.
- **A call never moves or gets a new guard.**
- **The branch to an exit has the fork's runs, and is taken as often as the fork left that way.**
  It's missed as often as the old branches to the exit were together, or as it's taken if that's
  more, and at most 100%. Each rate is the exact one, rounded up to four places of a percent.
- **A flat fork with no exit ends with its longest shared ending,** just as you wrote it.
- **The result is well formed,** and a function is refused if it names a predicate register that the
  processor lacks.

The proofs go by meaning.stet, which says what code does, and the simulator is proved to agree with
it on each instruction. `simulator.run` and `Run.go_on` are proved never to panic. `go_on` is proved
to refuse a different number of blocks, and to leave the run alone whenever it fails.

A pass that flattened nothing would meet all of those claims. The rest is only tested, by examples,
by comparing random functions with plain versions, and by running them before and after the pass:
- **A fork that pays is flattened.** An outer one has to beat its inner ones, and of several exits,
  the one that saves the most is taken. Only rare ways lead to an exit, the size limits are kept,
  and a branch that stays for a call isn't removed by way of an exit.
- **It borrows few registers,** though not always the fewest. An `else if` chain whose sides are
  single blocks gets the same choices, costs and count of registers, whichever way round each of its
  branches is written.
- **Nothing is repeated or reordered needlessly.** Each instruction is there once, the blocks keep
  their order, and a shared ending takes no logic or borrowed register unless there's an exit.
- **`convert` doesn't panic, and refuses no code needlessly.** It checks some things on every call,
  such as that sides have no other entrance and that a guard is set before it's used, and would
  panic if one were false. That the new code reads only registers which exist is tested too.
- **The other numbers and words are right.** That covers `Processor.cost_of`, from which the proofs
  take their costs, how little an estimate loses by rounding, the report's reasons, counts and
  `total_gain()`, the simulator's arithmetic, jumps and measurements, and reading back what `format`
  writes.

## Changing it
NOTES.md has the rules that always have to hold, and the finer ones that this page leaves out. To
check a change, run `stet prove --thorough` and `stet test --thorough --scripts`.

| To find | Read |
|-|-|
| What becomes of each block | pass/planner.stet |
| The decision about one branch | pass/choosing.stet |
| Its forks, and the rule for calls | pass/search.stet and pass/fork.stet |
| What a fork costs | pass/cost.stet, pass/nesting.stet and the shortcuts in pass/bounds.stet |
| Its flat code and its new branch | pass/flatten.stet, pass/replacing.stet and pass/rates.stet |
| Tests of the whole pass | tests/, and the plain versions in tests/plain/ |
| Timings | test/, and the longer one in slow/, which you run by hand |
