# ifconvert
A compiler pass that flattens short, unpredictable branches into predicated instructions, where that
costs less than the processor's wrong guesses. It handles `if`, `if`/`else`, nests of those, the
shared sides that `and` and `or` leave, and code that's already predicated. It returns the new code,
the estimated gain of each change, and the reason that each other branch was kept.

## Using it
Add the package to your project with `stet add PATH/TO/THIS/FOLDER local/ifconvert`.

```stet
import local/ifconvert
import local/ifconvert/assembly
import local/ifconvert/processor { Processor }

const source = """
  top:
    p0 = r1 != 0
    branch p0 to read else zero runs 1000 taken 50% missed 40%
  read:
    r2 = load r1
    jump end
  zero:
    r2 = 0
    jump end
  end:
    return
  """

fn main() {
  processor = Processor { predicate_count: 8, penalty: 16 }
  conversion = ifconvert.convert(assembly.parse(source), processor)
  Console.print(assembly.format(conversion.function))
  for change in conversion.changes { Console.print("{change}") }
  for kept in conversion.kept { Console.print("{kept}") }
}
```
```text
top:
  p0 = r1 != 0
  (p0) r2 = load r1
  (!p0) r2 = 0
  jump end
end:
  return

top: removed 1 branch, from 8.90 to 3.00 cycles, saving 5900 in all
```

demo/main.stet measures a loop's rates in the simulator, converts it and runs it again. Build it
with `stet build demo/main.stet -o tmp/demo`, and run `tmp/demo`.

| Module | What it has |
|-|-|
| ifconvert | `convert`, and the `Limits` on a fork's size |
| code | Instructions and blocks, and `Function.new`, to build code without text |
| assembly | `parse` and `format` |
| processor | The costs of instructions and wrong guesses, and the predicate registers to use |
| report | `Change`, with `gain()` and `total_gain()`, and `Kept`, with its `reason` |
| simulator | `run`, which counts cycles, and `Run.annotate`, which fills in the rates |

The pass takes linear time. On one core, a function of a million blocks takes 0.2 to 0.6 seconds.

## The machine
It has registers `r0` to `r255` of 64 bits, up to 64 predicate registers from `p0`, and a memory of
64-bit words. A block is a label, its instructions and one exit, each on its own line, with spaces
between words. `;` starts a comment. Below, `a` and `b` are registers or signed 32-bit constants, and
`c` and `d` are conditions such as `p1` or `!p1`.

| Line | Meaning |
|-|-|
| `r1 = a`, `r1 = a + b` | Also `-` `*` `/` `%` `&` `\|` `^` `<<` `>>`. Dividing by zero faults. |
| `r1 = load a + b`, `store r1 at a + b` | `+ b` is optional. An address outside memory faults. |
| `p1 = a < b` | Also `==` `!=` `<=` `>` `>=` |
| `p1 = c`, `p1 = c and d`, `p1 = c or d` | Logic on predicates |
| `call f3` | Calls an outside routine |
| `(c) INSTRUCTION` | Does nothing, and can't fault, unless `c` holds |
| `jump LABEL`, `return` | Exits |
| `branch c to LABEL else LABEL` | An exit. To supply its rates, add `runs 1000 taken 50% missed 40%`. |

## What's proved, and what's tested
Proved:
- Each reported change is to a fork that runs, and its flat cost is below its estimated cost with
  branches. That flat cost is the cost of the instructions that were made for the fork. The
  estimate, and putting those instructions in place, are only tested.
- A fork is chosen only if none of the sides that were found has a call. Finding them is only
  tested.
- The registers that may be borrowed are those that the processor has and doesn't reserve, and a
  register is lent only if it was marked free and isn't on loan. Working out which are free, and
  when to give them back, is only tested.
- In the simulator, a disabled instruction changes nothing and doesn't fault.

Only tested:
- **Instructions take effect under the same conditions as before.** Every fork of up to five blocks
  is run with every outcome of its branches. Random functions, with loops, guards and faults, are
  run before and after the pass, and their effects are compared one by one.
- The forks that are found, the live registers and the estimated gains agree with plain versions.
- Text that `format` writes is read back as the same function.

NOTES.md has the rules, and the choices that were made where SPEC.md is silent.
