// Converts functions of a million blocks, in several shapes, and prints how long each takes. Work
// that grew faster than the function would never finish here.

import ../assembly
import ../ifconvert { Limits }
import ./chains { Chain }

const block_count = 1_000_000
const profile = "runs 1000 taken 50% missed 40%"
const rare = "runs 1000 taken 2% missed 2%"

table Shape  | piece_size: Int | change_count: Int {
  diamonds   | 3               | 333_333
  nests      | 4               | 250_000
  deep       | 1               | 31_250
  chain      | 1               | 1
  ladder     | 1               | 0
  exits      | 3               | 333_333
  deep_exits | 1               | 31_250
  rivals     | 2               | 0
  endings    | 2               | 31_250
  undone     | 2               | 500_000
}

// Returns the blocks of one piece, which starts at s{n} and goes on to s{n + 1}.
fn piece(shape: Shape, n: Int) -> Text {
  next = "s{n + 1}"
  match shape {
    :diamonds => "s{n}:\np0 = r0 < r1\nbranch p0 to a{n} else b{n} {profile}\n"
      + "a{n}:\nr2 = load r0\nr2 = r2 + 1\njump {next}\nb{n}:\nr2 = 0\njump {next}\n"

    // (x and y) or z, with a side that's shared.
    :nests => "s{n}:\np0 = r0 < r1\nbranch p0 to a{n} else b{n} {profile}\n"
      + "a{n}:\np0 = r1 < r2\nbranch p0 to c{n} else b{n} {profile}\n"
      + "b{n}:\np0 = r2 < r3\nbranch p0 to c{n} else {next} {profile}\n"
      + "c{n}:\nstore r1 at r0\njump {next}\n"

    // Nests of 32 branches. Each level pays, and is flattened again with the one around it.
    :deep => "s{n}:\n(p1) r2 = r2 + 1\np0 = r0 < r1\n"
      + "branch p0 to {next} else s{(n + 1).round_up(32)} runs 1000 taken 99% missed 50%\n"

    // One nest, as deep as the function is long. Every search runs to the size limit.
    :chain => "s{n}:\np0 = r0 < r1\nbranch p0 to {next} else end {profile}\n"

    // Each block also leads back, so what's live has to travel the whole way in both directions.
    :ladder => "s{n}:\n(p{n % 8}) r0 = 1\nbranch p0 to {next} else s{max(n - 1, 0)} {profile}\n"

    // A fork with a rare way out.
    :exits => "s{n}:\np0 = r0 < r1\nbranch p0 to a{n} else b{n} {profile}\n"
      + "a{n}:\np1 = r1 < r2\nbranch p1 to end else {next} {rare}\n"
      + "b{n}:\nr2 = 0\njump {next}\n"

    // Nests of 31 branches around one that leads out, so each level has rates to work out.
    :deep_exits => if n % 32 == 31 {
      "s{n}:\np0 = r0 < r1\nbranch p0 to end else {next} {rare}\n"
    } else {
      "s{n}:\np0 = r0 < r1\nbranch p0 to {next} else s{(n + 1).round_up(32)} "
        + "runs 1000 taken 98.7654% missed 50%\n"
    }

    // Nests of 16 branches, each with a rare side that could be the exit. None of them pays.
    :rivals => Chain { test_count: 16, taken: 2, missed: 2 }.link(n, "r2 = r2 / 3")

    // Nests of 15 branches, whose 16 sides all end alike. Each level shares that ending again.
    :endings => {
      rest = "r2 = r2 / 3\nstore r2 at r0\njump s{(n + 1).round_up(16)}\n"
      if n % 16 == 15 {
        "s{n}:\njump a{n}\na{n}:\n{rest}"
      } else {
        "s{n}:\np0 = r0 < r1\nbranch p0 to a{n} else {next} runs 1000 taken 10% missed 60%\n"
          + "a{n}:\nr2 = r1\n{rest}"
      }
    }

    // Each piece's exit undoes a change that had absorbed the next piece.
    :undone => "s{n}:\np0 = r0 < r1\nbranch p0 to a{n} else end {profile}\n"
      + "a{n}:\np0 = r1 < r2\nbranch p0 to {next} else end runs 500 taken 2% missed 50%\n"
  }
}

fn limits_for(shape: Shape) -> Limits {
  if shape is :undone { Limits { max_blocks: 2 } } else { Limits {} }
}

fn main() -> u8 {
  for shape in Shape.all {
    count = block_count / shape.piece_size
    var text = ""
    for n in 0..count { text.add(piece(shape, n)) }
    text.add("s{count}:\njump end\nend:\nreturn\n")

    start = Clock.monotonic()
    function = assembly.parse(text)
    parsed = Clock.monotonic()
    conversion = ifconvert.convert(function, limits: limits_for(shape))
    converted = Clock.monotonic()

    counts = "{conversion.changes.size} changes, {conversion.kept.size} kept"
    times = "parsed in {(parsed - start).ms()} ms, converted in {(converted - parsed).ms()} ms"
    Console.print("{shape.name}: {counts}; {times}")
    if conversion.changes.size != shape.change_count {
      Log.line("expected {shape.change_count} changes")
      return 1
    }
  }

  0
}
