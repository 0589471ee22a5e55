import random
import ../code { Function }
import ./flatten { Flattener }
import ./fork { Finder, Limits }
import ./predicate_set
import ./rates
import ./samples

fn forks_with_exits(function: Function) -> List<Fork> {
  blocks = function.blocks
  edges = Flow.new(blocks)
  var finder = Finder.new(), forks = List<Fork>()
  for head in flow.postorder(blocks) {
    if blocks[head].exit is not :branch(_) { continue }
    finder.find(blocks, edges, head, Limits {}) catch _ {}
    for exit in finder.possible_exits.sorted() {
      finder.find(blocks, edges, head, Limits {}, exit) catch _ { continue }
      forks.push(finder.fork)
    }
  }

  forks
}

// Returns whether the code costs just what its bound says.
fn expect_within_bounds(fork: Fork, blocks: [Block]) -> Bool {
  processor = Processor {}
  missed = rates.exit_profile(fork, blocks, 1).missed
  penalty: Cycles = processor.penalty.mul(missed, :ceiling) else panic("a rate is at most 1")
  expect least_penalty(fork, blocks, processor) <= penalty

  var flattener = Flattener.new()
  free = predicate_set.below(64).without(predicate_set.below(samples.register_count))
  flattener.flatten(fork, blocks, free)
  real = straight_cost(flattener.code, processor) + processor.branch
  least = least_code_cost(fork, blocks, Flow.new(blocks), processor)
  expect least <= real
  least == real
}

test "no flat fork costs less than its bounds, and many cost no more" {
  set_time_limit(120s)
  var rng = random.new(1), exact = 0
  for _ in 0..3000 {
    var function = if rng.chance(0.3) {
      samples.nest(edit rng)
    } else {
      samples.with_rare_ways(edit rng)
    }

    if rng.chance(0.5) { function = samples.with_shared_endings(function, edit rng) }
    for fork in forks_with_exits(function) {
      exact += Int(expect_within_bounds(fork, function.blocks))
    }
  }

  expect exact > 500
}
