// Works out the profile of the branch that leads to a flat fork's exit.
//
// `bounds.least_penalty` predicts how often that branch is missed. If you lower that rate, lower
// the bound too, or exits that now pay will be skipped.

part proofs/rates

import ../code { Block, Profile, Rate, Share }
import ./cost { profile_at, scale }
import ./fork { Fork }

const million = 1_000_000

// What's counted: the runs that leave by the exit, or the wrong guesses of the branches to it.
pub type Event = leaving | missing

// How often the event happens at a node each time that it runs, in millionths.
spec fn count_at(event: Event, fork: Fork, blocks: [Block], at: Int) -> Int {
  require 0 <= at < fork.nodes.size

  profile = profile_at(fork, blocks, at) else return 0
  node = fork.nodes[at]
  if node.if_true != fork.exit_position() and node.if_false != fork.exit_position() { return 0 }
  match event {
    :leaving if node.if_true == fork.exit_position() => profile.taken.units
    :leaving => million - profile.taken.units
    :missing => profile.missed.units
  }
}

// How often it happens from a node on, over paths of up to `depth` nodes. So that nothing is
// rounded, it's in millionths, and is multiplied by a million for each level of depth.
spec fn count_from(event: Event, fork: Fork, blocks: [Block], at: Int, depth: Int) -> Int {
  opaque

  decreases max(depth, 0)

  if depth <= 0 or not 0 <= at < fork.nodes.size { return 0 }
  taken = profile_at(fork, blocks, at)?.taken.units else million
  if_true = count_from(event, fork, blocks, fork.nodes[at].if_true, depth - 1)
  if_false = count_from(event, fork, blocks, fork.nodes[at].if_false, depth - 1)
  count_at(event, fork, blocks, at) * scale(depth) + taken * if_true + (million - taken) * if_false
}

// The share is how often the event happens in one run of the fork, rounded up to a millionth.
spec fn is_frequency(share: Share, event: Event, fork: Fork, blocks: [Block]) -> Bool {
  opaque

  depth = fork.nodes.size
  exact = count_from(event, fork, blocks, 0, depth)
  (share.units - 1) * scale(depth) < exact <= share.units * scale(depth)
}

// The new branch is taken as often as the fork left by the exit. It's missed as often as the old
// branches to the exit were together, or as often as it's taken if that's more, and at most always.
pub spec fn is_exit_profile(profile: Profile, fork: Fork, blocks: [Block]) -> Bool {
  is_frequency(profile.taken, :leaving, fork, blocks) and any missed: Share {
    is_frequency(missed, :missing, fork, blocks)
      and profile.missed == min(max(missed, profile.taken), 1)
  }
}

// Returns the profile of the new branch, for a fork whose branches all have one.
pub fn exit_profile(fork: Fork, blocks: [Block], runs: Size) -> Profile {
  proved require fork.is_in(blocks)
  claim result.runs == runs and is_exit_profile(result, fork, blocks)

  taken = frequency(:leaving, fork, blocks)
  missed = frequency(:missing, fork, blocks)
  Profile { runs, taken, missed: min(max(missed, taken), 1) }
}

// An exact number of millionths, in base one million. The first digit is the whole part, and each
// of a fork's nodes adds a place.
type Digits = [u32; 65]

// Returns how often the event happens in one run of the fork. It's only rounded at the end, and
// then up. Rounding at each branch would raise some rates that fit a Share exactly.
fn frequency(event: Event, fork: Fork, blocks: [Block]) -> Share {
  proved require fork.is_in(blocks)
  claim is_frequency(result, event, fork, blocks)

  // How often it happens from each node on.
  var ahead = List<Digits>.filled(fork.nodes.size + 2, [0; 65])
  for at, node in reverse fork.nodes {
    invariant every done in at..fork.nodes.size + 2 {
      is_count(ahead[done], event, fork, blocks, done, fork.nodes.size - at)
    }

    var taken: Rate = 1, here: Rate = 0
    if blocks[node.block].exit is :branch(branch) {
      profile = branch.profile else panic("every branch has a profile")
      taken = profile.taken
      if node.if_true == fork.exit_position() { here = event.rate(profile, true) }
      if node.if_false == fork.exit_position() { here = event.rate(profile, false) }
    }

    digits = blend(here, ahead[node.if_true], ahead[node.if_false], taken, fork.nodes.size - at)
    proof adding_a_node(digits, ahead, event, fork, blocks, at)
    ahead[at] = digits
  }

  proof rounding_up(ahead[0], 1, fork.nodes.size)
  Share.units(Int(ahead[0][0]) + Int(ahead[0][1..=fork.nodes.size].any(digit => digit != 0)))
}

// Returns how often the event happens at a branch, given which of its ways leads to the exit.
fn Event.rate(self, profile: Profile, is_true: Bool) -> Rate {
  match self {
    :leaving => if is_true { profile.taken } else { 1 - profile.taken }
    :missing => profile.missed
  }
}

// Returns `base`, plus the average of `a` at this rate and `b` otherwise. The result has this many
// places, and `a` and `b` have fewer.
fn blend(base: Rate, a: Digits, b: Digits, rate: Rate, places: Int) -> Digits {
  proved require 1 <= places <= 64
  claim has_places(result, places)
  claim value(result, 0, places)
    == base.units * scale(places)
      + rate.units * value(a, 0, places - 1)
      + (million - rate.units) * value(b, 0, places - 1)

  var digits: Digits = [0; 65], carry = 0
  for at in reverse 0..places {
    invariant carry * scale(places - at) + value(digits, at + 1, places)
      == rate.units * value(a, at, places - 1) + (million - rate.units) * value(b, at, places - 1)

    sum = rate.units * a[at] + (million - rate.units) * b[at] + carry
    digits[at + 1] = u32(sum % million)
    carry = sum / million
  }

  digits[0] = u32(base.units + carry)
  digits
}
