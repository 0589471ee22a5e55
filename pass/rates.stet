// Works out the profile of the branch that leads to a flat fork's exit.

import ../code { Block, Profile, Rate, Share }
import ./fork { Fork }

const million = 1_000_000

// What's counted: the runs that leave by the exit, or the wrong guesses of the branches to it.
pub type Event = leaving | missing

// Returns the profile of the new branch, for a fork whose branches all have one.
pub fn exit_profile(fork: Fork, blocks: [Block], runs: Size) -> Profile {
  taken = frequency(:leaving, fork, blocks)
  missed = frequency(:missing, fork, blocks)
  Profile { runs, taken, missed: min(max(missed, taken), 1) }
}

// An exact number of millionths, in base one million. The first digit is the whole part, and each
// of a fork's nodes adds a place.
type Digits = [u32; 65]

// Returns how often the event happens in one run of the fork. It's only rounded at the end, and
// then up. Rounding at each branch would raise some rates that fit a Share exactly.
fn frequency(event: Event, fork: Fork, blocks: [Block]) -> Share {
  // How often it happens from each node on.
  var ahead = List<Digits>.filled(fork.nodes.size + 2, [0; 65])
  for at, node in reverse fork.nodes {
    var taken: Rate = 1, here: Rate = 0
    if blocks[node.block].exit is :branch(branch) {
      profile = branch.profile else panic("every branch has a profile")
      taken = profile.taken
      if node.if_true == fork.exit_position() { here = event.rate(profile, true) }
      if node.if_false == fork.exit_position() { here = event.rate(profile, false) }
    }

    ahead[at] = blend(here, ahead[node.if_true], ahead[node.if_false], taken, fork.nodes.size - at)
  }

  Share.units(Int(ahead[0][0]) + Int(ahead[0][1..=fork.nodes.size].any(digit => digit != 0)))
}

// Returns how often the event happens at a branch, given which of its ways leads to the exit.
fn Event.rate(self, profile: Profile, is_true: Bool) -> Rate {
  match self {
    :leaving => if is_true { profile.taken } else { 1 - profile.taken }
    :missing => profile.missed
  }
}

// Returns `base`, plus the average of `a` at this rate and `b` otherwise. The result has this many
// places, and `a` and `b` have fewer.
fn blend(base: Rate, a: Digits, b: Digits, rate: Rate, places: Int) -> Digits {
  var digits: Digits = [0; 65], carry = 0
  for at in reverse 0..places {
    sum = rate.units * a[at] + (million - rate.units) * b[at] + carry
    digits[at + 1] = u32(sum % million)
    carry = sum / million
  }

  digits[0] = u32(base.units + carry)
  digits
}
