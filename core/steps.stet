// Counts the work that's been done. A step is one count tried.
//
// Every search runs in a *turn*, and two things can stop it. If the turn's steps are used up,
// `spend` fails with TurnEnded, which the search's `run` catches so as to return false. If the
// caller's are, it fails with :out_of_steps, which nothing in the package catches.

import ./error { Error }

// About how many steps it takes to put one count on a list. Any value is correct.
const steps_per_count = 8

pub type Steps {
  pub readonly taken: Int,
  pub readonly max_steps: Int?,
  pub readonly turn_end: Int?,
}

pub data TurnEnded {}

pub fn Steps.new(max_steps: Int?) -> Steps { Steps { taken: 0, max_steps, turn_end: none } }

// Gives the next search this many steps, or all that are left if it's none.
pub fn Steps.start_turn(edit self, length: Int?) { @turn_end = length.map(steps => @taken + steps) }

// Takes a step. A long list takes many steps without having stalled, so a search can make its turn
// longer by saying how many counts are on its list.
pub fn Steps.spend(edit self, listed_counts: Int = 0) fails Error | TurnEnded {
  if @turn_end is some(end) and @taken >= end + steps_per_count * listed_counts {
    fail TurnEnded {}
  }

  if @max_steps is some(most) and @taken >= most { fail Error.out_of_steps }
  @taken += 1
}
