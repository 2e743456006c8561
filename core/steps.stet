// Counts the work that's been done, against the caller's limit. A step is one count tried.

import ./error { Error }

// About how many steps it takes to put one count on a list. Any value is correct.
const steps_per_count = 8

pub type Steps { pub readonly taken: Int, pub readonly limit: Int?, turn_end: Int? = none }

// One search has used up its turn. Unlike :out_of_steps, this never reaches the caller.
pub data TurnEnded {}

pub fn Steps.new(limit: Int?) -> Steps { Steps { taken: 0, limit } }

// Gives the next search this many steps, or all that are left if it's none.
pub fn Steps.start_turn(edit self, length: Int?) { @turn_end = length.map(steps => @taken + steps) }

// Takes a step for a search whose list has this many counts on it. A long list takes many steps
// without having stalled, so it makes the turn longer.
pub fn Steps.advance(edit self, listed_counts: Int) fails Error | TurnEnded {
  if @turn_end is some(end) and @taken >= end + steps_per_count * listed_counts {
    fail TurnEnded {}
  }

  @spend()
}

// A count of its own for a search that has no turns, which runs out after this many steps, or
// sooner if the caller's do.
pub fn Steps.loan(self, length: Int) -> Steps {
  Steps.new(if @limit is some(most) { min(length, most - @taken) } else { length })
}

pub fn Steps.repay(edit self, loan: Steps) { @taken += loan.taken }

// Takes a step for a search that has no turns.
pub fn Steps.spend(edit self) fails Error {
  if @limit is some(most) and @taken >= most { fail Error.out_of_steps }
  @taken += 1
}
