// Decides whether the bounds let the counts of dependent vectors run on without end.

part proofs/endless

import big { Integer }
import ./basis { Dependent }
import ./bounds { Bounds }
import ./exact { values }
import ./linear
import ./problem { Problem }
import ./question { Combination, Question, item }
import ./region { Region }

// Returns the position of a count that can run on, if there's one.
pub fn running_count(problem: Problem, dependent: Dependent) -> Int? {
  claim if result is some(at) { problem.question().runs_on(at) }
  claim if result is none { problem.question().is_confined() }

  // The change that showed the vectors to be dependent will often do, and always if there are no
  // bounds.
  changes = changes_of(problem)
  if moves_endlessly(changes, dependent.change, dependent.at) { return dependent.at }

  // A change that moves anything moves one of the counts without bounds, up or down, or else it
  // moves some of the others away from their bounds.
  size = problem.bounds.size
  idle = Region.new(changes, exact.zero())
  away = problem.bounds.map(range => Integer.from_int(way_out(range)))
  if moving_count(idle.constrained(away, :at_least, exact.one())) is some(at) { return at }

  spec asked = problem.question()
  prove every change: Combination {
    if asked.is_endless(change.counts) {
      every i, range in asked.bounds { range.is_open() or item(change.counts, i) == 0 }
    }
  } by {
    bounded_counts_stay(asked, values(away), change.counts)
  }

  for i, range in problem.bounds {
    invariant every change: Combination {
      if asked.is_endless(change.counts) {
        every done in 0..i { item(change.counts, done) == 0 }
      }
    }

    if not range.is_open() { continue }

    row = exact.unit(size, i)
    if moving_count(idle.constrained(row, :at_least, exact.one())) is some(at) { return at }
    if moving_count(idle.constrained(row, :at_most, exact.one().neg())) is some(at) { return at }

    prove every change: Combination {
      if asked.is_endless(change.counts) { item(change.counts, i) == 0 }
    } by {
      prove idle.has(change.counts)
      linear.dot_with_one_term(values(row), change.counts, size, i)
    }
  }

  none
}

// The problem whose combinations are the changes that can be repeated for ever without breaking a
// bound. Their distance is how far they move the landing point.
fn changes_of(problem: Problem) -> Problem {
  claim are_changes(result.question(), problem.question())

  bounds =
    problem.bounds.map(range => Bounds { low: range.low.map(_ => 0), high: range.high.map(_ => 0) })
  target = problem.target.map(_ => exact.zero())
  changes = Problem.new(problem.vectors, target, problem.weights, bounds) catch _ {
    panic("the parts still fit together")
  }

  proof zero_target_gives_changes(changes.question(), problem.question())
  changes
}

// The sign of any move that can be repeated, for a count that has a bound.
fn way_out(range: Bounds) -> Int { Int(range.low is not none) - Int(range.high is not none) }

fn moves_endlessly(changes: Problem, change: [Integer], at: Int) -> Bool {
  claim every asked: Question {
    if result and are_changes(changes.question(), asked) { asked.runs_on(at) }
  }

  changes.allows(change) and changes.squared_distance(change).is_zero() and not change[at].is_zero()
}

// Finds a count that moves in one of these changes, or shows that there are none. Real counts
// settle it either way, since any multiple of a change will do as well.
fn moving_count(idle: Region) -> Int? {
  claim every asked: Question {
    if result is some(at) and are_changes(idle.problem.question(), asked) { asked.runs_on(at) }
  }

  claim if result is none {
    every change: Combination { not idle.has(change.counts) }
  }

  probe = idle.probe(exact.one())
  if idle.is_emptied_by(probe) { return none }

  change = probe.counts.numerators
  at = change.find_where(move => not move.is_zero())
    else panic("the constraint makes some count move")
  if not moves_endlessly(idle.problem, change, at) { panic("the change can't be repeated") }
  at
}
