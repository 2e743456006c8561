// The nearest combinations that have been seen so far. Every answer passes through here, and is
// checked and measured against the problem itself, so the rules below hold whatever a search
// offers.

import big { Integer }
import ./exact { values }
import ./problem { Problem }

pub data Entry { counts: List<Integer>, squared_distance: Integer }

pub type Shortlist {
  pub readonly problem: Problem,
  pub readonly capacity: Int,
  // The combination that the list began with, which may since have been pushed off it.
  pub readonly baseline: Entry,
  pub readonly entries: List<Entry>,
}
  claim 1 <= @entries.size <= @capacity
  claim @baseline.is_true_of(@problem) and every entry in @entries { entry.is_true_of(@problem) }
  claim @entries[0].distance() <= @baseline.distance()
  claim every j in 0..@entries.size {
    every i in 0..j {
      @entries[i].distance() <= @entries[j].distance() and @entries[i].counts != @entries[j].counts
    }
  }

pub fn Shortlist.new(
  take problem: Problem,
  capacity: Int,
  take counts: List<Integer>,
) -> Shortlist {
  proved require capacity >= 1 and problem.question().allows(values(counts))

  baseline = Entry { squared_distance: problem.squared_distance(counts), counts }
  Shortlist { problem, capacity, baseline, entries: [baseline] }
}

// Puts a combination in its place, unless it's out of bounds, is already there or is too far.
pub fn Shortlist.offer(edit self, take counts: List<Integer>) {
  if not @problem.allows(counts) { return }

  distance = @problem.squared_distance(counts)
  first_tie = @entries.partition_point(entry => entry.squared_distance.compare(distance) < 0)
  past_ties = @entries.partition_point(entry => entry.squared_distance.compare(distance) <= 0)
  ties = @entries[first_tie..past_ties]
  if ties.any(tie => tie.counts == counts) { return }

  at = first_tie + ties.count(tie => comes_before(tie.counts, counts))
  @entries.insert(at, Entry { counts, squared_distance: distance })
  @entries.truncate(@capacity)
}

// Whether a squared distance, given as a fraction, is too far to earn a place. One that ties with
// the last entry may still earn it.
pub fn Shortlist.rules_out(self, numerator: Integer, denominator: Integer) -> Bool {
  @entries.size == @capacity
    and numerator.compare(@entries[@entries.size - 1].squared_distance.mul(denominator)) > 0
}

// Ties go by the first count that differs, so that the answers don't depend on the search's order.
fn comes_before(a: [Integer], b: [Integer]) -> Bool {
  for i, count in a {
    if count != b[i] { return count.compare(b[i]) < 0 }
  }

  false
}

pub spec fn Entry.distance(self) -> Int { @squared_distance.value() }

pub spec fn Entry.is_true_of(self, problem: Problem) -> Bool {
  problem.question().allows(values(@counts))
    and @distance() == problem.question().distance(values(@counts))
}
