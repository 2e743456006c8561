// The nearest combinations that have been seen so far. Every answer passes through here, and is
// checked and measured against the problem itself, so the rules below hold whatever a search
// offers.

part proofs/shortlist

import big { Integer }
import ./blocks { Blocks }
import ./exact { values }
import ./problem { Problem }
import ./question { Combination, is_near, item, ties_are_transitive, wins_tie }

pub data Entry { counts: List<Integer>, squared_distance: Integer, cost: Integer }

fn Entry.of(problem: Problem, take counts: List<Integer>) -> Entry {
  Entry { squared_distance: problem.squared_distance(counts), cost: problem.cost(counts), counts }
}

pub type Shortlist {
  pub readonly problem: Problem,
  pub readonly capacity: Int,
  // No entry's squared distance is more than this.
  pub readonly limit: Integer?,
  // The combination that was offered first. It may be beyond the limit, or have been pushed off.
  pub readonly baseline: Entry,
  blocks: Blocks,
  // What the blocks hold, for claims.
  pub readonly entries: ProofOnly<List<Entry>>,
}
  claim @entries == @blocks.items()
  claim @capacity >= 1 and @entries.size <= @capacity
  claim @baseline.is_true_of(@problem) and every entry in @entries { entry.is_true_of(@problem) }
  claim every entry in @entries { is_near(entry.distance(), @limit) }
  claim if is_near(@baseline.distance(), @limit) {
    @entries.size >= 1 and @entries[0].distance() <= @baseline.distance()
  }
  claim every j in 0..@entries.size {
    every i in 0..j { @entries[i].is_ahead_of(@entries[j]) }
  }

pub fn Shortlist.new(
  take problem: Problem,
  capacity: Int,
  take counts: List<Integer>,
  take limit: Integer? = none,
) -> Shortlist {
  proved require capacity >= 1 and problem.question().allows(values(counts))

  baseline = Entry.of(problem, counts)
  var blocks = Blocks.new()
  if not is_beyond(baseline.squared_distance, limit) {
    blocks.insert(blocks.find(baseline), baseline)
  }

  Shortlist { problem, capacity, limit, baseline, entries: proof_only(blocks.items()), blocks }
}

pub fn Shortlist.size(self) -> Size {
  claim result == @entries.size

  @blocks.size
}

pub fn Shortlist.is_full(self) -> Bool { @size() == @capacity }

pub fn Shortlist.last(self) -> read Entry {
  claim @entries.size >= 1 and result == @entries[@entries.size - 1]

  @blocks.last() else panic("the list has an entry")
}

// A copy of the first few entries, or of them all.
pub fn Shortlist.listed(self, most: Int = Int.max_value()) -> List<Entry> {
  claim result == @entries[..min(most, @entries.size)]

  @blocks.first(min(most, @size()))
}

// With no limit, this doesn't take the time to measure them.
pub fn Shortlist.is_beyond_limit(self, counts: [Integer]) -> Bool {
  @limit is not none and is_beyond(@problem.squared_distance(counts), @limit)
}

fn is_beyond(squared_distance: Integer, limit: Integer?) -> Bool {
  claim result == not is_near(squared_distance.value(), limit)

  limit is some(most) and squared_distance.compare(most) > 0
}

// Puts a combination in its place, unless it's out of bounds, is already there or is too far.
pub fn Shortlist.offer(edit self, take counts: List<Integer>) {
  claim @follows(old self) and @settles(values(old counts))

  if not @problem.allows(counts) { return }

  offered = Entry.of(@problem, counts)
  if is_beyond(offered.squared_distance, @limit) { return }

  place = @blocks.find(offered)
  spec at = @blocks.index(place)
  if @blocks.get(place) is some(entry) and entry.compare(offered) == 0 { return }

  prove every i in 0..at { @entries[i].is_ahead_of(offered) } by {
    ahead_is_transitive(@entries[i], @entries[at - 1], offered)
  }

  prove every i in at..@entries.size { offered.is_ahead_of(@entries[i]) } by {
    ahead_is_transitive(offered, @entries[at], @entries[i])
  }

  spec inserted = offered
  @blocks.insert(place, offered)
  if @blocks.size > @capacity { @blocks.remove_last() }
  @entries = proof_only(@blocks.items())
  prove every rival: Combination {
    if (old self).settles(rival.counts) or rival.counts == values(inserted.counts) {
      @settles(rival.counts)
    }
  } by {
    insertion_settles(old self, self, at, inserted, rival.counts)
  }
}

// Carries a finished list over to the same problem with tighter bounds, which all its entries keep.
pub fn Shortlist.tightened(
  take self,
  take problem: Problem,
  take baseline_counts: List<Integer>,
) -> Shortlist {
  proved require @is_complete() and @problem.question().loosens(problem.question())
  proved require problem.question().allows(values(baseline_counts))
  proved require every entry in @entries { problem.question().allows(values(entry.counts)) }
  claim result.is_complete()

  spec before = self
  spec asked = problem.question()
  prove every rival: Combination {
    asked.distance(rival.counts) == @problem.question().distance(rival.counts)
      and asked.cost(rival.counts) == @problem.question().cost(rival.counts)
  }

  spec simple = Combination { counts: values(baseline_counts) }
  prove before.settles(simple.counts)
  baseline = Entry.of(problem, baseline_counts)
  Shortlist { ..self, problem, baseline }
}

// A finished list with room to spare would be the same if it had more.
pub fn Shortlist.lengthened(take self, capacity: Int) -> Shortlist {
  proved require @is_complete() and not @is_full() and capacity >= @capacity
  claim result.is_complete()

  Shortlist { ..self, capacity }
}

// A finished list that's full would be the same if its limit were farther out.
pub fn Shortlist.widened(take self, take limit: Integer?) -> Shortlist {
  proved require @is_complete() and @is_full()
  proved require @limit is some(most) and is_near(most.value(), limit)
  claim result.is_complete()

  Shortlist { ..self, limit }
}

// The largest squared distance that may still earn a place, or none if any may.
pub fn Shortlist.radius(self) -> read Integer? {
  if @is_full() { return @last().squared_distance }
  if @limit is some(most) { most } else { none }
}

// Whether a squared distance, given as a fraction, is too far to earn a place.
pub fn Shortlist.rules_out(self, numerator: Integer, denominator: Integer) -> Bool {
  claim every rival: Combination {
    if result
        and denominator.value() > 0
        and numerator.value() <= @problem.question().distance(rival.counts) * denominator.value() {
      @settles(rival.counts)
    }
  }

  @radius() is some(radius) and numerator.compare(radius.mul(denominator)) > 0
}

// Ties go by cost, and then by the first count that differs, so that the answers don't depend on
// the search's order.
pub fn Entry.compare(self, other: Entry) -> Int {
  proved require @counts.size == other.counts.size
  claim if result < 0 { @is_ahead_of(other) }
  claim if result > 0 { other.is_ahead_of(self) }
  claim if result == 0 { values(@counts) == values(other.counts) }

  by_distance = @squared_distance.compare(other.squared_distance)
  if by_distance != 0 { return by_distance }

  by_cost = @cost.compare(other.cost)
  if by_cost != 0 { return by_cost }

  for at, count in @counts {
    by_count = count.compare(other.counts[at])
    if by_count != 0 { return by_count }
  }

  0
}

// The claims above are written in terms of these definitions.

// There's no need to offer these counts. They're out of bounds, or beyond the limit, or on the
// list, or behind a full one.
pub spec fn Shortlist.settles(self, counts: [Int]) -> Bool {
  opaque

  asked = @problem.question()
  not asked.allows(counts)
    or not is_near(asked.distance(counts), @limit)
    or (any entry in @entries { values(entry.counts) == counts })
    or (@entries.size == @capacity
      and asked.prefers(values(@entries[@capacity - 1].counts), counts))
}

// This is a later state of the same list, so whatever was settled still is.
pub spec fn Shortlist.follows(self, earlier: Shortlist) -> Bool {
  @problem == earlier.problem
    and @capacity == earlier.capacity
    and @limit == earlier.limit
    and @baseline == earlier.baseline
    and @entries.size >= earlier.entries.size
    and every rival: Combination {
      if earlier.settles(rival.counts) { @settles(rival.counts) }
    }
}

pub spec fn Shortlist.is_complete(self) -> Bool {
  every rival: Combination { @settles(rival.counts) }
}

// It's the finished list that was asked for.
pub spec fn Shortlist.is_finished(self, problem: Problem, capacity: Int, limit: Integer?) -> Bool {
  @problem == problem and @capacity == capacity and @limit == limit and @is_complete()
}

pub spec fn Shortlist.starts_simply_rounded(self) -> Bool {
  @problem.question().is_simply_rounded(values(@baseline.counts))
}

pub spec fn Shortlist.last_counts(self) -> List<Int> {
  last = @entries.last() else return []
  values(last.counts)
}

pub spec fn Entry.is_ahead_of(self, other: Entry) -> Bool {
  if @distance() != other.distance() { return @distance() < other.distance() }
  if @cost.value() != other.cost.value() { return @cost.value() < other.cost.value() }
  wins_tie(values(@counts), values(other.counts))
}

pub spec fn Entry.distance(self) -> Int { @squared_distance.value() }

pub spec fn Entry.is_true_of(self, problem: Problem) -> Bool {
  problem.question().allows(values(@counts))
    and @distance() == problem.question().distance(values(@counts))
    and @cost.value() == problem.question().cost(values(@counts))
}
