// Why a twin changes no answer.

part of twins

spec fn with_twin(counts: [Int], at: Int) -> List<Int> { counts + [item(counts, at)] }

// Each allowed combination is still allowed, as far away and as dear, if its twin has the same
// count.
spec fn is_twinned(larger: Question, asked: Question, at: Int) -> Bool {
  opaque

  every given: Combination {
    if asked.allows(given.counts) {
      larger.allows(with_twin(given.counts, at))
        and larger.distance(with_twin(given.counts, at)) == asked.distance(given.counts)
        and larger.cost(with_twin(given.counts, at)) == asked.cost(given.counts)
    }
  }
}

proof fn equal_twins_cost_nothing(larger: Question, asked: Question, at: Int, counts: [Int]) {
  spec size = asked.vectors.size
  spec axes = asked.target.size
  spec both = with_twin(counts, at)

  require 0 <= at < size,
    counts.size == size,
    asked.costs.size == size,
    larger.vectors.size == size + 1
  require larger.target == asked.target + [0], larger.costs == asked.costs + [0]
  require every axis in 0..axes {
    item(larger.weights, axis) == item(asked.weights, axis)
      and item(larger.vectors[size], axis) == 0
      and every i in 0..size {
        item(larger.vectors[i], axis) == item(asked.vectors[i], axis)
      }
  }

  require item(larger.vectors[size], axes) == -1
  require every i in 0..size {
    item(larger.vectors[i], axes) == if i == at { 1 } else { 0 }
  }

  claim larger.distance(both) == asked.distance(counts), larger.cost(both) == asked.cost(counts)

  prove every axis in 0..axes {
    larger.weighted_miss(both, 1, axis) == asked.weighted_miss(counts, 1, axis)
  } by {
    prove range_list(0, size).sum(k => item(both, k) * item(larger.vectors[k], axis))
      == coordinate(asked.vectors, counts, axis)
    prove coordinate(larger.vectors, both, axis) == coordinate(asked.vectors, counts, axis)
  }

  prove range_list(0, size).sum(k => item(both, k) * item(larger.vectors[k], axes)) == counts[at]
  prove coordinate(larger.vectors, both, axes) == 0
  prove larger.weighted_miss(both, 1, axes) == 0
  prove range_list(0, axes).sum(axis => larger.weighted_miss(both, 1, axis))
    == asked.scaled_distance(counts, 1)
}

proof fn twins_break_no_tie(a: [Int], b: [Int], at: Int) {
  require 0 <= at < a.size, a.size == b.size
  claim if wins_tie(with_twin(a, at), with_twin(b, at)) { wins_tie(a, b) }
}

// A rival with its twin is on the finished list, and so was offered, or beyond the limit, or behind
// both lists.
proof fn rival_is_settled(twinned: Shortlist, at: Int, shortlist: Shortlist, rival: [Int]) {
  spec asked = shortlist.problem.question()
  spec size = asked.vectors.size

  require 0 <= at < size, twinned.problem.vectors.size == size + 1
  require twinned.is_complete(), is_twinned(twinned.problem.question(), asked, at)
  require every entry in twinned.entries { shortlist.settles(values(entry.counts)[..size]) }
  require twinned.limit == shortlist.limit
  require if twinned.is_full() {
    shortlist.is_full() and twinned.last_counts() == with_twin(shortlist.last_counts(), at)
  }

  claim shortlist.settles(rival)

  if asked.allows(rival) {
    spec both = Combination { counts: with_twin(rival, at) }
    prove twinned.settles(both.counts)
    prove both.counts[..size] == rival
    if twinned.is_full() { twins_break_no_tie(shortlist.last_counts(), rival, at) }
  }
}
