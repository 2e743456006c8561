part of endless

// The first question's allowed combinations at a distance of 0 are the second's endless changes.
spec fn are_changes(changes: Question, asked: Question) -> Bool {
  changes.vectors.size == asked.vectors.size and every change: Combination {
    asked.is_endless(change.counts)
      == (changes.allows(change.counts) and changes.distance(change.counts) == 0)
  }
}

proof fn zero_target_gives_changes(changes: Question, asked: Question) {
  require asked.is_well_formed(), changes.is_well_formed()
  require changes.vectors == asked.vectors, changes.weights == asked.weights
  require every x in changes.target { x == 0 }
  require every i, range in asked.bounds {
    changes.bounds[i].low == (if range.low is none { none } else { some(0) })
      and changes.bounds[i].high == (if range.high is none { none } else { some(0) })
  }

  claim are_changes(changes, asked)

  prove every change: Combination {
    changes.distance(change.counts) == asked.scaled_distance(change.counts, 0)
  } by {
    sum_same(
      range_list(0, asked.target.size),
      axis => changes.weighted_miss(change.counts, 1, axis),
      axis => asked.weighted_miss(change.counts, 0, axis),
    )
  }
}

// No count with a bound can move toward it, so if they don't move away in all, none of them moves.
proof fn bounded_counts_stay(asked: Question, away: [Int], change: [Int]) {
  spec size = asked.bounds.size

  require asked.is_endless(change), linear.dot(away, change, size) <= 0
  require every i, range in asked.bounds { item(away, i) == way_out(range) }

  claim every i, range in asked.bounds { range.is_open() or item(change, i) == 0 }
}
