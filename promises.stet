// The terms that the claims in wholefit.stet are written in. None of this is compiled.

part of wholefit

pub spec fn is_well_formed(
  vectors: [List<Int>],
  target: [Int],
  weights: [Int],
  bounds: [Bounds],
) -> Bool {
  (every vector in vectors { vector.size == target.size })
    and (weights.size == 0 or weights.size == target.size)
    and (every weight in weights { weight >= 0 })
    and (bounds.size == 0 or bounds.size == vectors.size)
    and every range in bounds {
      if range.low is some(low) and range.high is some(high) { low <= high }
    }
}

// There's a count for each vector, and each is within its bounds if it has any.
pub spec fn is_within(counts: [Int], bounds: [Bounds], vector_count: Int) -> Bool {
  counts.size == vector_count
    and every i, range in bounds { i < counts.size and range.allows(counts[i]) }
}

pub spec fn is_distinct<Distance: Owned>(answers: [Answer<Distance>]) -> Bool {
  every j in 0..answers.size {
    every i in 0..j { answers[i].counts != answers[j].counts }
  }
}

pub spec fn is_nearest_first(answers: [Answer<Integer>]) -> Bool {
  every j in 0..answers.size {
    every i in 0..j {
      answers[i].squared_distance.value() <= answers[j].squared_distance.value()
    }
  }
}

// The margin is never negative, and if there's a second answer, it's the gap to that.
pub spec fn margin_is_right(fit: Fit<Integer>) -> Bool {
  margin = fit.margin else return fit.answers.size == 1
  margin.value() >= 0
    and if fit.answers.size >= 2 {
      margin.value()
        == fit.answers[1].squared_distance.value() - fit.answers[0].squared_distance.value()
    }
}

// The answer's squared distance is the weighted sum of the squares of what it misses by.
pub spec fn is_exact(
  answer: Answer<Integer>,
  vectors: [List<Int>],
  target: [Int],
  weights: [Int],
) -> Bool {
  answer.squared_distance.value() == range_list(0, target.size)
    .sum(axis => weighted_miss(answer.counts, vectors, target, weights, axis))
}

pub spec fn weighted_miss(
  counts: [Int],
  vectors: [List<Int>],
  target: [Int],
  weights: [Int],
  axis: Int,
) -> Int {
  miss = coordinate(counts, vectors, axis) - (target.get(axis) else 0)
  (weights.get(axis) else 1) * (miss * miss)
}

pub spec fn coordinate(counts: [Int], vectors: [List<Int>], axis: Int) -> Int {
  range_list(0, counts.size).sum(k => counts[k] * (vectors.get(k)?.get(axis) else 0))
}
