// Carries the shortlist's rules, which are about big integers, over to the caller's own numbers.

part of wholefit

spec fn stands_for(answer: Answer<Integer>, entry: Entry) -> Bool {
  answer.squared_distance == entry.squared_distance and answer.counts == values(entry.counts)
}

spec fn solves(answer: Answer<Integer>, problem: Problem) -> Bool {
  problem.is_allowed(answer.counts)
    and answer.squared_distance.value() == problem.weighted_misses(answer.counts)
}

spec fn is_widened(problem: Problem, vectors: [List<Int>], target: [Int], weights: [Int]) -> Bool {
  problem.vectors.size == vectors.size
    and (every k, vector in vectors { values(problem.vectors[k]) == vector })
    and values(problem.target) == target
    and every axis, weight in problem.weights { weight.value() == (weights.get(axis) else 1) }
}

proof fn fit_is_exact(
  fit: Fit<Integer>,
  problem: Problem,
  vectors: [List<Int>],
  target: [Int],
  weights: [Int],
) {
  require is_widened(problem, vectors, target, weights)
  require every answer in fit.answers { solves(answer, problem) }
  require if fit.rounded is some(rounded) { solves(rounded, problem) }
  claim every answer in fit.answers { is_exact(answer, vectors, target, weights) } by {
    same_distance(problem, vectors, target, weights, answer.counts)
  }

  claim if fit.rounded is some(rounded) { is_exact(rounded, vectors, target, weights) }
}

proof fn same_distance(
  problem: Problem,
  vectors: [List<Int>],
  target: [Int],
  weights: [Int],
  counts: [Int],
) {
  require is_widened(problem, vectors, target, weights), counts.size == vectors.size
  claim problem.weighted_misses(counts)
    == range_list(0, target.size).sum(axis => weighted_miss(counts, vectors, target, weights, axis))

  prove every axis in 0..target.size {
    problem.coordinate(counts, axis) == coordinate(counts, vectors, axis)
  }

  prove every axis in 0..target.size {
    problem.weighted_miss(counts, axis) == weighted_miss(counts, vectors, target, weights, axis)
  }
}

proof fn equal_by_values(a: [Integer], b: [Integer]) {
  claim if values(a) == values(b) { a == b }

  if values(a) == values(b) {
    prove every i in 0..a.size { a[i] == b[i] } by { a[i].equals_by_value(b[i]) }
  }
}
