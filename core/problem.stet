// A problem whose parts are known to fit together, and the distance that's to be made small.

import big { Integer }
import ./bounds { Bounds }
import ./error { Error }

pub type Problem {
  pub readonly vectors: List<List<Integer>>,
  pub readonly target: List<Integer>,
  pub readonly weights: List<Integer>,
  pub readonly bounds: List<Bounds>,
}
  claim @weights.size == @target.size and @bounds.size == @vectors.size
  claim every vector in @vectors { vector.size == @target.size }
  claim every range in @bounds { not range.is_empty() }

// With no weights, each coordinate weighs 1. With no bounds, each count may be any whole number.
pub fn Problem.new(
  take vectors: List<List<Integer>>,
  take target: List<Integer>,
  take weights: List<Integer>,
  take bounds: List<Bounds>,
) -> Problem fails Error {
  claim if succeeds {
    result.vectors == old vectors and result.target == old target
  }

  claim if succeeds and not (old weights).is_empty() { result.weights == old weights }
  claim if succeeds and (old weights).is_empty() {
    every weight in result.weights { weight.value() == 1 }
  }

  claim if succeeds and not (old bounds).is_empty() { result.bounds == old bounds }

  if vectors.find_where(vector => vector.size != target.size) is some(at) {
    fail :wrong_vector_size(at)
  }

  if weights.is_empty() { weights = List.filled(target.size, Integer.from_int(1)) }
  if weights.size != target.size { fail :wrong_number_of_weights }
  if weights.find_where(weight => weight.sign() < 0) is some(at) { fail :negative_weight(at) }

  if bounds.is_empty() { bounds = List.filled(vectors.size, Bounds {}) }
  if bounds.size != vectors.size { fail :wrong_number_of_bounds }
  if bounds.find_where(range => range.is_empty()) is some(at) { fail :empty_bounds(at) }

  Problem { vectors, target, weights, bounds }
}

pub fn Problem.with_bounds(self, take bounds: List<Bounds>) -> Problem {
  require bounds.size == @bounds.size, bounds.all(range => not range.is_empty())

  Problem { ..self, bounds }
}

// Whether there's one count for each vector, and each is within its bounds.
pub fn Problem.allows(self, counts: [Integer]) -> Bool {
  claim result == @is_allowed(values(counts))

  if counts.size != @bounds.size { return false }
  for i, count in counts {
    if not @bounds[i].has(count) { return false }
  }

  true
}

// Moves each count that's out of bounds to the bound that it's past.
pub fn Problem.clamp(self, counts: [Integer]) -> List<Integer> {
  require counts.size == @bounds.size
  claim @is_allowed(values(result))

  List.filled_by(counts.size, i => @bounds[i].clamp(counts[i]))
}

// Adds up, over the coordinates, the weight times the square of what the combination misses by.
pub fn Problem.squared_distance(self, counts: [Integer]) -> Integer {
  require counts.size == @vectors.size
  claim result.value() == @weighted_misses(values(counts))

  var total = Integer.from_int(0)
  for axis, wanted in @target {
    invariant total.value() == range_list(0, axis).sum(done => @weighted_miss(values(counts), done))

    miss = @reached(counts, axis).sub(wanted)
    total = total.add(@weights[axis].mul(miss.mul(miss)))
  }

  total
}

// One coordinate of the point where a combination lands.
fn Problem.reached(self, counts: [Integer], axis: Int) -> Integer {
  require counts.size == @vectors.size, 0 <= axis < @target.size
  claim result.value() == @coordinate(values(counts), axis)

  var total = Integer.from_int(0)
  for i, count in counts {
    invariant total.value()
      == range_list(0, i).sum(k => values(counts)[k] * @vectors[k][axis].value())

    total = total.add(count.mul(@vectors[i][axis]))
  }

  total
}

// The claims above are written in terms of these definitions.

pub spec fn values(numbers: [Integer]) -> [Int] { numbers.map(number => number.value()) }

pub spec fn Problem.is_allowed(self, counts: [Int]) -> Bool {
  counts.size == @bounds.size and every i, count in counts { @bounds[i].allows(count) }
}

pub spec fn Problem.weighted_misses(self, counts: [Int]) -> Int {
  require counts.size == @vectors.size

  range_list(0, @target.size).sum(axis => @weighted_miss(counts, axis))
}

pub spec fn Problem.weighted_miss(self, counts: [Int], axis: Int) -> Int {
  require counts.size == @vectors.size, 0 <= axis < @target.size

  miss = @coordinate(counts, axis) - @target[axis].value()
  @weights[axis].value() * (miss * miss)
}

pub spec fn Problem.coordinate(self, counts: [Int], axis: Int) -> Int {
  require counts.size == @vectors.size, 0 <= axis < @target.size

  range_list(0, counts.size).sum(k => counts[k] * @vectors[k][axis].value())
}
