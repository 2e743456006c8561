// A problem whose parts are known to fit together, and the distance that's to be made small.

import big { Integer }
import ./bounds { Bounds }
import ./error { Error }
import ./exact { rows_of, values }
import ./question { Combination, Question, coordinate, item }

pub type Problem {
  pub readonly vectors: List<List<Integer>>,
  pub readonly target: List<Integer>,
  pub readonly weights: List<Integer>,
  pub readonly bounds: List<Bounds>,
  pub readonly costs: List<Int>,
}
  claim @weights.size == @target.size and @bounds.size == @vectors.size
  claim every vector in @vectors { vector.size == @target.size }
  claim every weight in @weights { weight.value() >= 0 }
  claim every range in @bounds { not range.is_empty() }
  claim @costs.size == @vectors.size and every cost in @costs { cost >= 0 }

pub spec fn Problem.question(self) -> Question {
  Question {
    vectors: rows_of(@vectors),
    target: values(@target),
    weights: values(@weights),
    bounds: @bounds,
    costs: @costs,
  }
}

// With no weights, each coordinate weighs 1. With no bounds, each count may be any whole number.
// With no costs, they're all 0.
pub fn Problem.new(
  take vectors: List<List<Integer>>,
  take target: List<Integer>,
  take weights: List<Integer>,
  take bounds: List<Bounds>,
  take costs: List<Int> = [],
) -> Problem fails Error {
  spec asked = Question.of(
    rows_of(old vectors),
    values(old target),
    values(old weights),
    old bounds,
    old costs,
  )

  claim succeeds == asked.is_well_formed()
  claim if succeeds { result.question() == asked }
  claim if fails Error(error) { asked.has_flaw(error) }

  if vectors.find_where(vector => vector.size != target.size) is some(at) {
    fail :wrong_vector_size(at)
  }

  if weights.is_empty() { weights = List.filled(target.size, Integer.from_int(1)) }
  if weights.size != target.size { fail :wrong_number_of_weights }
  if weights.find_where(weight => exact.sign(weight) < 0) is some(at) { fail :negative_weight(at) }

  if bounds.is_empty() { bounds = List.filled(vectors.size, Bounds {}) }
  if bounds.size != vectors.size { fail :wrong_number_of_bounds }
  if bounds.find_where(range => range.is_empty()) is some(at) { fail :empty_bounds(at) }

  if costs.is_empty() { costs = List.filled(vectors.size, 0) }
  if costs.size != vectors.size { fail :wrong_number_of_costs }
  if costs.find_where(cost => cost < 0) is some(at) { fail :negative_cost(at) }

  Problem { vectors, target, weights, bounds, costs }
}

pub fn Problem.with_bounds(self, take bounds: List<Bounds>) -> Problem {
  require bounds.size == @bounds.size, bounds.all(range => not range.is_empty())

  Problem { ..self, bounds }
}

pub fn Problem.has_wide_bounds(self) -> Bool { @bounds.any(range => range.width() is :wide) }

// The same problem with only its first few vectors.
pub fn Problem.with_first(self, size: Size) -> Problem {
  require size <= @vectors.size
  claim result.vectors.size == size
  claim if @question().is_independent() { result.question().is_independent() }

  first = Problem {
    ..self,
    vectors: @vectors[..size],
    bounds: @bounds[..size],
    costs: @costs[..size],
  }

  prove every idle: Combination {
    if @question().is_independent() and first.question().is_idle(idle.counts) {
      every at in 0..size { item(idle.counts, at) == 0 }
    }
  } by {
    if @question().is_independent() and first.question().is_idle(idle.counts) {
      first_stay_independent(@question(), first.question(), idle.counts)
    }
  }

  first
}

// Whether there's one count for each vector, and each is within its bounds.
pub fn Problem.allows(self, counts: [Integer]) -> Bool {
  claim result == @question().allows(values(counts))

  if counts.size != @bounds.size { return false }
  for i, count in counts {
    if not @bounds[i].has(count) { return false }
  }

  true
}

// Moves each count that's out of bounds to the bound that it's past.
pub fn Problem.clamp(self, counts: [Integer]) -> List<Integer> {
  require counts.size == @bounds.size
  claim @question().allows(values(result))
  claim values(result) == @question().clamped(values(counts))

  List.filled_by(counts.size, i => @bounds[i].clamp(counts[i]))
}

// Adds up, over the coordinates, the weight times the square of what the combination misses by.
pub fn Problem.squared_distance(self, counts: [Integer]) -> Integer {
  require counts.size == @vectors.size
  claim result.value() == @question().distance(values(counts))

  var total = Integer.from_int(0)
  for axis, wanted in @target {
    invariant total.value()
      == range_list(0, axis).sum(done => @question().weighted_miss(values(counts), 1, done))

    miss = @reached(counts, axis).sub(wanted)
    prove @question().weighted_miss(values(counts), 1, axis)
      == @weights[axis].value() * (miss.value() * miss.value())
    total = total.add(@weights[axis].mul(miss.mul(miss)))
  }

  total
}

pub fn Problem.cost(self, counts: [Integer]) -> Integer {
  require counts.size == @costs.size
  claim result.value() == @question().cost(values(counts))

  var total = exact.zero()
  for i, cost in @costs {
    invariant total.value()
      == range_list(0, i).sum(k => item(@costs, k) * item(values(counts), k).abs())

    if cost != 0 { total = total.add(counts[i].abs().mul_int(cost)) }
  }

  total
}

// One coordinate of the point where a combination lands.
fn Problem.reached(self, counts: [Integer], axis: Int) -> Integer {
  require counts.size == @vectors.size, 0 <= axis < @target.size
  claim result.value() == coordinate(rows_of(@vectors), values(counts), axis)

  var total = Integer.from_int(0)
  for i, count in counts {
    invariant total.value()
      == range_list(0, i).sum(k => item(values(counts), k) * item(rows_of(@vectors)[k], axis))

    total = total.add(count.mul(@vectors[i][axis]))
  }

  total
}

// Counts that are idle for the first few vectors are idle for them all, with 0 of the rest.
proof fn first_stay_independent(asked: Question, first: Question, idle: [Int]) {
  require asked.is_independent(), first.is_idle(idle), idle.size <= asked.vectors.size
  require first.vectors == asked.vectors[..idle.size]
  require first.target == asked.target, first.weights == asked.weights
  claim every at in 0..idle.size { item(idle, at) == 0 }

  spec all = Combination { counts: range_list(0, asked.vectors.size).map(i => item(idle, i)) }
  prove every axis in 0..asked.target.size {
    asked.weighted_miss(all.counts, 0, axis) == first.weighted_miss(idle, 0, axis)
  } by {
    prove every size in idle.size..=asked.vectors.size {
      coordinate(asked.vectors[..size], all.counts, axis) == coordinate(first.vectors, idle, axis)
    }
  }

  prove asked.is_idle(all.counts)
  prove every at in 0..idle.size { not asked.is_dependent(at) and item(all.counts, at) == 0 }
}
