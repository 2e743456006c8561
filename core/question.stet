// What the caller asked, in numbers of any size. Every claim about an answer comes down to
// these definitions. None of this is compiled, and none of it calls the code that it judges.

import big { Integer }
import ./bounds { Bounds }
import ./error { Error }

pub spec data Question {
  vectors: List<List<Int>>,
  target: List<Int>,
  weights: List<Int>,
  bounds: List<Bounds>,
  costs: List<Int>,
}

// Any counts at all, for a claim's `every` and `any`. They needn't fit in an Int.
pub spec data Combination { counts: List<Int> }

// Real counts. Fractions are enough, since the real answer to a whole-number question is one.
pub spec data Fractions { numerators: List<Int>, denominator: Int }

// Fills in the weights, the bounds and the costs, if they were left out.
pub spec fn Question.of(
  vectors: [List<Int>],
  target: [Int],
  weights: [Int],
  bounds: [Bounds],
  costs: [Int],
) -> Question {
  Question {
    vectors,
    target,
    weights: if weights.size == 0 { target.map(_ => 1) } else { weights },
    bounds: if bounds.size == 0 { vectors.map(_ => Bounds {}) } else { bounds },
    costs: if costs.size == 0 { vectors.map(_ => 0) } else { costs },
  }
}

pub spec fn Question.is_well_formed(self) -> Bool {
  (every vector in @vectors { vector.size == @target.size })
    and @weights.size == @target.size
    and (every weight in @weights { weight >= 0 })
    and @bounds.size == @vectors.size
    and (every range in @bounds { not range.allows_nothing() })
    and @costs.size == @vectors.size
    and every cost in @costs { cost >= 0 }
}

// The error is about the question's form, and what it says is true.
pub spec fn Question.has_flaw(self, error: Error) -> Bool {
  match error {
    :wrong_vector_size(at) => @vectors.get(at) is some(vector) and vector.size != @target.size
    :wrong_number_of_weights => @weights.size != @target.size
    :wrong_number_of_bounds => @bounds.size != @vectors.size
    :wrong_number_of_costs => @costs.size != @vectors.size
    :negative_weight(at) => @weights.get(at) is some(weight) and weight < 0
    :negative_cost(at) => @costs.get(at) is some(cost) and cost < 0
    :empty_bounds(at) => @bounds.get(at) is some(range) and range.allows_nothing()
    else => false
  }
}

// There's a count for each vector, and each is within its bounds.
pub spec fn Question.allows(self, counts: [Int]) -> Bool {
  counts.size == @bounds.size and every i, count in counts { @bounds[i].allows(count) }
}

// This is the same question, except that some counts may have lost their bounds.
pub spec fn Question.loosens(self, other: Question) -> Bool {
  self == Question { ..other, bounds: @bounds }
    and @bounds.size == other.bounds.size
    and every i, range in @bounds { range == other.bounds[i] or range == Bounds {} }
}

// The squared distance: the weighted sum of the squares of what a combination misses by.
pub spec fn Question.distance(self, counts: [Int]) -> Int {
  opaque

  @scaled_distance(counts, 1)
}

// A squared distance is within the limit, if there's one.
pub spec fn is_near(distance: Int, limit: Integer?) -> Bool {
  if limit is some(most) { distance <= most.value() }
}

// The sum of each cost times the size of its count.
pub spec fn Question.cost(self, counts: [Int]) -> Int {
  opaque

  range_list(0, @costs.size).sum(i => item(@costs, i) * item(counts, i).abs())
}

// The order of the answers: the nearer first, then the cheaper, and then by the first count that
// differs.
pub spec fn Question.prefers(self, a: [Int], b: [Int]) -> Bool {
  if @distance(a) != @distance(b) { return @distance(a) < @distance(b) }
  if @cost(a) != @cost(b) { return @cost(a) < @cost(b) }
  wins_tie(a, b)
}

pub spec fn wins_tie(a: [Int], b: [Int]) -> Bool {
  opaque

  any at in 0..a.size {
    item(a, at) < item(b, at) and every i in 0..at { item(a, i) == item(b, i) }
  }
}

pub proof fn ties_are_transitive(a: [Int], b: [Int], c: [Int]) {
  claim if wins_tie(a, b) and wins_tie(b, c) { wins_tie(a, c) }
}

// The squared distance from `scale` times the target. For real counts that are fractions over
// `scale`, it's their squared distance times the square of `scale`.
pub spec fn Question.scaled_distance(self, counts: [Int], scale: Int) -> Int {
  range_list(0, @target.size).sum(axis => @weighted_miss(counts, scale, axis))
}

pub spec fn Question.weighted_miss(self, counts: [Int], scale: Int, axis: Int) -> Int {
  miss = coordinate(@vectors, counts, axis) - scale * item(@target, axis)
  item(@weights, axis) * (miss * miss)
}

// These counts land at the origin, wherever there's weight.
pub spec fn Question.is_idle(self, counts: [Int]) -> Bool {
  counts.size == @vectors.size and @scaled_distance(counts, 0) == 0
}

// The other vectors can cancel a multiple of this one, so it's zero or a real combination of them.
pub spec fn Question.is_dependent(self, at: Int) -> Bool {
  opaque

  any idle: Combination { @is_idle(idle.counts) and item(idle.counts, at) != 0 }
}

pub spec fn Question.is_independent(self) -> Bool {
  every at in 0..@vectors.size { not @is_dependent(at) }
}

// This change to the counts leaves the landing point as it is, wherever there's weight, and can be
// repeated for ever without breaking a bound.
pub spec fn Question.is_endless(self, change: [Int]) -> Bool {
  @is_idle(change) and every i, range in @bounds {
    (range.low is none or item(change, i) >= 0) and (range.high is none or item(change, i) <= 0)
  }
}

// This count moves in such a change.
pub spec fn Question.runs_on(self, at: Int) -> Bool {
  opaque

  any change: Combination { @is_endless(change.counts) and item(change.counts, at) != 0 }
}

pub spec fn Question.is_confined(self) -> Bool {
  every at in 0..@vectors.size { not @runs_on(at) }
}

// No real counts land closer than these, whatever the bounds.
pub spec fn Question.is_real_answer(self, real: Fractions) -> Bool {
  opaque

  real.numerators.size == @vectors.size and real.denominator > 0 and every other: Fractions {
    if other.numerators.size == @vectors.size and other.denominator > 0 {
      @scaled_distance(real.numerators, real.denominator) * (other.denominator * other.denominator)
        <= @scaled_distance(other.numerators, other.denominator)
          * (real.denominator * real.denominator)
    }
  }
}

// These counts are the real answer, rounded and then clamped to the bounds.
pub spec fn Question.is_simply_rounded(self, counts: [Int]) -> Bool {
  opaque

  any real: Fractions { @is_real_answer(real) and counts == @clamped(real.rounded()) }
}

pub spec fn Question.clamped(self, counts: [Int]) -> List<Int> {
  range_list(0, @bounds.size).map(i => @bounds[i].nearest_to(item(counts, i)))
}

pub spec fn Fractions.rounded(self) -> List<Int> {
  @numerators.map(numerator => nearest_whole(numerator, @denominator))
}

// A half goes away from zero.
pub spec fn nearest_whole(numerator: Int, denominator: Int) -> Int {
  opaque

  if denominator <= 0 { return 0 }
  if numerator >= 0 {
    (2 * numerator + denominator) / (2 * denominator)
  } else {
    -((-2 * numerator + denominator) / (2 * denominator))
  }
}

// One coordinate of the point where a combination lands.
pub spec fn coordinate(vectors: [List<Int>], counts: [Int], axis: Int) -> Int {
  range_list(0, vectors.size).sum(k => item(counts, k) * item(vectors[k], axis))
}

pub spec fn item(numbers: [Int], at: Int) -> Int { numbers.get(at) else 0 }
