// The weighted inner products of some vectors and a target. Every distance follows from them, so
// the work that starts from here doesn't depend on the number of coordinates.

part proofs/gram

import big { Integer }
import ./bounds { Bounds }
import ./exact { rows_of, values }
import ./linear { applied, combined, diagonal, form }
import ./problem { Problem }
import ./question { Combination, Fractions, Question, item }
import ./real_counts { RealCounts }

// A symmetric matrix, with a row for each vector and a last one for the target.
pub type Gram { pub readonly products: List<List<Integer>> } where products.size >= 1
  claim every row in @products { row.size == @products.size }
  claim linear.is_symmetric(@matrix()) and linear.is_semidefinite(@matrix())

// A squared distance, times the square of its counts' denominator, and the sign of its slope along
// the first count that was held still.
pub data Floor { distance: Integer, slope: Int }

pub fn Gram.of(problem: Problem) -> Gram {
  claim result.measures(problem.question())

  rows = problem.vectors + [problem.target]
  weighted = rows.map(row => List.filled_by(row.size, axis => row[axis].mul(problem.weights[axis])))
  products = weighted.map(a => rows.map(b => exact.dot(a, b)))

  spec asked = problem.question()
  prove every i, a in rows {
    every j, b in rows {
      products[i][j].value() == form(diagonal(asked.weights), values(a), values(b))
    }
  } by {
    prove products[i][j].value() == linear.dot(values(weighted[i]), values(b), asked.weights.size)
    prove every axis, weight in asked.weights {
      item(values(weighted[i]), axis) == weight * item(values(a), axis)
    }

    weighted_dot(asked.weights, values(weighted[i]), values(a), values(b))
  }

  proof products_measure(rows_of(products), asked)
  Gram { products }
}

// The number of vectors, which is also the target's row.
pub fn Gram.size(self) -> Size { @products.size - 1 }

// Holds the given counts still, by dropping their vectors and moving the target to make up.
pub fn Gram.holding(self, counts: [Integer?]) -> Gram {
  require counts.size == @size()

  var rows = List<List<Integer>>()
  for i, count in counts {
    if count is none { rows.push(exact.unit(@products.size, i)) }
  }

  rows.push(counts.map(count => count?.neg() else exact.zero()) + [exact.one()])
  @of_combinations(rows)
}

// The products of other vectors, each made of so many of these, and the same target.
pub fn Gram.recombined(self, recipes: [List<Integer>]) -> Gram {
  proved require every recipe in recipes { recipe.size == @size() }
  claim result.size() == recipes.size and result.recombines(self, rows_of(recipes))

  rows = recipes.map(recipe => recipe + [exact.zero()]) + [exact.unit(@products.size, @size())]
  new = @of_combinations(rows)
  prove every real: Fractions {
    if real.numerators.size == recipes.size {
      new.scaled_distance(real.numerators, real.denominator)
        == @scaled_distance(combined(rows_of(recipes), real.numerators, @size()), real.denominator)
    }
  } by {
    target_stays(self, new, rows_of(recipes), rows_of(rows), real.numerators, real.denominator)
  }

  new
}

// Each row is so many of each vector and of the target. The last row becomes the new target.
fn Gram.of_combinations(self, rows: [List<Integer>]) -> Gram {
  claim linear.are_products(result.matrix(), @matrix(), rows_of(rows))

  against_each = rows.map(row => exact.combine(@products, row, @products.size))
  products = rows.map(a => against_each.map(b => exact.dot(a, b)))

  prove every i, a in rows {
    every j, b in rows {
      products[i][j].value() == form(@matrix(), values(a), values(b))
    }
  } by {
    linear.symmetric_rows(@matrix(), values(b))
  }

  proof linear.products_are_sound(rows_of(products), @matrix(), rows_of(rows))
  Gram { products }
}

// Whether no real counts land closer than these, which is when the distance has no slope there.
pub fn Gram.is_lowest_at(self, real: RealCounts) -> Bool {
  require real.numerators.size == @size()
  claim every asked: Question {
    if result and @measures(asked) { asked.is_real_answer(real.fractions()) }
  } by {
    if result and @measures(asked) { flat_is_lowest(self, asked, real.fractions()) }
  }

  exact.sign(real.denominator) > 0 and @slopes(real)[..@size()].all(slope => slope.is_zero())
}

// The squared distance at these real counts, if it's the least that the first few can make it
// within their bounds while the rest stay as they are. That's when no move that they're allowed
// goes downhill.
pub fn Gram.floor_at(self, real: RealCounts, bounds: [Bounds]) -> Floor? {
  require bounds.size < @size(), real.numerators.size == @size()
  claim if result is some(floor) {
    real.denominator.value() > 0 and every other: Combination {
      if is_uphill(other.counts, real.fractions(), bounds, floor.slope) {
        floor.distance.value()
          <= @scaled_distance(other.counts, 1)
            * (real.denominator.value() * real.denominator.value())
      }
    }
  }

  if exact.sign(real.denominator) <= 0 { return none }

  slopes = @slopes(real)
  for i, range in bounds {
    slope = exact.sign(slopes[i])
    if slope == 0 { continue }

    downhill_end = try if slope > 0 { range.low } else { range.high }
    if real.numerators[i].compare(real.denominator.mul_int(downhill_end)) != 0 { return none }
  }

  floor = Floor {
    distance: exact.dot(point_of(real), slopes),
    slope: exact.sign(slopes[bounds.size]),
  }

  prove every other: Combination {
    if is_uphill(other.counts, real.fractions(), bounds, floor.slope) {
      floor.distance.value()
        <= @scaled_distance(other.counts, 1) * (real.denominator.value() * real.denominator.value())
    }
  } by {
    stuck_is_floor(self, real.fractions(), bounds, floor.slope, other.counts)
  }

  floor
}

// Returns a row, and the most that its dot product can be with any counts that land within this
// squared distance. It comes from the distance's tangent at these real counts.
pub fn Gram.tangent(self, real: RealCounts, radius: Integer) -> (List<Integer>, Integer) {
  require real.numerators.size == @size()
  claim result.0.size == @size() and every other: Combination {
    if other.counts.size == @size() and @scaled_distance(other.counts, 1) <= radius.value() {
      linear.dot(values(result.0), other.counts, @size()) <= result.1.value()
    }
  }

  (slopes, scale) = (@slopes(real), real.denominator)
  row = slopes.map(slope => slope.mul(scale).mul_int(2))
  most = radius.mul(scale.mul(scale)).add(exact.dot(point_of(real), slopes)).add(row[@size()])
  prove every other: Combination {
    if other.counts.size == @size() and @scaled_distance(other.counts, 1) <= radius.value() {
      linear.dot(values(row[..@size()]), other.counts, @size()) <= most.value()
    }
  } by {
    above_tangent(self, real.fractions(), values(row[..@size()]), radius.value(), other.counts)
  }

  (row[..@size()], most)
}

// Whether these counts show that a vector is dependent, by using it and yet landing at the origin.
pub fn Gram.shows_dependent(self, counts: [Integer], at: Int) -> Bool {
  require counts.size == @size(), 0 <= at < @size()
  claim every asked: Question {
    if result and @measures(asked) { asked.is_dependent(at) }
  }

  length = @scaled_distance_of(RealCounts { numerators: counts, denominator: exact.zero() })
  length.is_zero() and not counts[at].is_zero()
}

fn Gram.scaled_distance_of(self, real: RealCounts) -> Integer {
  claim result.value() == @scaled_distance(values(real.numerators), real.denominator.value())

  exact.dot(point_of(real), @slopes(real))
}

// How fast the distance grows with each count, times a positive factor. The last is the target's.
fn Gram.slopes(self, real: RealCounts) -> List<Integer> {
  claim values(result)
    == applied(@matrix(), lifted(values(real.numerators), real.denominator.value()))

  point = point_of(real)
  @products.map(row => exact.dot(row, point))
}

fn point_of(real: RealCounts) -> List<Integer> {
  claim values(result) == lifted(values(real.numerators), real.denominator.value())

  real.numerators + [real.denominator.neg()]
}

// The claims above are written in terms of these definitions.

pub spec fn Gram.matrix(self) -> List<List<Int>> { rows_of(@products) }

// What a combination misses by, as so many of each vector and of the target.
pub spec fn lifted(counts: [Int], scale: Int) -> List<Int> { counts + [-scale] }

pub spec fn Gram.scaled_distance(self, counts: [Int], scale: Int) -> Int {
  form(@matrix(), lifted(counts, scale), lifted(counts, scale))
}

// These products give the same distances as the question does.
pub spec fn Gram.measures(self, asked: Question) -> Bool {
  @products.size == asked.vectors.size + 1 and every real: Fractions {
    if real.numerators.size == asked.vectors.size {
      @scaled_distance(real.numerators, real.denominator)
        == asked.scaled_distance(real.numerators, real.denominator)
    }
  }
}

// These products give the distances that the other's do, once counts have gone through the recipes.
pub spec fn Gram.recombines(self, other: Gram, recipes: [List<Int>]) -> Bool {
  every real: Fractions {
    if real.numerators.size == recipes.size {
      @scaled_distance(real.numerators, real.denominator)
        == other.scaled_distance(combined(recipes, real.numerators, other.size()), real.denominator)
    }
  }
}

// The first few counts are within their bounds, and the next is where it is in `real`, or uphill
// from there. The rest are where they are in `real`.
pub spec fn is_uphill(counts: [Int], real: Fractions, bounds: [Bounds], slope: Int) -> Bool {
  counts.size == real.numerators.size and every i, count in counts {
    move = count * real.denominator - real.numerators[i]
    if i < bounds.size {
      bounds[i].allows(count)
    } else if i == bounds.size {
      (slope >= 0 and move >= 0) or (slope <= 0 and move <= 0)
    } else {
      move == 0
    }
  }
}
