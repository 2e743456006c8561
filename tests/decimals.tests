// Compares solve_real with the model. Each case is drawn as whole thousandths, so the model never
// sees a float, and then written as the floats that a caller would type.

import random { Rng }
import wholefit { Answer, Bounds, Fit }
import ./model { Case }

// The case's vectors and target are in units of 10^exponent, and its weights in 10^weight_exponent.
data Scaled { case: Case, exponent: Int, weight_exponent: Int }

fn floats(numbers: [Int], exponent: Int) -> List<F64> {
  numbers.map(number => F64.from_decimal(number, exponent))
}

fn Scaled.distance(self, whole: Int) -> F64 {
  F64.from_decimal(whole, 2 * @exponent + @weight_exponent)
}

fn Scaled.answer(self, counts: [Int]) -> Answer<F64> {
  Answer { counts, squared_distance: @distance(@case.squared_distance(counts)) }
}

fn Scaled.solve(self, keep: Int, limit: F64?) -> Fit<F64> {
  wholefit.solve_real(
    @case.vectors.map(vector => floats(vector, @exponent)),
    floats(@case.target, @exponent),
    weights: floats(@case.weights, @weight_exponent),
    bounds: @case.bounds,
    keep: keep,
    costs: @case.costs,
    max_squared_distance: limit,
  )
}

fn expect_same_as_model(scaled: Scaled, keep: Int) {
  case = scaled.case
  fit = scaled.solve(keep, none)
  all = case.all_within(Int.max_value())
  expect fit.answers == all.first_items(keep).map(pair => scaled.answer(pair.1))
  expect fit.margin == all.get(1).map(second => scaled.distance(second.0 - all[0].0))
  expect fit.rounded == case.rounded().map(counts => scaled.answer(counts))
  expect fit.answers.map(answer => answer.squared_distance).is_sorted()
  if fit.rounded is some(rounded) {
    expect fit.best().squared_distance <= rounded.squared_distance
  }

  // The limit is a distance that was returned, or the float below it.
  last = fit.answers[fit.answers.size - 1].squared_distance
  below = if last == 0.0 { -5e-324 } else { F64.from_bits(last.bits() - 1) }
  for limit in [last, below] {
    within =
      all.map(pair => scaled.answer(pair.1)).filter(answer => answer.squared_distance <= limit)
    limited = scaled.solve(10.pow(9), limit) catch e {
      expect if limit < 0.0 {
        e is :negative_limit
      } else {
        e is :nothing_within_limit and within.is_empty()
      }

      continue
    }

    expect limited.answers == within
    expect limited.margin == fit.margin and limited.rounded == fit.rounded
  }
}

// Each list draws its own number of decimal places, so any one of them may be the one that needs
// most.
fn thousandths(edit rng: Rng, size: Size, low: Int, high: Int) -> List<Int> {
  most_places = rng.between(0, 3)
  List.filled_by(size, _ => {
    per_one = 10.pow(rng.between(0, most_places))
    rng.between(low * per_one, high * per_one) * (1000 / per_one)
  })
}

fn random_case(edit rng: Rng) -> Case {
  size = rng.between(1, 3)
  axes = rng.between(1, size + 1)
  Case {
    vectors: List.filled_by(size, _ => thousandths(edit rng, axes, -3, 3)),
    target: thousandths(edit rng, axes, -9, 9),
    weights: thousandths(edit rng, axes, 0, 3),
    bounds: List.filled_by(size, _ => {
      low = rng.between(-5, 1)
      Bounds { low, high: low + rng.between(0, 7) }
    }),
    costs: List.filled_by(size, _ => rng.below(3)),
  }
}

test "mixed decimal places match trying every combination" (seed: u32) {
  var rng = random.new(seed)
  scaled = Scaled { case: random_case(edit rng), exponent: -3, weight_exponent: -3 }
  expect_same_as_model(scaled, rng.between(1, 6))
}

// The smallest of these have distances that a float can only hold as 0.
test "tiny and large numbers match trying every combination" (seed: u32) {
  var rng = random.new(seed)
  case = random_case(edit rng)
  scaled = Scaled { case, exponent: rng.between(-130, 11), weight_exponent: rng.between(-130, 11) }
  expect_same_as_model(scaled, rng.between(1, 6))
}

test "weights that are left out are all 1, however many places the rest has" (seed: u32) {
  var rng = random.new(seed)
  case = random_case(edit rng)
  vectors = case.vectors.map(vector => floats(vector, -3))
  target = floats(case.target, -3)
  ones = target.map(_ => 1.0)
  weighted = wholefit.solve_real(vectors, target, weights: ones) catch :dependent(_) { return }
  expect wholefit.solve_real(vectors, target) == weighted
}

test "a float that's computed can make parallel vectors independent" {
  (x, y) = (0.1 * 3.0, 0.2 * 3.0)
  expect x == 0.30000000000000004 and y == 0.6000000000000001
  expect wholefit.solve_real([[0.1, 0.2], [x, y]], [1.0, 2.5]).best()
    == Answer { counts: [-75_000_000_000_000_000, 25_000_000_000_000_000], squared_distance: 0.0 }
  expect wholefit.solve_real([[0.1, 0.2], [0.3, 0.6]], [1.0, 2.5]) fails :dependent(_)
}

test "the smallest float can decide the winner beside a huge one" {
  fit = wholefit.solve_real([[2.0, 1.0, 0.0]], [1.0, 0.5, 1e150], weights: [1.0, 5e-324, 1.0])
  expect fit.answers.map(answer => answer.counts) == [[0], [1]] and fit.margin == 0.0

  nudged = wholefit.solve_real([[2.0, 1.0, 0.0]], [1.0, 0.6, 1e150], weights: [1.0, 5e-324, 1.0])
  expect nudged.answers.map(answer => answer.counts) == [[1], [0]]
}
