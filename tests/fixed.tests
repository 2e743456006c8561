// Vectors whose low and high are equal, as when a scoop is out of stock.

import big { Integer }
import random
import wholefit { Bounds, Fit }
import ./helpers { listed, solve_case, steps_for_a_few }
import ./model { Case }

fn power_mod_1009(base: Int, exponent: Int) -> Int {
  var power = 1
  for _ in 0..exponent { power = power * base % 1009 }
  power
}

// The 24 vectors alone take 6,400 steps.
test "24 independent vectors are as quick with one more that's fixed" {
  (amount, count) = each((1, 0), (0, 0), (1, 3))
  vectors =
    List.filled_by(24, i => List.filled_by(24, a => power_mod_1009(24 * i + a + 2, 17) - 504))
  fit = wholefit.solve(
    vectors + [List.filled(24, amount)],
    List.filled_by(24, a => power_mod_1009(a + 2, 13) + amount * count),
    bounds: List.filled(24, Bounds {}) + [Bounds { low: count, high: count }],
    max_steps: 7000,
  )

  expect listed(fit) == [
    (
      966_769,
      [-1, 0, 0, -1, 4, 3, 3, -1, 1, -2, 1, 0, 0, -1, -1, 3, 2, 0, 2, 2, -1, 1, 0, 1, count],
    ),
    (
      1_133_516,
      [-2, 0, 0, -1, 5, 4, 4, -1, 2, -3, 1, 0, -1, -1, -1, 4, 3, 0, 3, 2, -2, 1, 0, 1, count],
    ),
  ]

  expect fit.margin?.to_int() == 166_747 and fit.rounded is none
}

test "a count that's fixed at 0 is about as quick as leaving its vector out" {
  large = 10.pow(9)
  fit = wholefit.solve(
    [[1, 0, 0], [large, 2, 0], [large, 0, 2]],
    [large / 2, 1, 1],
    bounds: [Bounds { low: 0, high: 0 }, Bounds {}, Bounds {}],
    max_steps: steps_for_a_few,
  )

  expect fit.answers.map(answer => answer.counts) == [[0, 0, 0], [0, 0, 1]]
}

// Returns the fit, and fewer than twice the steps that it needs.
fn fit_and_steps(case: Case, keep: Int) -> (Fit<Integer>, Int) {
  var steps = 1
  loop {
    fit = solve_case(case, keep: keep, max_steps: steps) catch :out_of_steps {
      steps *= 2
      continue
    }

    return (fit, steps)
  }
}

test "fixed vectors, anywhere and at any count, add no steps and only add their counts" (
  seed: u32,
) {
  var rng = random.new(seed)
  (size, axes, keep) = (rng.between(1, 4), rng.between(1, 7), rng.between(1, 5))
  kinds = [Bounds {}, Bounds { low: 0 }, Bounds { low: -2, high: 3 }]
  var case = Case {
    vectors: List.filled_by(size, _ => List.filled_by(axes, _ => rng.between(-9, 9))),
    target: List.filled_by(axes, _ => rng.between(-30, 30)),
    weights: [],
    bounds: List.filled_by(size, _ => kinds[rng.below(kinds.size)]),
    costs: List.filled_by(size, _ => rng.below(3)),
  }

  (without, steps) = fit_and_steps(case, keep) catch :dependent(_) { return }

  var expected = listed(without)
  for _ in 0..[1, 2, 3, 40][rng.below(4)] {
    (at, count) = (rng.between(0, case.vectors.size), rng.between(-3, 3))
    vector = List.filled_by(axes, _ => rng.between(-9, 9))
    for axis, x in vector { case.target[axis] += count * x }
    case.vectors.insert(at, vector)
    case.bounds.insert(at, Bounds { low: count, high: count })
    case.costs.insert(at, rng.below(3))
    for edit answer in expected { answer.1.insert(at, count) }
  }

  fit = solve_case(case, keep: keep, max_steps: steps)
  expect listed(fit) == expected and fit.margin == without.margin
}

test "a fixed vector still counts in judging independence, and in the real answer" {
  bounds = [Bounds {}, Bounds { low: 0, high: 0 }]

  // The real answer is (2.57, -0.29), though the first vector alone would take 2.44.
  fit = wholefit.solve([[5, 4], [3, 1]], [12, 10], bounds: bounds)
  expect fit.best().counts == [2, 0] and fit.rounded?.counts == [3, 0]
  expect wholefit.solve([[5, 4], [10, 8]], [12, 10], bounds: bounds).rounded is none
}

test "a refusal names a count that runs on by its place among all the vectors" {
  bounds = [Bounds { low: 2, high: 2 }, Bounds {}, Bounds {}]
  expect wholefit.solve([[1, 1], [0, 1], [0, 0]], [3, 4], bounds: bounds) fails :dependent(2)
}

// The products of so many vectors with each other would be too large to work out.
test "a catalog of 20,000 scoops is quick if all but two are out of stock" {
  scoops = List.filled_by(20_000, i => List.filled(1, i + 1))
  bounds = List.filled_by(scoops.size, i => Bounds { low: 0, high: if i is 2 | 4 { 9 } else { 0 } })
  fit = wholefit.solve(scoops, [11], bounds: bounds)
  expect fit.best().counts == [0, 0, 2, 0, 1] + List.filled(scoops.size - 5, 0)
  expect fit.margin?.to_int() == 1 and fit.rounded is none
}

fn all_fixed(limit: Integer?, max_steps: Int? = none) -> Fit<Integer> {
  wholefit.solve(
    [[5, 4], [3, 1]],
    [12, 10],
    bounds: [Bounds { low: 2, high: 2 }, Bounds { low: -1, high: -1 }],
    max_steps: max_steps,
    max_squared_distance: limit,
  )
}

test "if every count is fixed, the one answer takes no steps, and has to be within the limit" {
  fit = all_fixed(each(none, some(Integer.from_int(34))), max_steps: each(none, some(0)))
  expect listed(fit) == [(34, [2, -1])] and fit.margin is none and fit.rounded == fit.best()
  expect all_fixed(Integer.from_int(33)) fails :nothing_within_limit
}

test "decimal scoops with one fixed list all that's within the limit, and keep their margin" {
  (limit, size) = each((0.0, 1), (0.02, 3))
  fit = wholefit.solve_real(
    [[0.5], [0.4], [0.3]],
    [1.9],
    weights: [2.0],
    bounds: [Bounds { low: 0 }, Bounds { low: 2, high: 2 }, Bounds { low: 0 }],
    keep: 1_000_000_000,
    costs: [1, 1, 1],
    max_squared_distance: limit,
  )

  mixes: List<(List<Int>, F64)> = [([1, 2, 2], 0.0), ([2, 2, 0], 0.02), ([0, 2, 4], 0.02)]
  expect fit.answers.map(answer => (answer.counts, answer.squared_distance)) == mixes[..size]
  expect fit.margin == 0.02 and fit.rounded is none
}

test "a fixed vector can change which of the others a refusal names" {
  bounds = [Bounds {}, Bounds { low: 0, high: 0 }, Bounds {}]
  expect wholefit.solve([[5], [3], [6]], [11], bounds: bounds) fails :dependent(0)
  expect wholefit.solve([[5], [6]], [11]) fails :dependent(1)
}
