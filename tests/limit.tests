// A limit on the squared distance.

import big { Integer }
import wholefit { Answer, Bounds, Error, Fit }
import ./helpers { Measured, expect_fit, no_negatives }
import ./samples

const all = 1_000_000_000

fn big_int(number: Int) -> Integer { Integer.from_int(number) }

const skewed_rounded: Measured = (13, [3, 0])

fn skewed(keep: Int, limit: Int, max_steps: Int? = none) -> Fit<Integer> {
  wholefit.solve(
    [[5, 4], [3, 1]],
    [12, 10],
    keep: keep,
    max_steps: max_steps,
    max_squared_distance: big_int(limit),
  )
}

test "what's at the limit stays in, and the number to keep still caps the list" {
  expect_fit(
    skewed(100, 8),
    [(1, [3, -1]), (2, [2, 1]), (8, [2, 0])],
    margin: 1,
    rounded: skewed_rounded,
  )
  expect_fit(skewed(100, 7), [(1, [3, -1]), (2, [2, 1])], margin: 1, rounded: skewed_rounded)
  expect_fit(skewed(1, 8), [(1, [3, -1])], margin: 1, rounded: skewed_rounded)
}

test "the rounded answer is given, though it's beyond the limit" {
  fit = skewed(each(1, 100), each(1, 7, 8))
  expect fit.rounded == Answer { counts: [3, 0], squared_distance: big_int(13) }
}

test "a lone answer's margin is the gap to a runner-up that's beyond the limit" {
  keep = each(1, all)
  expect_fit(skewed(keep, 1), [(1, [3, -1])], margin: 1, rounded: skewed_rounded)

  dose = wholefit.solve(
    [[5], [3]],
    [11],
    bounds: no_negatives(2),
    keep: keep,
    max_squared_distance: big_int(0),
  )
  expect_fit(dose, [(0, [1, 2])], margin: 1)

  fixed = [Bounds { low: 1, high: 1 }]
  expect wholefit.solve(
    [[2]],
    [1],
    bounds: fixed,
    keep: keep,
    max_squared_distance: big_int(1),
  ).margin is none
}

test "a limit that nothing meets and one that's negative each have their reason" {
  expect skewed(100, 0) fails :nothing_within_limit
  expect skewed(100, -1) fails :negative_limit
  expect wholefit.solve([], [3, 4], max_squared_distance: big_int(24)) fails :nothing_within_limit
  expect "{Error.nothing_within_limit}".ends_with("is within max_squared_distance")
  expect "{Error.negative_limit}" == "max_squared_distance is negative"
}

test "every exact mix is listed, the cheapest first" {
  fit = wholefit.solve(
    [[5], [3], [1]],
    [11],
    bounds: no_negatives(3),
    keep: all,
    costs: [1, 1, 1],
    max_squared_distance: big_int(0),
  )
  mixes: List<List<Int>> = [
    [1, 2, 0],
    [2, 0, 1],
    [0, 3, 2],
    [1, 1, 3],
    [0, 2, 5],
    [1, 0, 6],
    [0, 1, 8],
    [0, 0, 11],
  ]
  expect_fit(fit, mixes.map(counts => (0, counts)), margin: 0)
}

fn odd_dose(bounds: [Bounds], limit: Int, keep: Int = 2) -> Fit<Integer> {
  wholefit.solve([[4], [6]], [11], bounds: bounds, keep: keep, max_squared_distance: big_int(limit))
}

test "a mistake is refused first, then dependent vectors, and then a limit that nothing meets" {
  expect odd_dose(no_negatives(2), 0) fails :nothing_within_limit
  expect odd_dose([], 0) fails :dependent(_)
  expect odd_dose([], -1) fails :negative_limit
  expect odd_dose(no_negatives(3), each(0, -1)) fails :wrong_number_of_bounds
  expect odd_dose(no_negatives(2), each(0, -1), keep: 0) fails :nothing_to_keep
}

fn far_off(limit: Integer) -> Fit<Integer> {
  wholefit.solve([[1, 0]], [0, 10.pow(10)], keep: 10, max_squared_distance: limit)
}

test "a limit that doesn't fit in an Int is exact" {
  nearest = big_int(10).pow(20)
  fit = far_off(nearest.add_int(1))
  expect fit.answers.map(answer => answer.counts) == [[0], [-1], [1]]
  expect fit.answers.map(answer => answer.squared_distance.sub(nearest).to_int())
    == [some(0), some(1), some(1)]
  expect fit.margin == big_int(1)
  expect far_off(nearest.sub_int(1)) fails :nothing_within_limit
}

test "a count that doesn't fit in an Int does no harm beyond the limit" {
  least = Int.min_value()
  lone = wholefit.solve([[1]], [least], max_squared_distance: big_int(0))
  expect_fit(lone, [(0, [least])], margin: 1, rounded: (0, [least]))
  expect wholefit.solve([[1]], [least], max_squared_distance: big_int(1)) fails :count_too_large
}

test "eight scoops have four mixes within the limit" {
  fit = wholefit.solve(
    samples.eight_scoops,
    samples.eight_scoops_target,
    bounds: List.filled(8, Bounds { low: 0, high: 30 }),
    keep: all,
    max_steps: 2000,
    costs: List.filled(8, 1),
    max_squared_distance: big_int(10),
  )

  mixes: List<Measured> = [
    (6, [8, 0, 7, 0, 0, 1, 3, 0]),
    (6, [2, 7, 5, 1, 1, 0, 4, 0]),
    (10, [3, 6, 4, 1, 0, 0, 4, 2]),
    (10, [5, 6, 2, 3, 3, 1, 1, 0]),
  ]

  expect_fit(fit, mixes, margin: 0)
}

test "a search that's cut short fails as such, and never gives a part of the answer" {
  (max_steps, limit) = (each(0..30), each(1, 8))
  fit = skewed(all, limit, max_steps) catch e {
    expect e is :out_of_steps and max_steps < 20
    return
  }

  expect max_steps >= 5 and fit == skewed(all, limit)
}

test "max_steps ends a list that would never end, and the search for a lone answer's runner-up" {
  expect skewed(all, Int.max_value(), 1000) fails :out_of_steps

  // The 80 runners-up each take 40 steps or so, and the winner alone takes 80.
  axes = List.filled_by(40, i => List.filled_by(40, axis => Int(axis == i)))
  origin = List.filled(40, 0)
  expect wholefit.solve(
    axes,
    origin,
    max_steps: 200,
    max_squared_distance: big_int(0),
  ) fails :out_of_steps
}

fn feed(limit: F64) -> Fit<F64> {
  wholefit.solve_real(
    samples.five_scoops,
    samples.five_scoops_target,
    bounds: no_negatives(5),
    keep: 1000,
    max_squared_distance: limit,
  )
}

test "a decimal limit may have more places than the problem does" {
  mixes: List<Answer<F64>> = [
    Answer { counts: [2, 2, 5, 1, 1], squared_distance: 1.45 },
    Answer { counts: [0, 5, 3, 2, 2], squared_distance: 1.85 },
    Answer { counts: [3, 2, 4, 1, 1], squared_distance: 2.85 },
  ]

  expect feed(2.85).answers == mixes and feed(2.85).margin == 0.4
  expect feed(2.849).answers == mixes[..2]
  expect feed(1.45).answers == mixes[..1] and feed(1.45).margin == 0.4
  expect feed(each(1.449, 0.0, -0.0)) fails :nothing_within_limit
}

test "a decimal limit is refused if it's negative or isn't finite" {
  expect feed(each(-1.0, -5e-324)) fails :negative_limit
  expect feed(each(F64.infinity(), -F64.infinity(), F64.nan())) fails :not_finite
  expect wholefit.solve_real(
    [[0.4], [0.6]],
    [1.1],
    max_squared_distance: -0.001,
  ) fails :negative_limit
}

test "a distance that was returned keeps its answer, though the exact one is a shade over" {
  limit = 0.18777777777777774
  fit = wholefit.solve_real([[0.3333333333333333]], [0.1], keep: 10, max_squared_distance: limit)
  expect fit.answers.map(answer => answer.counts) == [[0], [1], [-1]]
  expect fit.answers.map(answer => answer.squared_distance) == [0.01, 0.05444444444444443, limit]
}

fn near_0_7(limit: F64) -> Fit<F64> {
  wholefit.solve_real([[1.0]], [0.7], max_squared_distance: limit)
}

test "a tolerance that's squared in floats can fall short of the answer that's just at it" {
  both: List<Answer<F64>> = [
    Answer { counts: [1], squared_distance: 0.09 },
    Answer { counts: [0], squared_distance: 0.49 },
  ]
  expect near_0_7(0.49).answers == both and near_0_7(0.49).margin == 0.4

  product = 0.7 * 0.7
  expect product == 0.48999999999999994
  expect near_0_7(product).answers == both[..1] and near_0_7(product).margin == 0.4
}

// The target is that far from 3 scoops of 100, and far from any other number of them.
test "the README's way to square a tolerance keeps what's just at it, and nothing beyond" {
  thousandths = each(1..=2000)
  tolerance = F64(thousandths) / 1000.0
  limit = wholefit.solve_real([], [tolerance]).best().squared_distance

  at = F64(300_000 + thousandths) / 1000.0
  expect wholefit.solve_real([[100.0]], [at], max_squared_distance: limit).best().counts == [3]

  beyond = F64((300_000 + thousandths) * 1_000_000 + 1) / 1e9
  expect wholefit.solve_real(
    [[100.0]],
    [beyond],
    max_squared_distance: limit,
  ) fails :nothing_within_limit
}

test "a distance that's too large for a float is beyond any limit" {
  most = F64.max_value()
  expect wholefit.solve_real([[1e154]], [0.0], keep: all, max_squared_distance: most).answers.size
    == 3
  expect wholefit.solve_real(
    [[0.0, 1.0]],
    [1e200, 0.0],
    max_squared_distance: most,
  ) fails :nothing_within_limit

  // The margin still has to fit.
  limit = each(1.0, most)
  expect wholefit.solve_real(
    [[1e200]],
    [0.0],
    max_squared_distance: limit,
  ) fails :distance_too_large
}

// The vectors are nearly parallel, so a search that kept their generous bounds would get nowhere.
test "a huge number to keep takes no more steps than the answers need" {
  fit = wholefit.solve(
    [[1_000_000, 1], [1_000_001, 1]],
    [3_000_002, 3],
    bounds: List.filled(2, Bounds { low: -all, high: all }),
    keep: each(100, all, Int.max_value()),
    max_steps: 200,
    max_squared_distance: big_int(4),
  )

  expect fit.answers.size == 13 and fit.best().counts == [1, 2]
}

test "a huge number to keep gets all that the bounds allow, if the limit takes in far more" {
  vectors = List.filled(each(1, 2), List.filled(1, 3))
  bounds = [Bounds { low: 0, high: 99 }, Bounds { low: 0, high: 0 }][..vectors.size]
  most = big_int(10).pow(100)
  fit = wholefit.solve(
    vectors,
    [100],
    bounds: bounds,
    keep: Int.max_value(),
    max_steps: 2000,
    max_squared_distance: most,
  )
  expect fit.answers.size == 100
    and fit == wholefit.solve(vectors, [100], bounds: bounds, keep: 100)
}
