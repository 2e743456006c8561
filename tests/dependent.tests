// More scoops than ingredients, and other dependent vectors.

import big { Integer }
import wholefit { Bounds, Fit }
import ./helpers { expect_fit, no_negatives }
import ./samples

const from_0 = Bounds { low: 0 }

test "scoops of 5 and 3 make a dose of 11" {
  plain = wholefit.solve([[5], [3]], [11], bounds: no_negatives(2), keep: 3)
  expect_fit(plain, [(0, [1, 2]), (1, [0, 4]), (1, [2, 0])], margin: 1)

  fewest = wholefit.solve([[5], [3]], [11], bounds: no_negatives(2), keep: 3, costs: [1, 1])
  expect_fit(fewest, [(0, [1, 2]), (1, [2, 0]), (1, [0, 4])], margin: 1)
}

fn eleven(costs: [Int]) -> Fit<Integer> {
  wholefit.solve([[5], [3], [1]], [11], bounds: no_negatives(3), costs: costs)
}

test "costs choose among the mixes that are exact" {
  expect_fit(eleven([]), [(0, [0, 0, 11]), (0, [0, 1, 8])], margin: 0)
  expect_fit(eleven([1, 1, 1]), [(0, [1, 2, 0]), (0, [2, 0, 1])], margin: 0)
  expect_fit(eleven([9, 4, 2]), [(0, [0, 3, 2]), (0, [1, 2, 0])], margin: 0)
}

fn opposed(first: Bounds, second: Bounds) -> Fit<Integer> {
  wholefit.solve([[5], [-3]], [11], bounds: [first, second])
}

test "opposite vectors are refused just when their counts can grow together" {
  expect opposed(from_0, from_0) fails :dependent(0 | 1)
  expect opposed(Bounds {}, Bounds {}) fails :dependent(0 | 1)
  expect_fit(opposed(from_0, Bounds { low: 0, high: 4 }), [(0, [4, 3]), (1, [2, 0])], margin: 1)
  expect_fit(opposed(from_0, Bounds { high: 0 }), [(0, [1, -2]), (1, [0, -4])], margin: 1)
}

test "a negative number is only refused if the vectors can cancel" {
  fit = wholefit.solve([[1, 0], [0, 1], [-1, 1]], [4, 3], bounds: no_negatives(3))
  expect_fit(fit, [(0, [4, 3, 0]), (0, [5, 2, 1])], margin: 0)
  expect wholefit.solve(
    [[1, 0], [0, 1], [-1, -1]],
    [4, 3],
    bounds: no_negatives(3),
  ) fails :dependent(0..=2)
}

test "a vector with no weight needs both bounds" {
  axes: List<List<Int>> = [[1, 0], [0, 1]]
  closed = [Bounds {}, Bounds { low: 1, high: 3 }]
  fit = wholefit.solve(axes, [2, 9], weights: [1, 0], bounds: closed)
  expect_fit(fit, [(0, [2, 1]), (0, [2, 2])], margin: 0)

  open_above = [Bounds {}, Bounds { low: 1 }]
  expect wholefit.solve(axes, [2, 9], weights: [1, 0], bounds: open_above) fails :dependent(1)
}

test "five decimal scoops mix three ingredients" {
  fit = wholefit.solve_real(
    samples.five_scoops,
    samples.five_scoops_target,
    bounds: no_negatives(5),
    keep: 3,
  )

  expect fit.answers.map(answer => answer.counts)
    == [[2, 2, 5, 1, 1], [0, 5, 3, 2, 2], [3, 2, 4, 1, 1]]
  expect fit.answers.map(answer => answer.squared_distance) == [1.45, 1.85, 2.85]
  expect fit.margin == 0.4 and fit.rounded is none
}

fn mix_of_eight(costs: [Int]) -> Fit<Integer> {
  wholefit.solve(
    samples.eight_scoops,
    samples.eight_scoops_target,
    bounds: List.filled(8, Bounds { low: 0, high: 30 }),
    costs: costs,
  )
}

test "eight scoops mix three ingredients" {
  fewer: List<Int> = [8, 0, 7, 0, 0, 1, 3, 0]
  more: List<Int> = [2, 7, 5, 1, 1, 0, 4, 0]
  expect_fit(mix_of_eight(List.filled(8, 1)), [(6, fewer), (6, more)], margin: 0)
  expect_fit(mix_of_eight([]), [(6, more), (6, fewer)], margin: 0)
}

test "repeated and zero vectors give all that the bounds allow, if that's fewer than asked for" {
  bounds = [Bounds { low: 0, high: 1 }, Bounds { low: 0, high: 1 }, Bounds { low: 7, high: 7 }]
  all = wholefit.solve([[2], [2], [0]], [3], bounds: bounds, keep: each(4, Int.max_value()))
  expect_fit(all, [(1, [0, 1, 7]), (1, [1, 0, 7]), (1, [1, 1, 7]), (9, [0, 0, 7])], margin: 0)

  lone = wholefit.solve([[0]], [3], bounds: bounds[2..])
  expect lone.answers.map(answer => answer.counts) == [[7]] and lone.margin is none
}

test "vectors of no coordinates all land on the target, so they need both bounds" {
  bounds = [Bounds { low: -1, high: 0 }, Bounds { low: 0, high: 1 }]
  fit = wholefit.solve([[], []], [], bounds: bounds, keep: 9, costs: [2, 1])
  expect_fit(fit, [(0, [0, 0]), (0, [0, 1]), (0, [-1, 0]), (0, [-1, 1])], margin: 0)
  expect wholefit.solve([[]], []) fails :dependent(0)
}

test "the other refusals work as they do for independent vectors" {
  expect wholefit.solve([[5], [3]], [11], keep: 0) fails :nothing_to_keep
  expect wholefit.solve([[5], [3]], [11], max_steps: 0) fails :dependent(_)
  expect wholefit.solve([[5], [3]], [11], bounds: no_negatives(2), max_steps: 0) fails :out_of_steps
  expect wholefit.solve_real(
    [[1.0], [1e-20]],
    [1.0],
    bounds: no_negatives(2),
  ) fails :count_too_large

  // The counts that don't fit are only in the dearer mixes.
  cheap =
    wholefit.solve_real([[1.0], [1e-20]], [1.0], bounds: no_negatives(2), keep: 1, costs: [1, 1])
  expect cheap.best().counts == [1, 0] and cheap.margin == 0.0
}

test "a search that's cut short fails, and one that isn't gives the full answer" (max_steps: u8) {
  fit = wholefit.solve([[5], [3]], [11], bounds: no_negatives(2), max_steps: max_steps) catch e {
    expect e is :out_of_steps and max_steps < 200
    return
  }

  expect_fit(fit, [(0, [1, 2]), (1, [0, 4])], margin: 1)
}
