import ./tests/samples { cube, cube_middle }

const skewed: List<List<Int>> = [[5, 4], [3, 1]]

fn counts_of<Distance: Owned>(fit: Fit<Distance>) -> List<List<Int>> {
  fit.answers.map(answer => answer.counts)
}

test "it returns the winner, the runner-up, the margin and what rounding gives" {
  fit = solve(skewed, [12, 10])
  expect counts_of(fit) == [[3, -1], [2, 1]]
  expect fit.best().squared_distance.to_int() == 1
  expect fit.margin?.to_int() == 1
  expect fit.rounded == Answer { counts: [3, 0], squared_distance: Integer.from_int(13) }
}

test "weights and bounds change the winner" {
  expect solve(skewed, [12, 9], weights: [9, 1]).best().counts == [3, -1]
  expect solve(skewed, [12, 9], weights: [1, 9]).best().counts == [2, 1]
  expect solve(skewed, [12, 10], bounds: [Bounds {}, Bounds { low: 0 }]).best().counts == [2, 1]
}

// The other tests label them, and so wouldn't notice if two changed places.
test "a caller may pass every argument by position" {
  bounds = [Bounds {}, Bounds { high: 0 }]
  fit = solve([[2, 0], [0, 2]], [-1, -1], [1, 2], bounds, 3, 1000, [3, 1], Integer.from_int(3))
  expect counts_of(fit) == [[0, 0], [0, -1], [-1, 0]]

  real =
    solve_real([[2.0, 0.0], [0.0, 2.0]], [-1.0, -1.0], [1.0, 2.0], bounds, 3, 1000, [3, 1], 3.0)
  expect counts_of(real) == counts_of(fit) and real.best().squared_distance == 3.0
}

test "there's a margin even if only the winner is kept" {
  fit = solve(skewed, [12, 10], keep: 1)
  expect counts_of(fit) == [[3, -1]] and fit.margin?.to_int() == 1
}

test "a tie has a margin of zero" { expect solve([[2]], [1]).margin?.to_int() == 0 }

test "a lone combination has no margin" {
  fit = solve([[2]], [1], bounds: [Bounds { low: 7, high: 7 }], keep: Int.max_value())
  expect counts_of(fit) == [[7]] and fit.margin is none
}

test "with no vectors, the only combination is the empty one" {
  fit = solve([], [3, 4])
  expect counts_of(fit) == [[]] and fit.best().squared_distance.to_int() == 25
}

test "a difference of 1 decides between distances of 2^124" {
  fit = solve([[0, 1]], [1 << 62, 5], keep: 3)
  expect counts_of(fit) == [[5], [4], [6]]
  expect fit.answers[1].squared_distance == Integer.from_int(2).pow(124).add_int(1)
}

test "a count that doesn't fit in an Int is refused only if it would be returned" {
  least = Int.min_value()
  expect solve([[-1]], [least]) fails :count_too_large
  expect solve([[1]], [least]) fails :count_too_large
  expect solve([[1]], [least], keep: 1).best().counts == [least]
}

test "the rounded answer may be too large while the winner isn't" {
  fit = solve([[-1, 0], [1 << 62, 1]], [0, 4], bounds: [Bounds {}, Bounds { low: 0, high: 0 }])
  expect fit.best().counts == [0, 0] and fit.rounded is none
}

test "asking for no answers is refused" {
  expect solve(skewed, [12, 10], keep: each(0, -1)) fails :nothing_to_keep
}

test "decimals give the answers of the whole numbers that they're a scaled copy of" {
  fit = solve_real([[0.5, 0.4], [0.3, 0.1]], [1.2, 1.0], weights: [0.5, 0.5])
  expect counts_of(fit) == [[3, -1], [2, 1]]
  expect fit.answers.map(answer => answer.squared_distance) == [0.005, 0.01]
  expect fit.margin == 0.005 and fit.rounded?.squared_distance == 0.065
}

test "three tenths are exactly 0.3" {
  expect solve_real([[0.1]], [0.3]).best() == Answer { counts: [3], squared_distance: 0.0 }
  expect solve_real([[0.1, 0.3], [0.3, 0.9]], [1.0, 1.0]) fails :dependent(1)
}

// Each reading has its harm, and the owner chose this one.
test "a large whole float has its exact value, and not the one that it prints as" {
  power = F64(1 << 58)
  expect solve_real([[power, 2.0 * power], [1.0, 2.0]], [1.0, 1.0]) fails :dependent(_)

  // 1e22 is exact, but 1e23 is 2^23 too small, so these aren't quite parallel.
  fit = solve_real([[1e22, 3e22], [1e23, 3e23]], [1e23, 1e23])
  expect fit.best().counts == [59_604_644_775_390_625, -5_960_464_477_539_062]
}

test "the order and the margin are exact where the distances round to the same float" {
  fit = solve_real([[0.0, 1.0]], [1e30, 5.25], keep: 3)
  expect counts_of(fit) == [[5], [6], [4]] and fit.margin == 0.5
  expect fit.answers[0].squared_distance == fit.answers[2].squared_distance
}

test "infinities and NaN are refused wherever they are" {
  bad = each(F64.nan(), F64.infinity(), -F64.infinity())
  expect solve_real([[bad]], [1.0]) fails :not_finite
  expect solve_real([[1.0]], [bad]) fails :not_finite
  expect solve_real([[1.0]], [1.0], weights: [bad]) fails :not_finite
}

test "results that don't fit their types are refused" {
  expect solve_real([[1e-300]], [1.0]) fails :count_too_large
  expect solve_real([[0.0, 1.0]], [1e200, 0.0]) fails :distance_too_large
  expect solve_real([[1e200]], [0.0], keep: 1) fails :distance_too_large
}

test "a rounded answer that's too large for its types is left out, and the winner isn't" {
  bounds = [Bounds {}, Bounds { low: 0, high: 0 }]
  large_count = solve_real([[-1.0, 0.0], [1e19, 1.0]], [0.0, 4.0], bounds: bounds)
  expect large_count.best().counts == [0, 0] and large_count.rounded is none

  // Rounding takes four of the first vector, to cancel four of the second that it may not have.
  large_distance = solve_real([[-1e154, 0.0], [1e154, 1.0]], [0.0, 4.0], bounds: bounds)
  expect large_distance.best().counts == [0, 0] and large_distance.rounded is none
}

test "a refusal's message names the part that's at fault" {
  expect "{Error.dependent(2)}".starts_with("vector 2 is zero or a combination")
  expect "{Error.dependent(2)}".ends_with("bounding that count would help")
  expect "{Error.wrong_vector_size(1)}".starts_with("vector 1 isn't the same size")
  expect "{Error.negative_weight(3)}" == "weight 3 is negative"
  expect "{Error.negative_cost(1)}" == "cost 1 is negative"
  expect "{Error.empty_bounds(0)}".contains("count 0")
}

test "a search that's cut short fails, and one that isn't gives the full answer" (max_steps: i8) {
  fit = solve(skewed, [12, 10], keep: 5, max_steps: max_steps) catch e {
    expect e is :out_of_steps and max_steps < 20
    return
  }

  expect max_steps >= 5 and fit == solve(skewed, [12, 10], keep: 5)
}

test "max_steps ends a search that would take hours" {
  expect solve(cube(40), cube_middle(40), max_steps: 1000) fails :out_of_steps
}

test "costs settle ties, and change neither the margin nor what rounding gives" {
  fit = solve([[2, 0], [0, 2]], [-1, 1], keep: 4, costs: [3, 1])
  expect counts_of(fit) == [[0, 0], [0, 1], [-1, 0], [-1, 1]]
  expect fit.answers.all(answer => answer.squared_distance.to_int() == 2)
  expect fit.margin?.to_int() == 0
  expect fit.rounded == Answer { counts: [-1, 1], squared_distance: Integer.from_int(2) }

  real = solve_real([[0.2, 0.0], [0.0, 0.2]], [-0.1, 0.1], costs: [3, 1])
  expect counts_of(real) == [[0, 0], [0, 1]]
}

test "no cost puts a combination ahead of a closer one" {
  expect solve(skewed, [12, 10], costs: [Int.max_value(), 0]) == solve(skewed, [12, 10])
}

test "a difference of 1 decides between costs of 2^125" {
  (most, far) = (Int.max_value(), 1 << 62)
  fit = solve([[1, 0], [0, 2]], [far, -1], costs: [most, 1])
  expect counts_of(fit) == [[far, 0], [far, -1]]
}

test "the wrong costs are refused, even if the vectors are dependent" {
  second = each(0, 2)
  expect solve([[2, 0], [0, second]], [-1, 1], costs: [3]) fails :wrong_number_of_costs
  expect solve([[2, 0], [0, second]], [-1, 1], costs: [3, -1]) fails :negative_cost(1)
  expect solve_real([[0.5], [1.0]], [1.0], costs: [1, 1, 1]) fails :wrong_number_of_costs
  expect solve_real([[0.5], [1.0]], [1.0], costs: [-1, 1]) fails :negative_cost(0)
}

// Has the first few of its six mistakes mended.
fn solve_mended(mended: Int) -> Fit<Integer> {
  solve(
    [[1, 0], if mended >= 1 { [1, 0] } else { [1] }],
    [0, 0],
    weights: [1, if mended >= 2 { 1 } else { -1 }],
    bounds: [Bounds {}, if mended >= 3 { Bounds {} } else { Bounds { low: 1, high: 0 } }],
    keep: if mended >= 5 { 1 } else { 0 },
    costs: [1, if mended >= 4 { 1 } else { -1 }],
    max_squared_distance: Integer.from_int(if mended >= 6 { 0 } else { -1 }),
  )
}

test "several mistakes are refused one at a time, and dependent vectors after them all" {
  expect solve_mended(0) fails :wrong_vector_size(1)
  expect solve_mended(1) fails :negative_weight(1)
  expect solve_mended(2) fails :empty_bounds(1)
  expect solve_mended(3) fails :negative_cost(1)
  expect solve_mended(4) fails :nothing_to_keep
  expect solve_mended(5) fails :negative_limit
  expect solve_mended(6) fails :dependent(1)
}
