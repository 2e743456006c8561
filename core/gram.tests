import ./helpers { problem_of, whole }

fn real_of(numerators: [Int], denominator: Int) -> RealCounts {
  RealCounts { numerators: whole(numerators), denominator: Integer.from_int(denominator) }
}

test "only the real answer passes as the lowest point" {
  gram = Gram.of(problem_of([[5, 4], [3, 1]], [12, 10]))
  expect gram.is_lowest_at(real_of([18, -2], 7)) and gram.is_lowest_at(real_of([36, -4], 14))
  expect not gram.is_lowest_at(real_of([18, -1], 7))
  expect not gram.is_lowest_at(real_of([-18, 2], -7)) and not gram.is_lowest_at(real_of([0, 0], 0))
}

test "counts show a vector to be dependent only if they use it and land at the origin" {
  gram = Gram.of(problem_of([[2, 0], [0, 1], [3, 0]], [1, 1]))
  expect gram.shows_dependent(whole([3, 0, -2]), each(0, 2))
  expect not gram.shows_dependent(whole([3, 0, -2]), 1)
  expect not gram.shows_dependent(whole([3, 0, -1]), 0)
}

test "only counts that can't move downhill pass as a floor" {
  // With the second count at 0, the first is best at 100/41, and the second would be better lower.
  gram = Gram.of(problem_of([[5, 4], [3, 1]], [12, 10]))
  best = gram.floor_at(real_of([100, 0], 41), [Bounds {}])
  expect best == Floor { distance: Integer.from_int(4 * 41), slope: 1 }
  expect gram.floor_at(real_of([-100, 0], -41), [Bounds {}]) is none

  expect gram.floor_at(real_of([2, 0], 1), [Bounds { high: 2 }])?.slope == -1
  expect gram.floor_at(real_of([3, 0], 1), [Bounds { low: 3 }])?.slope == 1
  loose = each(Bounds {}, Bounds { low: 2 }, Bounds { high: 3 })
  expect gram.floor_at(real_of([2, 0], 1), [loose]) is none
}
