import ./helpers { problem_of, whole }

test "a weight multiplies its coordinate's squared miss" {
  vectors: List<List<Int>> = [[1, 2], [3, 1]]
  expect problem_of(vectors, [4, 0]).squared_distance(whole([2, 1])).to_int() == 1 + 25
  expect problem_of(vectors, [4, 0], weights: [7, 2]).squared_distance(whole([2, 1])).to_int()
    == 7 + 50
}

test "a distance is exact far beyond 128 bits" {
  most = Int.max_value()
  distance = problem_of([[most]], [0], weights: [most]).squared_distance(whole([most]))
  expect distance == Integer.from_int(most).pow(5)
}

test "both ends of the bounds are allowed, and nothing past them" {
  problem = problem_of([[1]], [0], bounds: [Bounds { low: -1, high: 2 }])
  expect [-2, -1, 2, 3].map(count => problem.allows(whole([count]))) == [false, true, true, false]
  expect not problem.allows([])
}

test "parts that don't fit together are refused" {
  expect problem_of([[1, 0], [1]], [0, 0]) fails :wrong_vector_size(1)
  expect problem_of([[1, 0]], [0, 0], weights: [1]) fails :wrong_number_of_weights
  expect problem_of([[1, 0]], [0, 0], weights: [1, -1]) fails :negative_weight(1)
  expect problem_of([[1]], [0], bounds: [Bounds {}, Bounds {}]) fails :wrong_number_of_bounds
  expect problem_of([[1]], [0], bounds: [Bounds { low: 1, high: 0 }]) fails :empty_bounds(0)
}
