import ./helpers { problem_of, whole }

fn counts_of(shortlist: Shortlist) -> List<List<Int>> {
  shortlist.entries.map(entry => entry.counts.filter_map(count => count.to_int()))
}

test "it finds the nearest combination where rounding misses it" {
  // The real answer is (2.57, -0.29).
  shortlist = nearest(problem_of([[5, 4], [3, 1]], [12, 10]), 3)
  expect shortlist.baseline.counts == whole([3, 0])
  expect counts_of(shortlist) == [[3, -1], [2, 1], [2, 0]]
}

test "it stops when the bounds allow no more combinations" {
  bounds = [Bounds { low: 0, high: 1 }, Bounds { low: 2, high: 2 }]
  shortlist = nearest(problem_of([[5, 4], [3, 1]], [12, 10], bounds: bounds), 5)
  expect counts_of(shortlist) == [[1, 2], [0, 2]]
}

test "ties go by the first count that differs" {
  shortlist = nearest(problem_of([[2, 0], [0, 2]], [1, 1]), 3)
  expect counts_of(shortlist) == [[0, 0], [0, 1], [1, 0]]
}

// By the cheap test alone, this would try about 10^18 counts.
test "a target far out of reach gets the nearest corner" {
  vectors: List<List<Int>> = [[3, 1, 1, 1], [1, 4, 1, 1], [1, 1, 5, 1], [1, 1, 1, 6]]
  problem =
    problem_of(vectors, List.filled(4, -1_000_000), bounds: List.filled(4, Bounds { low: 0 }))
  expect counts_of(nearest(problem, 3)) == [[0, 0, 0, 0], [1, 0, 0, 0], [0, 1, 0, 0]]
}
