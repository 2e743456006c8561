import ./bounds { Bounds }
import ./helpers { problem_of, whole }
import /tests/samples { cube, cube_middle }

fn solved(
  problem: Problem,
  capacity: Int,
  max_steps: Int? = none,
  limit: Int? = none,
) -> Shortlist {
  var steps = Steps.new(max_steps)
  nearest(problem, capacity, limit.map(most => Integer.from_int(most)), edit steps)
}

fn counts_of(shortlist: Shortlist) -> List<List<Int>> {
  shortlist.listed().map(entry => entry.counts.filter_map(count => count.to_int()))
}

test "it finds the nearest combination where rounding misses it" {
  // The real answer is (2.57, -0.29).
  shortlist = solved(problem_of([[5, 4], [3, 1]], [12, 10]), 3)
  expect shortlist.baseline.counts == whole([3, 0])
  expect counts_of(shortlist) == [[3, -1], [2, 1], [2, 0]]
}

test "it stops when the bounds allow no more combinations" {
  bounds = [Bounds { low: 0, high: 1 }, Bounds { low: 2, high: 2 }]
  shortlist = solved(problem_of([[5, 4], [3, 1]], [12, 10], bounds: bounds), 5)
  expect counts_of(shortlist) == [[1, 2], [0, 2]]
}

test "ties go by the first count that differs" {
  shortlist = solved(problem_of([[2, 0], [0, 2]], [1, 1]), 3)
  expect counts_of(shortlist) == [[0, 0], [0, 1], [1, 0]]
}

// By the cheap test alone, this would try about 10^18 counts.
test "a target far out of reach gets the nearest corner" {
  vectors: List<List<Int>> = [[3, 1, 1, 1], [1, 4, 1, 1], [1, 1, 5, 1], [1, 1, 1, 6]]
  problem =
    problem_of(vectors, List.filled(4, -1_000_000), bounds: List.filled(4, Bounds { low: 0 }))
  expect counts_of(solved(problem, 3)) == [[0, 0, 0, 0], [1, 0, 0, 0], [0, 1, 0, 0]]
}

test "generous bounds on nearly parallel vectors take only a few steps" {
  vectors: List<List<Int>> = [[1_000_000, 1], [1_000_001, 1]]
  bounds = List.filled(2, Bounds { low: -1_000_000_000, high: 1_000_000_000 })
  shortlist = solved(problem_of(vectors, [3_000_002, 3], bounds: bounds), 2, max_steps: 50)
  expect counts_of(shortlist) == [[1, 2], [-1_000_000, 1_000_002]]
}

test "a bound that was left out is put back when an answer breaks it" {
  vectors: List<List<Int>> = [[100, 1], [101, 1]]
  bounds = List.filled(2, Bounds { low: -50, high: 50 })
  shortlist = solved(problem_of(vectors, [302, 3], bounds: bounds), 3)
  expect counts_of(shortlist) == [[1, 2], [0, 3], [2, 1]]
}

test "a capacity beyond what wide bounds allow gets all that they do" {
  problem = problem_of([[3]], [100], bounds: [Bounds { low: 0, high: 99 }])
  expect solved(problem, Int.max_value()).size() == 100
}

test "one vector without bounds is enough to shorten the similar ones that have them" {
  vectors: List<List<Int>> = [
    [10_000, 10_001, 10_003],
    [10_002, 10_000, 10_001],
    [10_001, 10_004, 10_002],
  ]
  bounds = [Bounds { low: 0 }, Bounds { low: 0 }, Bounds {}]
  shortlist = solved(problem_of(vectors, [5000, 5000, 5000], bounds: bounds), 2, max_steps: 200)
  expect shortlist.size() == 2
}

test "it finds just what's within the limit, which may be nothing" {
  problem = problem_of([[5, 4], [3, 1]], [12, 10])
  expect counts_of(solved(problem, Int.max_value(), limit: 8)) == [[3, -1], [2, 1], [2, 0]]
  expect counts_of(solved(problem, 2, limit: 8)) == [[3, -1], [2, 1]]

  empty = solved(problem, 2, limit: 0)
  expect empty.listed().is_empty() and empty.baseline.counts == whole([3, 0])
}

test "it doesn't visit ties that are far beyond the limit" {
  problem = problem_of(cube(40), cube_middle(40))
  expect solved(problem, 2, max_steps: 1000, limit: 5).listed().is_empty()
}
