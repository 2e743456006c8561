import ./helpers { problem_of, whole }

fn basis_of(vectors: [List<Int>], target: [Int], weights: [Int] = []) -> Basis {
  Basis.new(Gram.of(problem_of(vectors, target, weights: weights)))
}

test "the shortest orthogonal part gets the lowest level" {
  // The third vector is the longest, but little of it is left once the second is taken away.
  basis = basis_of([[0, 3, 0], [2, 0, 0], [9, 0, 1]], [0, 0, 0])
  expect basis.recipes.origins == [1, 2, 0]
  expect basis.volumes == whole([1, 4, 4, 36])
}

test "a half is rounded away from zero" {
  expect basis_of([[2, 0], [0, 2]], [5, -5]).real_answer().rounded() == whole([3, -3])
}

test "dependent vectors have no basis" {
  expect basis_of([[1, 0], [0, 0]], [1, 1]) fails Dependent { at: 1, .. }
  expect basis_of([[3], [5]], [11]) fails Dependent { at: 1, .. }
  expect basis_of([[1, 0, 0], [1, 1, 0], [0, 1, 0]], [1, 1, 1]) fails Dependent { at: 2, .. }
}

test "vectors that differ only where the weight is zero are dependent" {
  expect basis_of([[1, 0], [1, 1]], [1, 1], [1, 0]) fails Dependent { at: 1, .. }
}

test "vectors that floats couldn't tell apart are independent" {
  most = Int.max_value()
  expect basis_of([[most, most - 1], [most - 1, most - 2]], [0, 0]).volumes[2].to_int() == 1
}

test "what the real answer misses by is at right angles to every vector" (
  columns: [[i8; 4]; 3],
  target: [i8; 4],
) {
  vectors = columns.map(column => column.map(x => Int(x)))
  problem = problem_of(vectors, target.map(x => Int(x)))
  basis = Basis.new(Gram.of(problem)) catch _ { return }
  real = basis.real_answer()

  var miss = exact.combine(problem.vectors, real.numerators, 4)
  exact.add_multiple(edit miss, problem.target, real.denominator.neg())
  expect problem.vectors.all(vector => exact.dot(vector, miss).is_zero())
  expect exact.dot(miss, miss) == basis.leftover.mul(real.denominator)
}

test "reduction finds the unit vectors that two nearly parallel ones hide" {
  most = Int.max_value()
  var basis = basis_of([[most, most - 1], [most - 1, most - 2]], [0, 0])
  basis.reduce([Bounds {}, Bounds {}], :shortest_lowest)
  expect basis.volumes == whole([1, 1, 1])
}

test "reduction keeps the real answer, and the meaning of each bounded count" (
  columns: [[i8; 4]; 4],
  target: [i8; 4],
  is_bounded: [Bool; 4],
  order: Order,
) {
  vectors = columns.map(column => column.map(x => Int(x)))
  var basis = basis_of(vectors, target.map(x => Int(x))) catch _ { return }
  before = basis.real_answer()
  bounds = is_bounded.map(bounded => if bounded { Bounds { low: 0 } } else { Bounds {} })
  basis.reduce(bounds, order)
  expect basis.real_answer() == before
  if order is :bounded_on_top {
    expect basis.recipes.origins.map(origin => is_bounded[origin]).is_sorted()
  }

  counts = whole([2, 30, 500, 7000])
  for level, origin in basis.recipes.origins {
    if is_bounded[origin] {
      expect basis.recipes.given_counts(counts)[origin] == counts[level]
    }
  }
}
