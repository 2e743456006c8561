import ./basis { Basis }
import ./helpers { problem_of, whole }

test "the levels' squares add up to the distance" (
  columns: [[i8; 4]; 3],
  target: [i8; 4],
  small_counts: [i8; 3],
) {
  problem = problem_of(columns.map(column => column.map(x => Int(x))), target.map(x => Int(x)))
  _ = Basis.new(Gram.of(problem)) catch _ { return }
  triangle = Triangle.of(Gram.of(problem))

  counts = whole(small_counts.map(x => Int(x)))
  var spent = copy triangle.leftover
  for level in reverse 0..3 {
    spent = triangle.spent_with(level, counts[level], triangle.center(level, counts), spent)
  }

  expect spent == problem.squared_distance(counts)
}
