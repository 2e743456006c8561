// Shorthand for the tests in this folder.

import big { Integer }
import ./bounds { Bounds }
import ./problem { Problem }

pub fn whole(numbers: [Int]) -> List<Integer> { numbers.map(n => Integer.from_int(n)) }

pub fn problem_of(
  vectors: [List<Int>],
  target: [Int],
  weights: [Int] = [],
  bounds: [Bounds] = [],
  costs: [Int] = [],
) -> Problem {
  Problem.new(vectors.map(vector => whole(vector)), whole(target), whole(weights), bounds, costs)
}
