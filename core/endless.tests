import ./basis { Basis }
import ./gram { Gram }
import ./helpers { problem_of }

const open = Bounds {}
const from_0 = Bounds { low: 0 }

fn running_in(vectors: [List<Int>], bounds: [Bounds], weights: [Int] = []) -> Int? {
  problem = problem_of(vectors, vectors[0].map(_ => 7), weights: weights, bounds: bounds)
  _ = Basis.new(Gram.of(problem)) catch Dependent(dependent) {
    return running_count(problem, dependent)
  }

  panic("the vectors are independent")
}

test "opposite vectors run on if their counts can grow together" {
  vectors: List<List<Int>> = [[5], [-3]]
  expect running_in(vectors, each([open, open], [from_0, from_0], [open, from_0])) is not none
  expect running_in(vectors, [Bounds { high: -9 }, Bounds { high: 9 }]) is not none
  expect running_in(vectors, [from_0, Bounds { high: 0 }]) is none
  expect running_in(vectors, [open, Bounds { low: Int.min_value(), high: Int.max_value() }]) is none
}

test "it may take several vectors to cancel one another" {
  expect running_in([[1, 0], [0, 1], [-1, 1]], List.filled(3, from_0)) is none
  expect running_in([[1, 0], [0, 1], [-1, -1]], List.filled(3, from_0)) is not none
}

test "the count that's named is one that runs on, and not just a dependent one" {
  closed = Bounds { low: 0, high: 5 }
  expect running_in([[0, 0], [1, 0], [2, 0], [0, 0]], [closed, from_0, from_0, from_0]) == 3
  expect running_in([[0, 0], [1, 0], [0, 2], [0, 3]], [closed, open, open, open]) is some(2 | 3)
}

test "a vector runs on if it only adds what has no weight" {
  expect running_in([[1, 0], [0, 1]], [open, Bounds { low: 1 }], [1, 0]) == 1
  expect running_in([[1, 0], [0, 1]], [open, Bounds { low: 1, high: 3 }], [1, 0]) is none
}
