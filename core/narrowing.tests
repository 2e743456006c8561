import ./basis { Basis }
import ./bounds { Bounds }
import ./gram { Gram }
import ./helpers { problem_of, whole }

// The mixes of these scoops that are within the limit of a dose.
fn mixes(scoops: [Int], dose: Int, capacity: Int, limit: Int) -> List<List<Int>> {
  vectors = scoops.map(scoop => List.filled(1, scoop))
  problem = problem_of(vectors, [dose], bounds: scoops.map(_ => Bounds { low: 0 }))
  _ = Basis.new(Gram.of(problem)) catch dependent {
    var steps = Steps.new(1000)
    found = nearest(problem, dependent, capacity, Integer.from_int(limit), edit steps)
    return found.listed().map(entry => entry.counts.filter_map(count => count.to_int()))
  }

  panic("two scoops of one ingredient are dependent")
}

test "a huge list gets just what's within the limit, which may be nothing" {
  expect mixes([5, 3], 11, Int.max_value(), 1) == [[1, 2], [0, 4], [2, 0]]
  expect mixes([4, 6], 11, Int.max_value(), 0) == []
  expect mixes([4, 6], -11, Int.max_value(), 120) == []
  expect mixes([4, 6], -11, Int.max_value(), 121) == [[0, 0]]
}

test "a short list gets the first of the many that are within the limit" {
  limit = each(0, 100, Int.max_value())
  expect mixes([5, 3], 3_000_000, 2, limit) == [[0, 1_000_000], [3, 999_995]]
}

test "a turn that ends returns false, but running out of the caller's steps fails" {
  problem = problem_of([[5], [3]], [11], bounds: List.filled(2, Bounds { low: 0 }))
  var shortlist = Shortlist.new(problem, 2, whole([0, 0])), steps = Steps.new(8)
  steps.start_turn(5)
  expect not run(edit shortlist, edit steps) and steps.taken == 5

  steps.start_turn(5)
  expect run(edit shortlist, edit steps) fails :out_of_steps
}
