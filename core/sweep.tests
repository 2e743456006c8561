import ./helpers { problem_of, whole }

const from_0 = Bounds { low: 0 }

// Returns what the sweep offered, or none if it stopped. The list starts with counts of 0.
fn swept(region: Region, most: Int) -> List<List<Int>>? {
  zeros = region.problem.vectors.map(_ => exact.zero())
  var shortlist = Shortlist.new(region.problem, 100, zeros), steps = Steps.new(1000)
  if not run(region, most, edit shortlist, edit steps) { return none }

  offered = shortlist.listed().filter(entry => entry.counts != zeros)
  offered.map(entry => entry.counts.filter_map(count => count.to_int()))
}

fn doses(target: Int, radius: Int) -> Region {
  Region.new(
    problem_of([[5], [3]], [target], bounds: [from_0, from_0], costs: [1, 1]),
    Integer.from_int(radius),
  )
}

test "it offers all that's in the region, and nothing else" {
  expect swept(doses(11, 1), 9) == [[1, 2], [2, 0], [0, 4]]
  expect swept(doses(7, 0), 9) == []
  expect swept(doses(-7, 48), 9) == []

  var cheap = doses(11, 1)
  cheap.budget = Integer.from_int(3)
  expect swept(cheap, 9) == [[1, 2], [2, 0]]
  expect swept(cheap.constrained(whole([1, 0]), :at_most, exact.one()), 9) == [[1, 2]]
}

test "it stops if there are too many" {
  expect swept(doses(30, 0), 3) == [[6, 0], [3, 5], [0, 10]]
  expect swept(doses(30, 0), 2) is none
}

test "a long region with nothing in it takes few steps" {
  problem = problem_of([[10], [15], [35]], [10.pow(15) + 2], bounds: [from_0, from_0, from_0])
  expect swept(Region.new(problem, Integer.from_int(3)), 9) == []
}
