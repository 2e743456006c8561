import ./basis { Dependent }
import ./helpers { problem_of, whole }
import ./solver

type Capacity = Int where 1 <= it <= 5

fn shortlist_of(problem: Problem, capacity: Capacity, limit: Integer? = none) -> Shortlist {
  Shortlist.new(problem, capacity, problem.clamp(problem.vectors.map(_ => exact.zero())), limit)
}

test "a search with twins finds what the solver does" (
  columns: [[i8; 3]; 3],
  target: [i16; 3],
  room: [(u8?, u8?); 3],
  costs: [u8; 3],
  capacity: Capacity,
) {
  bounds =
    room.map(((down, up)) => Bounds { low: down.map(n => -Int(n)), high: up.map(n => Int(n)) })
  vectors = columns.map(column => column.map(x => Int(x)))
  problem =
    problem_of(vectors, target.map(x => Int(x)), bounds: bounds, costs: costs.map(x => Int(x)))
  var steps = Steps.new(none)
  expected = solver.nearest(problem, capacity, none, edit steps) catch Dependent(_) { return }

  var found = shortlist_of(problem, capacity)
  steps.start_turn(none)
  finished = run(Gram.of(problem), edit found, edit steps)
  expect found.listed() == expected.listed()
  expect finished or expected.size() < capacity

  // A limit just short of the last entry leaves the list with room to spare, or empty.
  limit = expected.last().squared_distance.sub_int(1)
  var limited = shortlist_of(problem, capacity, limit)
  expect run(Gram.of(problem), edit limited, edit steps)
  expect limited.listed()
    == expected.listed().filter(entry => entry.squared_distance.compare(limit) <= 0)
}

test "a weight that's too light isn't trusted" {
  // With a light weight, it pays to use 50 of the vector and leave its twin at 20.
  problem = problem_of([[2]], [100], bounds: [Bounds { low: 0, high: 20 }])
  var found = shortlist_of(problem, 2), steps = Steps.new(none)
  leeway = Leeway.for_twins(Gram.of(problem), found)
  expect not run_with_twins(1, exact.one(), leeway, edit found, edit steps)
  expect run(Gram.of(problem), edit found, edit steps)
  expect found.listed().map(entry => entry.counts) == [whole([20]), whole([19])]
}

test "a search with twins keeps the cheaper of those that tie" {
  problem = problem_of(
    [[2, 0], [0, 2]],
    [-1, 1],
    bounds: List.filled(2, Bounds { low: -99 }),
    costs: [3, 1],
  )
  var found = shortlist_of(problem, 2), steps = Steps.new(none)
  expect run(Gram.of(problem), edit found, edit steps)
  expect found.listed().map(entry => entry.counts) == [whole([0, 0]), whole([0, 1])]
}
