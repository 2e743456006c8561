import ./helpers { problem_of, whole }

type Small = Int where -4 <= it <= 4
type Cost = Int where 0 <= it <= 3

fn is_found_empty(region: Region) -> Bool {
  region.is_emptied_by(region.probe(region.heavy_weight(exact.units(region.gram.size()))))
}

// Scoops of 5 and 3 that make exactly 30. The first count runs from 0 to 6.
fn exact_doses() -> Region {
  bounds = List.filled(2, Bounds { low: 0 })
  Region.new(problem_of([[5], [3]], [30], bounds: bounds, costs: [1, 1]), exact.zero())
}

test "a constraint empties a region just when real counts can't keep to it" {
  (first, value) = (whole([1, 0]), each(-1, 0, 6, 7))
  expect is_found_empty(exact_doses().constrained(first, :at_most, Integer.from_int(value)))
    == (value < 0)
  expect is_found_empty(exact_doses().constrained(first, :at_least, Integer.from_int(value)))
    == (value > 6)
  expect is_found_empty(exact_doses().constrained(first, :exactly, Integer.from_int(value)))
    == (value < 0 or value > 6)
}

test "a budget counts the size of a count, whatever its sign" {
  (target, budget) = (each(30, -30), each(5, 6))
  var region = Region.new(problem_of([[5], [3]], [target], costs: [1, 1]), exact.zero())
  region.budget = Integer.from_int(budget)
  expect is_found_empty(region) == (budget == 5)
}

test "a probe for one side of a constraint doesn't empty the other" {
  beyond = exact_doses().constrained(whole([1, 0]), :at_least, Integer.from_int(7))
  probe = beyond.probe(Integer.from_int(1000))
  expect beyond.is_emptied_by(probe)
  expect not exact_doses()
    .constrained(whole([1, 0]), :at_most, Integer.from_int(7))
    .is_emptied_by(probe)
}

test "a region that just holds a combination is never found empty" (
  columns: [[Small; 2]; 4],
  target: [i8; 2],
  counts: [Small; 4],
  room: [(Cost?, Cost?); 4],
  costs: [Cost; 4],
  row: [Small; 4],
  side: Side,
) {
  bounds = List.filled_by(4, i => Bounds {
    low: room[i].0.map(n => counts[i] - n),
    high: room[i].1.map(n => counts[i] + n),
  })

  vectors = columns.map(column => column.map(x => Int(x)))
  problem =
    problem_of(vectors, target.map(x => Int(x)), bounds: bounds, costs: costs.map(x => Int(x)))
  (held, factors) = (whole(counts.map(x => Int(x))), whole(row.map(x => Int(x))))
  var region = Region.new(problem, problem.squared_distance(held))
  region.budget = problem.cost(held)
  expect not is_found_empty(region.constrained(factors, side, exact.dot(factors, held)))
}
