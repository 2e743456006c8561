import ./helpers { problem_of, whole }
import ./problem { Problem }

type Room = Int where 0 <= it <= 3

test "a count that would be negative is pinned, and the other makes up for it" {
  bounds = [Bounds { low: 0 }, Bounds { low: 0 }]
  relaxed = Relaxation.new(Gram.of(problem_of([[5, 4], [3, 1]], [12, 10])), bounds)
  expect relaxed.counts
    == RealCounts { numerators: whole([100, 0]), denominator: Integer.from_int(41) }
  expect relaxed.leftover.to_int() == 4
}

test "the counts are within their bounds, and no allowed move gets closer" (
  columns: [[i8; 5]; 5],
  target: [i16; 5],
  room: [(Room?, Room?); 5],
) {
  bounds = room.map(((down, up)) => Bounds { low: down.map(n => -n), high: up.map(n => Int(n)) })
  problem = problem_of(columns.map(column => column.map(x => Int(x))), target.map(x => Int(x)))
  _ = Basis.new(Gram.of(problem)) catch _ { return }
  expect_lowest(problem, bounds, Relaxation.new(Gram.of(problem), bounds))
}

test "that's so for dependent vectors too, if every count starts with a pin" (
  columns: [[i8; 2]; 6],
  target: [i16; 2],
  room: [(Room?, Room?); 6],
) {
  bounds = room.map(((down, up)) => Bounds { low: down.map(n => -n), high: up.map(n => Int(n)) })
  problem = problem_of(columns.map(column => column.map(x => Int(x))), target.map(x => Int(x)))
  var pins = List<Integer?>.filled(6, exact.zero())
  expect_lowest(problem, bounds, Relaxation.from_pins(Gram.of(problem), bounds, edit pins))
}

fn expect_lowest(problem: Problem, bounds: [Bounds], relaxed: Relaxation) {
  RealCounts { numerators, denominator } = relaxed.counts

  var miss = exact.combine(problem.vectors, numerators, problem.target.size)
  exact.add_multiple(edit miss, problem.target, denominator.neg())
  expect exact.dot(miss, miss) == relaxed.leftover.mul(denominator)

  for i, range in bounds {
    room_below = range.low.map(low => numerators[i].compare(denominator.mul_int(low))) else 1
    room_above = range.high.map(high => denominator.mul_int(high).compare(numerators[i])) else 1
    slope = exact.dot(problem.vectors[i], miss).sign()
    expect room_below >= 0 and room_above >= 0
    expect (slope <= 0 or room_below == 0) and (slope >= 0 or room_above == 0)
  }
}
