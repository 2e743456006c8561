// Looks for real counts in a region. The budget and each constraint get a coordinate with a heavy
// weight, which measures how far they're broken, and what's left is a relaxation. All of this only
// proposes, for `is_emptied_by` to check.

part of region

pub data Probe {
  counts: RealCounts,
  // Their squared distance, with what they pay for breaking constraints, rounded down.
  floor: Integer,
  // How hard each constraint holds the counts back, and how hard the budget does.
  pulls: List<Integer>,
  price: Integer,
  // Where the relaxation ended, which is a good start for the same region with one more constraint.
  pins: List<Integer?>,
}

// One vector of the relaxation. It's all or part of the count at `origin`, or else it takes up what
// the budget or a constraint has to spare.
data Column { origin: Int?, vector: List<Integer>, bounds: Bounds }

// `moves` are the changes to the counts that the search makes. Breaking a constraint by enough to
// gain from one of those has to cost more than the radius.
pub fn Region.heavy_weight(self, moves: [List<Integer>]) -> Integer {
  require moves.all(move => move.size == @gram.size())

  lengths = @gram.recombined(moves).products
  var total = exact.one()
  for i, move in moves {
    cost = @problem.cost(move)
    total = total.add(lengths[i][i]).add(exact.dot(move, move)).add(cost.mul(cost))
  }

  total.mul(@radius.add_int(1)).mul_int(4)
}

pub fn Region.probe(self, weight: Integer, start: [Integer?] = []) -> Probe {
  columns = @columns()
  goals = [@budget else exact.zero()] + @constraints.map(constraint => constraint.value)
  relaxed = Problem.new(
    columns.map(column => column.vector),
    @problem.target + goals,
    @problem.weights + List.filled(goals.size, weight),
    columns.map(column => column.bounds),
  ) catch _ {
    panic("the parts still fit together")
  }

  var pins = copy start
  for column in columns[start.size..] { pins.push(column.bounds.clamp(exact.zero())) }
  best = Relaxation.from_pins(Gram.of(relaxed), relaxed.bounds, edit pins)
  RealCounts { numerators, denominator } = best.counts

  var counts = List.filled(@gram.size(), exact.zero())
  var misses = goals.map(goal => goal.mul(denominator).neg())
  for k, column in columns {
    if column.origin is some(i) { counts[i] = counts[i].add(numerators[k]) }
    exact.add_multiple(edit misses, column.vector[@problem.target.size..], numerators[k])
  }

  // This puts the pulls on the scale of the tangent.
  scale = weight.mul(denominator).mul_int(2)
  pulls = misses.map(miss => miss.mul(scale))
  Probe {
    counts: RealCounts { numerators: counts, denominator },
    floor: exact.quotient(best.leftover, denominator),
    pulls: pulls[1..],
    price: pulls[0],
    pins,
  }
}

// How much farther the radius is than a probe that's in the region, in squared distance.
pub fn Region.slack(self, probe: Probe) -> Integer { @radius.sub(probe.floor).add_int(1) }

// The coordinates are the problem's, then the budget's, and then the constraints'.
fn Region.columns(self) -> List<Column> {
  var columns = List<Column>()
  for i, range in @problem.bounds {
    cost = if @budget is none { 0 } else { @problem.costs[i] }
    for (signed_cost, bounds) in linear_parts(cost, range) {
      extra = [Integer.from_int(signed_cost)] + @constraints.map(constraint => constraint.row[i])
      columns.push(Column { origin: i, vector: @problem.vectors[i] + extra, bounds })
    }
  }

  axes = @problem.target.size
  for k, side in [Side.at_most] + @constraints.map(constraint => constraint.side) {
    bounds = match side {
      :at_most => Bounds { low: 0 }
      :exactly => continue
      :at_least => Bounds { high: 0 }
    }

    columns.push(Column {
      origin: none,
      vector: exact.unit(axes + 1 + @constraints.size, axes + k),
      bounds,
    })
  }

  columns
}

// A count's cost is only linear on each side of 0, so one that may have either sign is split in
// two.
fn linear_parts(cost: Int, range: Bounds) -> List<(Int, Bounds)> {
  if cost == 0 or (range.low is some(low) and low >= 0) { return [(cost, range)] }
  if range.high is some(high) and high <= 0 { return [(-cost, range)] }
  [(cost, Bounds { ..range, low: 0 }), (-cost, Bounds { ..range, high: 0 })]
}
