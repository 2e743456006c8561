// A slow, plain version of the spec for small problems. It shares no code with the package: it
// tries every combination in a box, and gets the real answer by Cramer's rule.

import wholefit { Bounds }

pub data Case {
  vectors: List<List<Int>>,
  target: List<Int>,
  weights: List<Int>,
  bounds: List<Bounds>,
  costs: List<Int> = [],
}

pub fn Case.squared_distance(self, counts: [Int]) -> Int {
  var total = 0
  for axis, wanted in @target {
    var reached = 0
    for i, count in counts { reached += count * @vectors[i][axis] }
    total += @weights[axis] * (reached - wanted) * (reached - wanted)
  }

  total
}

pub fn Case.cost(self, counts: [Int]) -> Int {
  List.filled_by(@costs.size, i => @costs[i] * counts[i].abs()).sum()
}

pub fn Case.is_independent(self) -> Bool { determinant(@products(@vectors, @vectors)) != 0 }

// Whether this count moves in a change that leaves the landing point as it is, and can be repeated
// for ever. If so, there's one in which the other vectors that it uses are independent.
pub fn Case.runs_on(self, at: Int) -> Bool {
  for subset in 0..1 << @vectors.size {
    others = List.filled_by(@vectors.size, i => i).filter(i => i != at and (subset >> i) % 2 == 1)
    part = Case { ..self, vectors: others.map(i => @vectors[i]), target: @vectors[at] }
    with_it = Case { ..part, vectors: part.vectors + [part.target] }
    if not part.is_independent() or with_it.is_independent() { continue }

    // The others make this vector, so they can go down as it goes up, or up as it goes down.
    moves =
      [(at, -1)] + List.filled_by(others.size, k => (others[k], Int(part.numerator(k).sign())))
    if [1, -1].any(way => moves.all(((i, sign)) => can_repeat(way * sign, @bounds[i]))) {
      return true
    }
  }

  false
}

fn can_repeat(move: Int, range: Bounds) -> Bool {
  if move > 0 { range.high is none } else { move == 0 or range.low is none }
}

pub fn Case.is_confined(self) -> Bool {
  List
    .filled_by(@vectors.size, i => i)
    .all(at => @bounds[at] is Bounds { low: some(_), high: some(_) } or not @runs_on(at))
}

// The real answer, rounded and then clamped to the bounds. Dependent vectors have none.
pub fn Case.rounded(self) -> List<Int>? {
  if not @is_independent() { return none }

  List.filled_by(@vectors.size, i => {
    count = @rounded_count(i)
    count.clamp(@bounds[i].low else Int.min_value(), @bounds[i].high else Int.max_value())
  })
}

// How many combinations the bounds allow, or none if there's no end to them.
pub fn Case.combination_count(self) -> Int? {
  var total = 1
  for range in @bounds { total *= (try range.high) - (try range.low) + 1 }
  total
}

// Every allowed combination whose squared distance is at most `limit`: the nearest first, then the
// cheapest, and then by the first count that differs.
pub fn Case.all_within(self, limit: Int) -> List<(Int, List<Int>)> {
  var combinations: List<List<Int>> = [[]]
  for i, range in @bounds {
    low = range.low else @extreme(i, -1, limit)
    high = range.high else @extreme(i, 1, limit)
    var longer = List<List<Int>>()
    for start in combinations {
      for count in low..=high { longer.push(start + [count]) }
    }

    combinations = longer
  }

  measured = combinations.map(counts => (@squared_distance(counts), counts))
  measured.filter(pair => pair.0 <= limit).sorted_by(pair => (pair.0, @cost(pair.1), pair.1[..]))
}

// Count i goes no farther than this in this direction, within a squared distance of `limit`.
// Dependent vectors can be traded until some count meets a bound, so this tries each bound in turn.
fn Case.extreme(self, i: Int, way: Int, limit: Int) -> Int {
  decreases @vectors.size

  if @is_independent() { return @rounded_count(i) + way * @reach(i, limit) }

  var reached = List<Int>()
  for j, range in @bounds {
    for count in [range.low, range.high].filter_map(end => end) {
      var rest = copy self
      _ = rest.bounds.remove(j)
      for axis, x in rest.vectors.remove(j) { rest.target[axis] -= count * x }
      reached.push(if j == i { count } else { rest.extreme(i - Int(j < i), way, limit) })
    }
  }

  reached.max_by(count => way * count) else panic("the counts run on")
}

fn Case.numerator(self, i: Int) -> i128 {
  var replaced = copy @vectors
  replaced[i] = @target
  determinant(@products(@vectors, replaced))
}

fn Case.rounded_count(self, i: Int) -> Int {
  denominator = determinant(@products(@vectors, @vectors))
  Int(@numerator(i).div_round(denominator, :half_up) else panic("the vectors are dependent"))
}

// How far count i can be from its rounded value within a squared distance of `limit`. Each step
// away costs at least the height of its vector above all the others.
fn Case.reach(self, i: Int, limit: Int) -> Int {
  var others = copy @vectors
  _ = others.remove(i)
  base = determinant(@products(others, others))
  Int(base * limit / determinant(@products(@vectors, @vectors))).isqrt() + 2
}

fn Case.products(self, left: [List<Int>], right: [List<Int>]) -> List<List<Int>> {
  left.map(a => right.map(b => List.filled_by(a.size, k => @weights[k] * a[k] * b[k]).sum()))
}

fn determinant(matrix: [List<Int>]) -> i128 {
  decreases matrix.size

  if matrix.is_empty() { return 1 }

  var total: i128 = 0
  for column, item in matrix[0] {
    minor = matrix[1..].map(row => row[..column] + row[column + 1..])
    total += determinant(minor) * (if column % 2 == 0 { item } else { -item })
  }

  total
}
