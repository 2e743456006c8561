// A slow, plain version of the spec for small problems. It shares no code with the package: it
// tries every combination in a box, and gets the real answer by Cramer's rule.

import wholefit { Bounds }

pub data Case {
  vectors: List<List<Int>>,
  target: List<Int>,
  weights: List<Int>,
  bounds: List<Bounds>,
  costs: List<Int> = [],
}

pub fn Case.squared_distance(self, counts: [Int]) -> Int {
  var total = 0
  for axis, wanted in @target {
    var reached = 0
    for i, count in counts { reached += count * @vectors[i][axis] }
    total += @weights[axis] * (reached - wanted) * (reached - wanted)
  }

  total
}

pub fn Case.cost(self, counts: [Int]) -> Int {
  List.filled_by(@costs.size, i => @costs[i] * counts[i].abs()).sum()
}

pub fn Case.is_independent(self) -> Bool { determinant(@products(@vectors, @vectors)) != 0 }

// The real answer, rounded and then clamped to the bounds.
pub fn Case.rounded(self) -> List<Int> {
  List.filled_by(@vectors.size, i => {
    count = @rounded_count(i)
    count.clamp(@bounds[i].low else Int.min_value(), @bounds[i].high else Int.max_value())
  })
}

// How many combinations the bounds allow, or none if there's no end to them.
pub fn Case.combination_count(self) -> Int? {
  var total = 1
  for range in @bounds { total *= (try range.high) - (try range.low) + 1 }
  total
}

// Every allowed combination whose squared distance is at most `limit`: the nearest first, then the
// cheapest, and then by the first count that differs.
pub fn Case.all_within(self, limit: Int) -> List<(Int, List<Int>)> {
  var combinations: List<List<Int>> = [[]]
  for i, range in @bounds {
    low = range.low else (@rounded_count(i) - @reach(i, limit))
    high = range.high else (@rounded_count(i) + @reach(i, limit))
    var longer = List<List<Int>>()
    for start in combinations {
      for count in low..=high { longer.push(start + [count]) }
    }

    combinations = longer
  }

  measured = combinations.map(counts => (@squared_distance(counts), counts))
  measured.filter(pair => pair.0 <= limit).sorted_by(pair => (pair.0, @cost(pair.1), pair.1[..]))
}

fn Case.rounded_count(self, i: Int) -> Int {
  var replaced = copy @vectors
  replaced[i] = @target
  numerator = determinant(@products(@vectors, replaced))
  denominator = determinant(@products(@vectors, @vectors))
  Int(numerator.div_round(denominator, :half_up) else panic("the vectors are dependent"))
}

// How far count i can be from its rounded value within a squared distance of `limit`. Each step
// away costs at least the height of its vector above all the others.
fn Case.reach(self, i: Int, limit: Int) -> Int {
  var others = copy @vectors
  _ = others.remove(i)
  base = determinant(@products(others, others))
  Int(base * limit / determinant(@products(@vectors, @vectors))).isqrt() + 2
}

fn Case.products(self, left: [List<Int>], right: [List<Int>]) -> List<List<Int>> {
  left.map(a => right.map(b => List.filled_by(a.size, k => @weights[k] * a[k] * b[k]).sum()))
}

fn determinant(matrix: [List<Int>]) -> i128 {
  decreases matrix.size

  if matrix.is_empty() { return 1 }

  var total: i128 = 0
  for column, item in matrix[0] {
    minor = matrix[1..].map(row => row[..column] + row[column + 1..])
    total += determinant(minor) * (if column % 2 == 0 { item } else { -item })
  }

  total
}
