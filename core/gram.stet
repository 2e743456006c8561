// The weighted inner products of some vectors and a target. Every distance follows from them, so
// the work that starts from here doesn't depend on the number of coordinates.

import big { Integer }
import ./exact
import ./problem { Problem }

// A symmetric matrix, with a row for each vector and a last one for the target.
pub type Gram { pub readonly products: List<List<Integer>> } where products.size >= 1

pub fn Gram.of(problem: Problem) -> Gram {
  rows = problem.vectors + [problem.target]
  weighted = rows.map(row => List.filled_by(row.size, axis => row[axis].mul(problem.weights[axis])))
  Gram { products: weighted.map(a => rows.map(b => exact.dot(a, b))) }
}

// The number of vectors, which is also the target's row.
pub fn Gram.size(self) -> Size { @products.size - 1 }

// Fixes the counts that are given, by dropping their vectors and moving the target to make up.
pub fn Gram.fixing(self, counts: [Integer?]) -> Gram {
  require counts.size == @size()

  var rows = List<List<Integer>>()
  for i, count in counts {
    if count is none { rows.push(exact.unit(@products.size, i)) }
  }

  rows.push(counts.map(count => count?.neg() else exact.zero()) + [exact.one()])
  @of_combinations(rows)
}

// The products of other vectors, each made of so many of these, and the same target.
pub fn Gram.recombined(self, recipes: [List<Integer>]) -> Gram {
  rows = recipes.map(recipe => recipe + [exact.zero()])
  @of_combinations(rows + [exact.unit(@products.size, @size())])
}

// Each row is so many of each vector and of the target. The last row becomes the new target.
fn Gram.of_combinations(self, rows: [List<Integer>]) -> Gram {
  against_each = rows.map(row => exact.combine(@products, row, @products.size))
  Gram { products: rows.map(a => against_each.map(b => exact.dot(a, b))) }
}
