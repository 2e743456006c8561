// The weighted inner products of some vectors and a target. Every distance follows from them, so
// the work that starts from here doesn't depend on the number of coordinates.

import big { Integer }
import ./exact
import ./problem { Problem }

// A symmetric matrix, with a row for each vector and a last one for the target.
pub type Gram { pub readonly products: List<List<Integer>> } where products.size >= 1

pub fn Gram.of(problem: Problem) -> Gram {
  rows = problem.vectors + [problem.target]
  weighted = rows.map(row => List.filled_by(row.size, axis => row[axis].mul(problem.weights[axis])))
  Gram { products: weighted.map(a => rows.map(b => exact.dot(a, b))) }
}

// The number of vectors, which is also the target's row.
pub fn Gram.size(self) -> Size { @products.size - 1 }
