// Reorders and orthogonalizes the vectors, by Gram-Schmidt without fractions. Each number is kept
// multiplied by a determinant that makes it whole, so nothing is ever rounded.
//
// A *level* is a position in the new order. A vector's *orthogonal part* is what's left of it after
// taking away all that the vectors at lower levels can express.

part reduction

import big { Integer }
import ./bounds { Bounds }
import ./error { Error }
import ./exact
import ./gram { Gram }
import ./real_counts { RealCounts }

pub type Basis {
  // For each level, the vector that's there, as so many of each given vector.
  pub readonly recipes: List<List<Integer>>,
  // For each level, the given vector whose bounds apply to its count.
  pub readonly origins: List<Int>,
  // volumes[k] is the squared volume that the lowest k vectors span. So the orthogonal part at
  // level k has the squared length volumes[k + 1] / volumes[k].
  pub readonly volumes: List<Integer>,
  // The vector at level i holds shares[i][k] / volumes[k + 1] of the orthogonal part at level k,
  // for each k below i. The last row is the target's.
  pub readonly shares: List<List<Integer>>,
  // The squared distance that no real combination can make up, times the last volume.
  pub readonly leftover: Integer,
}

// Each level gets the vector with the shortest orthogonal part of those that remain. That leaves
// the long parts for the top levels, where the search starts, so that it has few counts to try
// there.
pub fn Basis.new(gram: Gram) -> Basis fails Error {
  size = gram.size()
  var matrix = copy gram.products, origins = List.filled_by(size, i => i)
  var volumes: List<Integer> = [exact.one()]
  for level in 0..size {
    shortest = shortest_from(matrix, level)
    if matrix[shortest][shortest].is_zero() { fail :dependent(origins[shortest]) }

    origins.swap(level, shortest)
    matrix.swap(level, shortest)
    for edit row in matrix { row.swap(level, shortest) }

    eliminate(edit matrix, level, volumes[level])
    volumes.push(matrix[level][level])
  }

  Basis {
    recipes: origins.map(origin => exact.unit(size, origin)),
    origins,
    volumes,
    shares: List.filled_by(size + 1, i => copy matrix[i][..i]),
    leftover: matrix[size][size],
  }
}

// Finds the least item on the diagonal from `level` on, leaving out the target's.
fn shortest_from(matrix: [List<Integer>], level: Int) -> Int {
  var shortest = level
  for i in level + 1..matrix.size - 1 {
    if matrix[i][i].compare(matrix[shortest][shortest]) < 0 { shortest = i }
  }

  shortest
}

// Takes this level's orthogonal part out of all later rows. It's one step of Bareiss's elimination,
// whose divisions leave no remainder.
fn eliminate(edit matrix: List<List<Integer>>, level: Int, volume_below: Integer) {
  for i in level + 1..matrix.size {
    for j in level + 1..=i {
      scaled = matrix[i][j].mul(matrix[level][level]).sub(matrix[i][level].mul(matrix[j][level]))
      matrix[i][j] = exact.quotient(scaled, volume_below)
      matrix[j][i] = matrix[i][j]
    }
  }
}

pub fn Basis.size(self) -> Size { @origins.size }

// Turns a count for each level into a count for each given vector.
pub fn Basis.given_counts(self, counts: [Integer]) -> List<Integer> {
  exact.combine(@recipes, counts, @size())
}

// The real counts of the given vectors that land closest to the target, whatever the bounds.
pub fn Basis.real_answer(self) -> RealCounts {
  size = @size()
  denominator = @volumes[size]
  var numerators = List.filled(size, exact.zero())
  for level in reverse 0..size {
    var wanted = @shares[size][level].mul(denominator)
    for above in level + 1..size {
      wanted = wanted.sub(@shares[above][level].mul(numerators[above]))
    }

    numerators[level] = exact.quotient(wanted, @volumes[level + 1])
  }

  RealCounts { numerators: @given_counts(numerators), denominator }
}
