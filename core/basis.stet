// Reorders and orthogonalizes the vectors, by Gram-Schmidt without fractions. Each number is kept
// multiplied by a determinant that makes it whole, so nothing is ever rounded.
//
// A *level* is a position in the new order. A vector's *orthogonal part* is what's left of it after
// taking away all that the vectors at lower levels can express.

part reduction

import big { Integer }
import ./bounds { Bounds, Width }
import ./exact
import ./gram { Gram }
import ./question { Question }
import ./real_counts { RealCounts }
import ./recipes { Recipes }

pub type Basis {
  pub readonly recipes: Recipes,
  // volumes[k] is the squared volume that the lowest k vectors span. So the orthogonal part at
  // level k has the squared length volumes[k + 1] / volumes[k].
  pub readonly volumes: List<Integer>,
  // The vector at level i holds shares[i][k] / volumes[k + 1] of the orthogonal part at level k,
  // for each k below i. The last row is the target's.
  pub readonly shares: List<List<Integer>>,
  // The squared distance that no real combination can make up, times the last volume.
  pub readonly leftover: Integer,
}

// This change to the counts moves the one at `at`, and leaves the landing point as it is.
pub data Dependent { at: Int, change: List<Integer> }

// Each level gets the vector with the shortest orthogonal part of those that remain. That leaves
// the long parts for the top levels, where the search starts, so that it has few counts to try
// there.
pub fn Basis.new(gram: Gram) -> Basis fails Dependent {
  claim if succeeds {
    result.size() == gram.size() and result.recipes.mixed.size == 0
  }

  claim if fails Dependent(dependent) {
    every asked: Question {
      if gram.measures(asked) { asked.is_dependent(dependent.at) }
    }
  }

  size = gram.size()
  var matrix = copy gram.products, recipes = Recipes.new(size)
  var volumes: List<Integer> = [exact.one()]
  for level in 0..size {
    shortest = shortest_from(matrix, level)
    recipes.swap(level, shortest)
    matrix.swap(level, shortest)
    for edit row in matrix { row.swap(level, shortest) }

    if matrix[level][level].is_zero() {
      at = recipes.origins[level]
      change = recipes.given_counts(idle_counts(matrix, volumes, level))
      if not gram.shows_dependent(change, at) { panic("the vector isn't dependent") }
      fail Dependent { at, change }
    }

    eliminate(edit matrix, level, volumes[level])
    volumes.push(matrix[level][level])
  }

  Basis {
    recipes,
    volumes,
    shares: List.filled_by(size + 1, i => copy matrix[i][..i]),
    leftover: matrix[size][size],
  }
}

// Finds the least item on the diagonal from `level` on, leaving out the target's.
fn shortest_from(matrix: [List<Integer>], level: Int) -> Int {
  var shortest = level
  for i in level + 1..matrix.size - 1 {
    if matrix[i][i].compare(matrix[shortest][shortest]) < 0 { shortest = i }
  }

  shortest
}

// The vector at this level has no orthogonal part, so the lower ones can cancel it. Returns the
// count for each level that does so.
fn idle_counts(matrix: [List<Integer>], volumes: [Integer], level: Size) -> List<Integer> {
  var counts = closest_counts(matrix, volumes, level) + [volumes[level].neg()]
  counts.grow_to(matrix.size - 1, exact.zero())
  counts
}

// Takes this level's orthogonal part out of all later rows. It's one step of Bareiss's elimination,
// whose divisions leave no remainder.
fn eliminate(edit matrix: List<List<Integer>>, level: Int, volume_below: Integer) {
  for i in level + 1..matrix.size {
    for j in level + 1..=i {
      scaled = matrix[i][j].mul(matrix[level][level]).sub(matrix[i][level].mul(matrix[j][level]))
      matrix[i][j] = exact.quotient(scaled, volume_below)
      matrix[j][i] = matrix[i][j]
    }
  }
}

pub fn Basis.size(self) -> Size { @recipes.rows.size }

// The real counts of the given vectors that land closest to the target, whatever the bounds.
pub fn Basis.real_answer(self) -> RealCounts {
  numerators = closest_counts(@shares, @volumes, @size())
  RealCounts { numerators: @recipes.given_counts(numerators), denominator: @volumes[@size()] }
}

// The real counts of the levels below `top` that land closest to its vector, times volumes[top].
fn closest_counts(shares: [List<Integer>], volumes: [Integer], top: Size) -> List<Integer> {
  var numerators = List.filled(top, exact.zero())
  for level in reverse 0..top {
    var wanted = shares[top][level].mul(volumes[top])
    for above in level + 1..top {
      wanted = wanted.sub(shares[above][level].mul(numerators[above]))
    }

    numerators[level] = exact.quotient(wanted, volumes[level + 1])
  }

  numerators
}
