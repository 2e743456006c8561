// The vectors that the search works with, each as so many of each given vector. They can only be
// changed in ways that can be undone, so they always reach every combination of the given ones.

part proofs/recipes

import big { Integer }
import ./bounds { Bounds }
import ./exact { rows_of, values }
import ./linear
import ./question { Combination, coordinate, item }

pub type Recipes {
  // For each level, the vector that's there.
  pub readonly rows: List<List<Integer>>,
  // For each level, the given vector whose bounds apply to its count.
  pub readonly origins: List<Int>,
  // The origins of the levels that were added to others. Their counts have lost their meaning.
  pub readonly mixed: ProofOnly<List<Int>>,
}
  claim @origins.size == @rows.size and every row in @rows { row.size == @rows.size }
  claim every origin in @origins { 0 <= origin < @rows.size }
  claim every given: Combination {
    if given.counts.size == @rows.size { @reaches(given.counts) }
  }

// The given vectors themselves, in their own order.
pub fn Recipes.new(size: Size) -> Recipes {
  claim result.rows.size == size and result.mixed.size == 0

  rows = List.filled_by(size, i => exact.unit(size, i))
  origins = List.filled_by(size, i => i)
  prove every given: Combination {
    if given.counts.size == size { has_way(rows_of(rows), origins, [], given.counts) }
  } by {
    units_reach(rows_of(rows), origins, given)
  }

  Recipes { rows, origins, mixed: proof_only([]) }
}

pub fn Recipes.swap(edit self, a: Int, b: Int) {
  require 0 <= a < @rows.size, 0 <= b < @rows.size
  claim @rows.size == old @rows.size and @mixed == old @mixed

  @rows.swap(a, b)
  @origins.swap(a, b)
  prove every given: Combination {
    if given.counts.size == @rows.size { @reaches(given.counts) }
  } by {
    swap_reaches(
      rows_of(old @rows),
      old @origins,
      rows_of(@rows),
      @origins,
      @mixed,
      a,
      b,
      given.counts,
    )
  }
}

// Adds a multiple of the vector at `source` to the one at `level`.
pub fn Recipes.add(edit self, level: Int, source: Int, times: Integer) {
  require 0 <= source < level < @rows.size
  claim @origins == old @origins and @mixed == old @mixed + [@origins[source]]

  @rows.edit_two(level, source, (row, other) => exact.add_multiple(edit row, other, times))
  @mixed = proof_only(@mixed + [@origins[source]])
  prove every given: Combination {
    if given.counts.size == @rows.size { @reaches(given.counts) }
  } by {
    sum_reaches(
      rows_of(old @rows),
      rows_of(@rows),
      @origins,
      old @mixed,
      level,
      source,
      times.value(),
      given.counts,
    )
  }
}

// Turns a count for each level into a count for each given vector.
pub fn Recipes.given_counts(self, counts: [Integer]) -> List<Integer> {
  claim values(result) == @given(values(counts))

  exact.combine(@rows, counts, @rows.size)
}

// The claims above are written in terms of these definitions.

pub spec fn Recipes.given(self, counts: [Int]) -> List<Int> {
  linear.combined(rows_of(@rows), counts, @rows.size)
}

// Only counts without bounds have lost their meaning.
pub spec fn Recipes.respects(self, bounds: [Bounds]) -> Bool {
  every origin in @mixed { bounds.get(origin) == Bounds {} }
}

pub spec fn Recipes.reaches(self, given: [Int]) -> Bool {
  has_way(rows_of(@rows), @origins, @mixed, given)
}

pub spec fn Recipes.makes(self, counts: [Int], given: [Int]) -> Bool {
  is_way(rows_of(@rows), @origins, @mixed, counts, given)
}

pub spec fn has_way(rows: [List<Int>], origins: [Int], mixed: [Int], given: [Int]) -> Bool {
  opaque

  any way: Combination { is_way(rows, origins, mixed, way.counts, given) }
}

// These counts for the levels make the given ones. A level that isn't mixed has its origin's count.
pub spec fn is_way(
  rows: [List<Int>],
  origins: [Int],
  mixed: [Int],
  counts: [Int],
  given: [Int],
) -> Bool {
  counts.size == rows.size
    and linear.combined(rows, counts, rows.size) == given
    and every level, origin in origins {
      mixed.has(origin) or item(counts, level) == item(given, origin)
    }
}
