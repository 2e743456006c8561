// The order and the steps of long lists. The scripts in test/ time them.

import big { Integer }
import wholefit { Bounds }
import ./helpers { listed }
import ./model { Case }

// Two vectors at right angles, and a target of 0.
fn plane(first: Bounds, second: Bounds) -> Case {
  Case { vectors: [[1, 0], [0, 1]], target: [0, 0], weights: [1, 1], bounds: [first, second] }
}

// The list has to be the model's, in this many steps for each answer.
fn expect_list(case: Case, keep: Int, limit: Int?, steps_for_each: Int) {
  found = listed(
    wholefit.solve(
      case.vectors,
      case.target,
      bounds: case.bounds,
      keep: keep,
      max_steps: keep * steps_for_each,
      max_squared_distance: limit.map(most => Integer.from_int(most)),
    )
  )

  expect found.size == min(keep, case.combination_count() else keep)
  nearest = case.all_within(found[found.size - 1].1).first_items(keep)
  expect found == nearest.map(((distance, counts)) => (counts, distance))
}

test "a long list with bounds isn't taken for a search that has stalled" {
  from_0 = Bounds { low: 0 }
  expect_list(plane(from_0, from_0), 10_000, none, 7)
}
