// The order and the steps of long lists. The scripts in test/ time them.

import wholefit { Bounds }
import ./helpers { listed, solve_case }
import ./model { Case }
import ./samples { cube, cube_middle }

// Two vectors at right angles, and a target of 0.
fn plane(first: Bounds, second: Bounds) -> Case {
  Case { vectors: [[1, 0], [0, 1]], target: [0, 0], weights: [1, 1], bounds: [first, second] }
}

// The list has to be the model's, in this many steps for each answer.
fn expect_list(case: Case, keep: Int, limit: Int?, steps_for_each: Int) {
  found = listed(solve_case(case, keep: keep, max_steps: keep * steps_for_each, limit: limit))
  expect found.size == min(keep, case.combination_count() else keep)
  expect found == case.all_within(found[found.size - 1].0).first_items(keep)
}

test "a long list with bounds isn't taken for a search that has stalled" {
  from_0 = Bounds { low: 0 }
  expect_list(plane(from_0, from_0), 10_000, none, 7)
}

test "a long list isn't filled many times over, with no limit or with one that's far out" {
  expect_list(plane(Bounds {}, Bounds {}), 50_000, each(none, some(10.pow(12))), 4)
}

// The first 16,384 fill a circle. The bounds cut a larger one to a strip, or to a square of 19,881.
test "a long list misses nothing, if its bounds let it grow more slowly than it began" {
  cut = Bounds { low: -70, high: 70 }
  expect_list(plane(each(Bounds {}, cut), cut), 60_000, none, 9)
}

// Each of the 2^15 corners is as far away as the others.
test "a long list may be all ties" {
  bounds = List.filled(15, Bounds { low: 0, high: 1 })
  corners = listed(wholefit.solve(cube(15), cube_middle(15), bounds: bounds, keep: 17_000))
  expect corners.size == 17_000
  for at, (distance, counts) in corners {
    expect distance == 15 and counts == List.filled_by(15, i => (at >> (14 - i)) % 2)
  }
}

test "a long list keeps its fixed count, and its costs settle its ties" {
  fit = wholefit.solve(
    [[5, 4], [1, 1], [3, 1]],
    [1202, 1002],
    bounds: [Bounds { low: 0 }, Bounds { low: 2, high: 2 }, Bounds { low: 0 }],
    keep: 20_000,
    costs: [3, 1, 1],
  )

  found = listed(fit)
  expect found.size == 20_000 and found[..2] == [(976, [244, 2, 0]), (1009, [243, 2, 0])]
  expect found[19_998..] == [(101_578, [226, 2, 129]), (101_581, [151, 2, 105])]
  expect fit.margin?.to_int() == 33 and fit.rounded is none
}
