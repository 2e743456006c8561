// Independent scoops of nearly the same makeup. Trading one for another hardly moves the landing
// point, so a great many combinations are almost as close as the winner.

import big { Integer }
import random
import wholefit { Answer, Bounds, Fit }
import ./helpers { listed, small }
import ./model { Case }
import ./samples { cube, cube_middle }

// This many take well under a second. Trying every combination would take billions.
const enough_steps = 70_000

// Scoop i is 101 on coordinate i and 100 on the rest, and there are at most 15 of each.
fn solve_eight(
  target: [Int],
  limit: Integer? = none,
  max_steps: Int = enough_steps,
  keep: Int = 2,
  costs: [Int] = [],
) -> Fit<Integer> {
  wholefit.solve(
    List.filled_by(8, i => List.filled_by(8, axis => 100 + Int(axis == i))),
    target,
    bounds: List.filled(8, Bounds { low: 0, high: 15 }),
    keep: keep,
    max_steps: max_steps,
    costs: costs,
    max_squared_distance: limit,
  )
}

test "eight similar scoops are quick with at most 15 of each, though 70 mixes tie" {
  fit = solve_eight(List.filled(8, 6050), each(none, some(Integer.from_int(14_452))))
  expect listed(fit) == [(14_452, [7, 7, 7, 7, 8, 8, 8, 8]), (14_452, [7, 7, 7, 8, 7, 8, 8, 8])]
  expect fit.margin?.to_int() == 0
  expect fit.rounded
    == Answer { counts: List.filled(8, 8), squared_distance: Integer.from_int(1_025_312) }
}

test "costs put those 70 mixes in order, and a limit takes in all of them or none" {
  target = List.filled(8, 6050)
  costs = [1, 2, 3, 4, 5, 6, 7, 8]
  fit = solve_eight(target, costs: costs)
  expect listed(fit) == [(14_452, [8, 8, 8, 8, 7, 7, 7, 7]), (14_452, [8, 8, 8, 7, 8, 7, 7, 7])]
  expect fit.margin?.to_int() == 0

  at = Integer.from_int(14_452)
  ties = listed(solve_eight(target, limit: at, keep: 1_000_000_000, costs: costs))
  expect ties.size == 70 and ties[..2] == listed(fit)
  expect ties[69] == (14_452, [7, 7, 7, 7, 8, 8, 8, 8])
  expect solve_eight(target, limit: at.sub_int(1), costs: costs) fails :nothing_within_limit
}

test "eight similar scoops are quick with at most 15 of each, and no tie" {
  fit = solve_eight(List.filled_by(8, axis => 5243 + axis))
  expect listed(fit) == [(12_800, [3, 4, 5, 6, 7, 8, 9, 10]), (12_802, [2, 4, 5, 6, 7, 8, 9, 11])]
  expect fit.margin?.to_int() == 2
}

const highs_to_draw_from: List<List<Int>> = [[1, 2, 3], [7], [15], [16], [1000], [3, 15, 16, 1000]]

// The target is where some real counts land, so it's seldom near a whole total of scoops.
test "up to eight similar scoops are quick, whatever their highs are" {
  set_time_limit(120s)
  highs = each(highs_to_draw_from)
  (common, spread) = each((100, 3), (1000, 10), (1000, 100), (1_000_000, 100))
  size = each(6, 8)

  var rng = random.new(highs.sum() + common + spread + size)
  scoops = List.filled_by(size, _ => List.filled_by(size, _ => common + rng.below(spread)))
  most = scoops.map(_ => highs[rng.below(highs.size)])
  tenths = most.map(high => rng.below(10 * high))
  case = Case {
    target: List.filled_by(size, axis => {
      List.filled_by(size, i => tenths[i] * scoops[i][axis]).sum() / 10
    }),
    vectors: scoops,
    weights: List.filled(size, 1),
    bounds: most.map(high => Bounds { low: 0, high }),
  }

  fit = wholefit.solve(case.vectors, case.target, [], case.bounds, 2, enough_steps)
  expect small(fit.best().squared_distance) <= case.squared_distance(tenths.map(n => n / 10))
}

test "max_steps counts the steps of every search that has a turn" {
  target = List.filled(8, 6050)
  expect solve_eight(target, max_steps: each(16_000, 17_000)) fails :out_of_steps
}

// The 2^14 corners tie. It takes 97,000 steps to visit them, and far more if it has to start again.
test "many counts with narrow bounds, as in a signal, are searched in one go" {
  bounds = List.filled(14, Bounds { low: 0, high: 1 })
  fit = wholefit.solve(cube(14), cube_middle(14), [], bounds, 1, 100_000)
  expect listed(fit) == [(14, List.filled(14, 0))]
}
