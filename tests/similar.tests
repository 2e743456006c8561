// Independent scoops of nearly the same makeup. Trading one for another hardly moves the landing
// point, so a great many combinations are almost as close as the winner.

import big { Integer }
import wholefit { Answer, Bounds, Fit }
import ./helpers { listed }

// This many take well under a second. Trying every combination would take billions.
const enough_steps = 60_000

// Scoop i is 101 on coordinate i and 100 on the rest, and there are at most 15 of each.
fn solve_eight(target: [Int], limit: Integer? = none) -> Fit<Integer> {
  wholefit.solve(
    List.filled_by(8, i => List.filled_by(8, axis => 100 + Int(axis == i))),
    target,
    bounds: List.filled(8, Bounds { low: 0, high: 15 }),
    max_steps: enough_steps,
    max_squared_distance: limit,
  )
}

test "eight similar scoops are quick with at most 15 of each, though 70 mixes tie" {
  fit = solve_eight(List.filled(8, 6050), each(none, some(Integer.from_int(14_452))))
  expect listed(fit) == [([7, 7, 7, 7, 8, 8, 8, 8], 14_452), ([7, 7, 7, 8, 7, 8, 8, 8], 14_452)]
  expect fit.margin?.to_int() == 0
  expect fit.rounded
    == Answer { counts: List.filled(8, 8), squared_distance: Integer.from_int(1_025_312) }
}

test "eight similar scoops are quick with at most 15 of each, and no tie" {
  fit = solve_eight(List.filled_by(8, axis => 5243 + axis))
  expect listed(fit) == [([3, 4, 5, 6, 7, 8, 9, 10], 12_800), ([2, 4, 5, 6, 7, 8, 9, 11], 12_802)]
  expect fit.margin?.to_int() == 2
}
