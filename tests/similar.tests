// Independent scoops of nearly the same makeup. Trading one for another hardly moves the landing
// point, so a great many combinations are almost as close as the winner.

import big { Integer }
import random { Rng }
import wholefit { Answer, Bounds, Fit }
import ./helpers { listed, no_negatives, small, solve_case, steps_for_a_few, uneven_weights }
import ./model { Case }
import ./samples { cube, cube_middle }

// This many take well under a second. Trying every combination would take billions.
const steps_for_eight = 70_000

// Scoop i is 101 on coordinate i and 100 on the rest, and there are at most 15 of each.
fn solve_eight(
  target: [Int],
  limit: Integer? = none,
  max_steps: Int = steps_for_eight,
  keep: Int = 2,
  costs: [Int] = [],
) -> Fit<Integer> {
  wholefit.solve(
    List.filled_by(8, i => List.filled_by(8, axis => 100 + Int(axis == i))),
    target,
    bounds: List.filled(8, Bounds { low: 0, high: 15 }),
    keep: keep,
    max_steps: max_steps,
    costs: costs,
    max_squared_distance: limit,
  )
}

test "eight similar scoops are quick with at most 15 of each, though 70 mixes tie" {
  fit = solve_eight(List.filled(8, 6050), each(none, some(Integer.from_int(14_452))))
  expect listed(fit) == [(14_452, [7, 7, 7, 7, 8, 8, 8, 8]), (14_452, [7, 7, 7, 8, 7, 8, 8, 8])]
  expect fit.margin?.to_int() == 0
  expect fit.rounded
    == Answer { counts: List.filled(8, 8), squared_distance: Integer.from_int(1_025_312) }
}

test "costs put those 70 mixes in order, and a limit takes in all of them or none" {
  target = List.filled(8, 6050)
  costs = [1, 2, 3, 4, 5, 6, 7, 8]
  fit = solve_eight(target, costs: costs)
  expect listed(fit) == [(14_452, [8, 8, 8, 8, 7, 7, 7, 7]), (14_452, [8, 8, 8, 7, 8, 7, 7, 7])]
  expect fit.margin?.to_int() == 0

  at = Integer.from_int(14_452)
  ties = listed(solve_eight(target, limit: at, keep: 1_000_000_000, costs: costs))
  expect ties.size == 70 and ties[..2] == listed(fit)
  expect ties[69] == (14_452, [7, 7, 7, 7, 8, 8, 8, 8])
  expect solve_eight(target, limit: at.sub_int(1), costs: costs) fails :nothing_within_limit
}

test "eight similar scoops are quick with at most 15 of each, and no tie" {
  fit = solve_eight(List.filled_by(8, axis => 5243 + axis))
  expect listed(fit) == [(12_800, [3, 4, 5, 6, 7, 8, 9, 10]), (12_802, [2, 4, 5, 6, 7, 8, 9, 11])]
  expect fit.margin?.to_int() == 2
}

const highs_to_draw_from: List<List<Int>> = [[1, 2, 3], [7], [15], [16], [1000], [3, 15, 16, 1000]]

// The target is where some real counts land, so it's seldom near a whole total of scoops.
test "up to eight similar scoops are quick, whatever their highs are" {
  set_time_limit(120s)
  highs = each(highs_to_draw_from)
  (common, spread) = each((100, 3), (1000, 10), (1000, 100), (1_000_000, 100))
  size = each(6, 8)

  var rng = random.new(highs.sum() + common + spread + size)
  scoops = List.filled_by(size, _ => List.filled_by(size, _ => common + rng.below(spread)))
  most = scoops.map(_ => highs[rng.below(highs.size)])
  tenths = most.map(high => rng.below(10 * high))
  case = Case {
    target: List.filled_by(size, axis => {
      List.filled_by(size, i => tenths[i] * scoops[i][axis]).sum() / 10
    }),
    vectors: scoops,
    weights: List.filled(size, 1),
    bounds: most.map(high => Bounds { low: 0, high }),
  }

  fit = solve_case(case, max_steps: steps_for_eight)
  expect small(fit.best().squared_distance) <= case.squared_distance(tenths.map(n => n / 10))
}

test "max_steps counts the steps of every search that has a turn" {
  target = List.filled(8, 6050)
  expect solve_eight(target, max_steps: each(16_000, 17_000)) fails :out_of_steps
}

// The 2^14 corners tie. It takes 97,000 steps to visit them, and far more if it has to start again.
test "many counts with narrow bounds, as in a signal, are searched in one go" {
  bounds = List.filled(14, Bounds { low: 0, high: 1 })
  fit = wholefit.solve(cube(14), cube_middle(14), bounds: bounds, keep: 1, max_steps: 100_000)
  expect listed(fit) == [(14, List.filled(14, 0))]
}

test "four similar scoops are quick, even if the target is halfway between two totals" {
  scoops: List<List<Int>> = [
    [100_003, 100_001, 100_002, 100_000],
    [100_000, 100_004, 100_001, 100_002],
    [100_001, 100_000, 100_005, 100_001],
    [100_002, 100_002, 100_000, 100_003],
  ]

  // It's 200 of each, and half a scoop more.
  target = [80_051_200, 80_051_400, 80_051_600, 80_051_200]
  fit = wholefit.solve(scoops, target, bounds: no_negatives(4), max_steps: steps_for_a_few)
  expect fit.answers.map(answer => answer.counts) == [[801, 0, 0, 0], [800, 1, 0, 0]]
}

fn wide_bounds(edit rng: Rng, most: Int) -> Bounds {
  kinds = [Bounds { low: 0 }, Bounds { low: 0, high: most }, Bounds { high: most }, Bounds {}]
  kinds[rng.below(kinds.size)]
}

// The target is partway between where two combinations land, so real counts do far better than
// whole ones.
test "a few similar vectors are quick, however large their counts and weights are" (seed: u32) {
  var rng = random.new(seed)
  size = rng.between(2, 4)
  axes = size + rng.below(2)
  common = if rng.chance(0.5) { 0 } else { 10.pow(rng.between(3, 9)) }
  vectors = List.filled_by(size, _ => List.filled_by(axes, _ => common + 5 * rng.between(1, 10)))
  weights = if common == 0 { uneven_weights(edit rng, axes) } else { List.filled(axes, 1) }
  most = 10.pow(rng.between(2, 6))
  planted = List.filled_by(size, _ => rng.below(most))
  target = List.filled_by(axes, axis => {
    List.filled_by(size, i => planted[i] * vectors[i][axis]).sum() + vectors[0][axis] / 2
  })

  bounds = List.filled_by(size, _ => wide_bounds(edit rng, most))
  fit = wholefit.solve(
    vectors,
    target,
    weights: weights,
    bounds: bounds,
    max_steps: steps_for_a_few,
  ) catch :dependent(_) {
    return
  }

  only_planted = planted.map(count => Bounds { low: count, high: count })
  known = wholefit.solve(vectors, target, weights: weights, bounds: only_planted).best()
  expect fit.best().squared_distance.compare(known.squared_distance) <= 0

  // Listing all that's nearer than the runner-up may take a second search, for the margin.
  limit = fit.answers[1].squared_distance.sub_int(1)
  all = wholefit.solve(
    vectors,
    target,
    weights: weights,
    bounds: bounds,
    keep: 10.pow(9),
    max_steps: 2 * steps_for_a_few,
    max_squared_distance: limit,
  ) catch e {
    expect e is :nothing_within_limit | :negative_limit and fit.margin?.to_int() == 0
    return
  }

  expect all == Fit { ..fit, answers: fit.answers[..1] }
}

// Trading a million of one scoop for the other makes a shorter step than trading one does.
test "similar scoops are quick, even if their shortest step leaps past the bounds" {
  fit = wholefit.solve(
    [[10_000_030, 10_000_035], [10_000_040, 10_000_045]],
    [1_549_320_566_235, 1_549_321_340_892],
    bounds: no_negatives(2),
    max_steps: steps_for_a_few,
  )

  expect fit.answers.map(answer => answer.counts) == [[154_932, 0], [154_931, 1]]
}
