// Mixes whose ingredients are on different scales. If a coarse one can't be met, its miss uses up
// nearly all of the radius, and leaves the fine ones almost none.

import big { Integer }
import random
import wholefit { Bounds, Fit }
import ./helpers { listed, no_negatives, small, solve_case, steps_for_a_mix }
import ./model { Case }

const fewest: List<Int> = List.filled(8, 1)

const sacks_and_spoons: List<List<Int>> = [
  [100_000, 0],
  [50_000, 0],
  [25_000, 0],
  [0, 50],
  [0, 30],
  [0, 20],
  [0, 10],
  [0, 5],
]

fn solve_sacks(high: Int?, limit: Integer? = none) -> Fit<Integer> {
  bounds = List.filled(8, Bounds { low: 0, high })
  wholefit.solve(
    sacks_and_spoons,
    [1_085_000, 541],
    bounds: bounds,
    max_steps: steps_for_a_mix,
    costs: fewest,
    max_squared_distance: limit,
  )
}

test "sacks and spoons are quick, though neither ingredient can be met" {
  fit = solve_sacks(each(none, some(60)))
  expect listed(fit)
    == [(100_000_001, [10, 1, 1, 9, 3, 0, 0, 0]), (100_000_001, [10, 1, 1, 10, 0, 2, 0, 0])]
  expect fit.margin?.to_int() == 0
}

test "they're as quick to refuse, if the limit leaves the spoons nothing" {
  expect solve_sacks(none, Integer.from_int(100_000_000)) fails :nothing_within_limit
}

test "they're as quick in kilograms" {
  fit = wholefit.solve_real(
    sacks_and_spoons.map(scoop => scoop.map(grams => F64(grams) / 1000.0)),
    [1085.0, 0.541],
    bounds: no_negatives(8),
    max_steps: steps_for_a_mix,
    costs: fewest,
  )

  expect fit.answers.map(answer => (answer.counts, answer.squared_distance))
    == [([10, 1, 1, 9, 3, 0, 0, 0], 100.000001), ([10, 1, 1, 10, 0, 2, 0, 0], 100.000001)]
}

fn solve_blends(keep: Int, max_steps: Int) -> Fit<Integer> {
  wholefit.solve(
    [
      [0, 3_500_000, 81_000, 0],
      [0, 600_000, 6000, 28],
      [0, 5_300_000, 20_000, 54],
      [20_000, 9_200_000, 29_000, 80],
      [33_000, 0, 0, 0],
      [0, 0, 51_000, 0],
      [41_000, 5_400_000, 77_000, 0],
      [75_000, 5_500_000, 0, 25],
    ],
    [21_016_500, 2_830_950_000, 25_928_000, 18_209],
    weights: [1_000_000, 100, 10_000, 100],
    bounds: no_negatives(8),
    keep: keep,
    max_steps: max_steps,
    costs: fewest,
  )
}

const blend_distance = 500_000_000_000

test "scoops that hold several ingredients on different scales are quick" {
  fit = solve_blends(2, steps_for_a_mix)
  expect listed(fit) == [
    (blend_distance, [30, 6, 9, 151, 29, 348, 15, 219]),
    (blend_distance, [24, 11, 14, 149, 38, 338, 27, 209]),
  ]

  expect fit.margin?.to_int() == 0
}

test "a hundred of their mixes take only a few times as long" {
  set_time_limit(120s)
  mixes = listed(solve_blends(100, 3 * steps_for_a_mix))
  expect mixes.size == 100 and mixes.all(mix => mix.0 == blend_distance)
  expect mixes[99].1 == [66, 68, 50, 116, 110, 233, 51, 173]
}

// Each ingredient comes in whole units of its own size, and the target needn't.
test "eight scoops are quick, whatever their ingredients' scales and the target's misses are" {
  set_time_limit(120s)
  var rng = random.new(each(0..30))
  units = List.filled_by(rng.between(2, 4), _ => 5 * 10.pow(rng.below(6)))
  blending = [0.0, 0.4, 1.0][rng.below(3)]
  scoops = List.filled_by(8, i => List.filled_by(units.size, axis => {
    is_held = axis == i % units.size or rng.chance(blending)
    if is_held { units[axis] * rng.between(1, 10) } else { 0 }
  }))

  most = [5, 50, 400][rng.below(3)]
  planted = scoops.map(_ => rng.below(most))
  case = Case {
    target: List.filled_by(units.size, axis => {
      List.filled_by(8, i => planted[i] * scoops[i][axis]).sum() + rng.below(units[axis])
    }),
    vectors: scoops,
    weights: units.map(_ => 1),
    bounds: no_negatives(8),
    costs: List.filled(8, rng.below(2)),
  }

  fit = solve_case(case, max_steps: steps_for_a_mix)
  expect small(fit.best().squared_distance) <= case.squared_distance(planted)
}
