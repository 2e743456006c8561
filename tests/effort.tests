// The proofs say nothing of how long a call takes. These tests give problems with few combinations
// in play but large numbers, and a `max_steps` that doesn't grow with those numbers.

import big { Integer }
import random { Rng }
import wholefit { Answer, Bounds }
import ./helpers { no_negatives, steps_for_a_few, steps_for_a_mix, uneven_weights }
import ./samples { cube, cube_middle }

test "two scoops are quick, even if a weight is huge and its coordinate can't be met" {
  // The scoops hold even amounts of the second ingredient, and the target is odd.
  fit = wholefit.solve(
    [[19, 6], [3, 50]],
    [203, 1093],
    weights: [1, 10.pow(18)],
    bounds: no_negatives(2),
    max_steps: steps_for_a_few,
  )

  expect fit.answers.map(answer => answer.counts) == [[7, 21], [24, 19]]
}

// No scoop can be taken back out, so a count above 200 would overshoot every ingredient.
test "counts that can't be negative need no upper bound to be quick" (seed: u32) {
  var rng = random.new(seed)
  size = rng.between(2, 3)
  axes = size + rng.below(2)
  scoops = List.filled_by(size, _ => List.filled_by(axes, _ => 5 * rng.between(1, 10)))
  target = List.filled_by(axes, _ => rng.between(300, 900))
  weights = uneven_weights(edit rng, axes)
  keep = rng.between(1, 4)

  capped = List.filled(size, Bounds { low: 0, high: 200 })
  expected = wholefit.solve(
    scoops,
    target,
    weights: weights,
    bounds: capped,
    keep: keep,
  ) catch :dependent(_) {
    return
  }

  uncapped = no_negatives(size)
  fit = wholefit.solve(
    scoops,
    target,
    weights: weights,
    bounds: uncapped,
    keep: keep,
    max_steps: steps_for_a_few,
  )
  expect fit.answers == expected.answers and fit.margin == expected.margin
}

// There are 2^size nearest corners for the first vectors. The last two are nearly parallel, so the
// search that keeps their generous bounds gets nowhere, and the other needs more than one turn.
fn solve_corners(size: Size, max_steps: Int) -> List<Int> {
  zeros = List.filled(size, 0)
  fit = wholefit.solve(
    cube(size).map(edge => edge + [0, 0]) + [zeros + [10.pow(9), 1], zeros + [10.pow(9) + 1, 1]],
    cube_middle(size) + [3 * 10.pow(9) + 2, 3],
    bounds: List.filled(size, Bounds { low: 0, high: 1 })
      + List.filled(2, Bounds { low: -(10.pow(12)), high: 10.pow(12) }),
    keep: 1,
    max_steps: max_steps,
  )

  fit.best().counts
}

test "a search that needs several turns still finishes, and max_steps still ends one" {
  set_time_limit(120s)
  expect solve_corners(12, 400_000) == List.filled(12, 0) + [1, 2]
  expect solve_corners(20, 300_000) fails :out_of_steps
}

// The first vector is short and has one to three counts. The rest are long, nearly parallel to it,
// and have no bounds. Each count of the first leaves a problem with no bounds, which is quick.
test "a few choices of one count are as quick as solving for each of them" (seed: u32) {
  var rng = random.new(seed)
  size = rng.between(3, 4)
  short = List.filled_by(size, _ => rng.between(-5, 5))
  scale = 10.pow(rng.between(0, 12))
  long = List.filled_by(size - 1, _ => short.map(x => x * scale + rng.between(-9, 9)))
  along = rng.between(-3 * scale, 3 * scale)
  target = short.map(x => x * along + rng.between(-9, 9))
  (low, high) = (-rng.below(2), rng.below(2))

  bounds = [Bounds { low, high }] + long.map(_ => Bounds {})
  fit = wholefit.solve(
    [short] + long,
    target,
    bounds: bounds,
    keep: 1,
    max_steps: steps_for_a_few,
  ) catch :dependent(_) {
    return
  }

  var nearest = List<Answer<Integer>>()
  for count in low..=high {
    rest = List.filled_by(size, axis => target[axis] - count * short[axis])
    best = wholefit.solve(long, rest, keep: 1).best()
    nearest.push(Answer { ..best, counts: [count] + best.counts })
  }

  nearest.sort_with((a, b) => a.squared_distance.compare(b.squared_distance) < 0)
  expect fit.best() == nearest[0]
}

test "a heavy weight is quick beside a bound that's close to the answer" {
  fit = wholefit.solve(
    [[19, 6], [3, 50]],
    [203, 1093],
    weights: [1, 10.pow(18)],
    bounds: [Bounds {}, Bounds { low: 20 }],
    max_steps: steps_for_a_few,
  )

  expect fit.answers.map(answer => answer.counts) == [[7, 21], [-1, 22]]
}

// The first coordinate can't be met, and its heavy weight leaves the others almost none of the
// radius.
test "dependent vectors are quick, even if the best mixes only graze the radius" {
  fit = wholefit.solve(
    [[0, 600, 2700], [0, 0, -8], [9000, 2000, 0], [0, 1000, 200], [0, 300, 0]],
    [8_227_656_008, 2_865_806_101, 1_052_228_637],
    weights: [10.pow(18), 1, 1],
    bounds: no_negatives(5),
    max_steps: steps_for_a_few,
  )

  expect fit.best().squared_distance == Integer.from_int(10.pow(18)).mul_int(64).add_int(2)
}

test "scoops of 5 and 3 are quick, however large the dose or the bounds are" {
  bounds = no_negatives(2)
  fewest = wholefit.solve(
    [[5], [3]],
    [10.pow(18) + 1],
    bounds: bounds,
    max_steps: steps_for_a_mix,
    costs: [1, 1],
  )
  expect fewest.best().counts == [2 * 10.pow(17) - 1, 2]

  widest = List.filled(2, Bounds { low: Int.min_value(), high: Int.max_value() })
  either_way =
    wholefit.solve([[5], [3]], [11], bounds: widest, max_steps: steps_for_a_mix, costs: [1, 1])
  expect either_way.answers.map(answer => answer.counts) == [[1, 2], [4, -3]]
}

// Solves for about twenty scoops, and a little that none of them may be able to make.
fn expect_quick_mix(edit rng: Rng, scoops: [List<Int>]) {
  var planted = scoops.map(_ => 0)
  for _ in 0..20 { planted[rng.below(scoops.size)] += 1 }

  misses = scoops[0].map(_ => rng.between(-2, 2))
  target = List.filled_by(misses.size, axis => {
    List.filled_by(scoops.size, i => planted[i] * scoops[i][axis]).sum() + misses[axis]
  })

  // Costs that go by the amount leave the most ties.
  kinds = [scoops.map(_ => 0), scoops.map(_ => 1), scoops.map(scoop => scoop.sum())]
  bounds = no_negatives(scoops.size)
  fit = wholefit.solve(
    scoops,
    target,
    bounds: bounds,
    max_steps: steps_for_a_mix,
    costs: kinds[rng.below(3)],
  )
  expect fit.best().squared_distance.to_int() is some(found) and found <= misses.sum(x => x * x)
}

test "eight scoops of three ingredients are quick" {
  var rng = random.new(each(0..20))
  largest = 10.pow(rng.between(1, 4))
  scoops = List.filled_by(8, _ => List.filled_by(3, _ => rng.between(1, largest)))
  expect_quick_mix(edit rng, scoops)
}

test "six scoops of one ingredient are quick, though millions of mixes may tie" {
  var rng = random.new(each(0..20))
  sizes = [1, 2, 5, 10, 15, 25, 30, 50, 60, 100, 240]
  unit = rng.between(1, 5)
  expect_quick_mix(edit rng, rng.sample(sizes, 6).map(size => List.filled(1, size * unit)))
}

test "the fewest coins are found among hundreds of millions of exact mixes" {
  coins: List<List<Int>> = [[1], [2], [5], [10], [25], [100]]
  bounds = no_negatives(6)
  fewest = wholefit.solve(
    coins,
    [1743],
    bounds: bounds,
    keep: 1,
    max_steps: steps_for_a_mix,
    costs: List.filled(6, 1),
  )
  expect fewest.best().counts == [1, 1, 1, 1, 1, 17]

  first = wholefit.solve(coins, [1743], bounds: bounds, max_steps: steps_for_a_mix)
  expect first.answers.map(answer => answer.counts) == [[0, 4, 0, 1, 1, 17], [0, 4, 0, 1, 5, 16]]
}
