// Looks for a missed combination at the sizes that the README times, from 8 to 24 vectors.

import random { Rng }
import wholefit { Bounds }
import ./helpers { Measured, listed, solve_case }
import ./model { Case }
import ./plain_decoder { decode }

fn ranking_of(case: Case, keep: Int) -> List<Measured> {
  fit = solve_case(case, keep: keep)
  expect fit.answers.size == keep
  listed(fit)
}

fn expect_same_as_decoder(case: Case, keep: Int) {
  found = ranking_of(case, keep)
  expect found == decode(case, found[keep - 1].0).first_items(keep)
}

// Each vector is longest along an axis of its own, which keeps the plain decoder quick. The target
// is near where some counts from `low` to `high` land.
fn noisy_case(edit rng: Rng, take bounds: List<Bounds>, low: Int, high: Int) -> Case {
  axes = bounds.size + rng.below(3)
  vectors = List.filled_by(
    bounds.size,
    i => List.filled_by(axes, axis => rng.between(-20, 20) + if axis == i { 90 } else { 0 }),
  )

  var target = List.filled_by(axes, _ => rng.between(-45, 45))
  for vector in vectors {
    count = rng.between(low, high)
    for axis, x in vector { target[axis] += count * x }
  }

  Case { vectors, target, weights: List.filled_by(axes, _ => rng.between(1, 3)), bounds }
}

fn any_bounds(edit rng: Rng) -> Bounds {
  (low, high) = (-rng.below(12), rng.below(12))
  kinds = [Bounds {}, Bounds { low }, Bounds { high }, Bounds { low, high }]
  kinds[rng.below(kinds.size)]
}

test "the plain decoder matches trying every combination" (seed: u32) {
  var rng = random.new(seed)
  case = noisy_case(edit rng, List.filled_by(3, _ => any_bounds(edit rng)), -3, 3)
  limit = rng.below(200_000)
  expect decode(case, limit) == case.all_within(limit)
}

test "a noisy signal of four levels matches the plain decoder" (seed: u32) {
  var rng = random.new(seed)
  bounds = List.filled(rng.between(8, 24), Bounds { low: 0, high: 3 })
  expect_same_as_decoder(noisy_case(edit rng, bounds, 0, 3), rng.between(1, 6))
}

test "a mix of open, roomy and binding bounds matches the plain decoder" (seed: u32) {
  var rng = random.new(seed)
  bounds = List.filled_by(rng.between(8, 16), _ => any_bounds(edit rng))
  expect_same_as_decoder(noisy_case(edit rng, bounds, -1, 1), rng.between(1, 6))
}

// Adding one vector to another leaves the same points within reach, so the distances can't change.
test "badly skewed vectors give the distances of the plain ones that they hide" (seed: u32) {
  var rng = random.new(seed)
  size = rng.between(8, 24)
  case = noisy_case(edit rng, List.filled(size, Bounds {}), -1000, 1000)

  var skewed = copy case
  for _ in 0..3 * size {
    changed = rng.below(size)
    (added, times) = ((changed + rng.between(1, size - 1)) % size, rng.between(-3, 3))
    for axis in 0..case.target.size {
      skewed.vectors[changed][axis] += times * skewed.vectors[added][axis]
    }
  }

  distances = ranking_of(skewed, 4).map(pair => pair.0)
  expect distances == decode(case, distances[3]).first_items(4).map(pair => pair.0)
}

// These targets are too far away for the plain decoder, and they need the search's costly test.
test "two choices for each of up to 12 similar scoops match trying them all" (seed: u32) {
  var rng = random.new(seed)
  size = rng.between(8, 12)
  var case = noisy_case(edit rng, List.filled(size, Bounds { low: 0, high: 1 }), -2, 3)
  case.vectors = case.vectors.map(vector => vector.map(x => x + 200))
  case.target = case.target.map(x => x + 100 * size)

  found = ranking_of(case, 6)
  expect found == case.all_within(found[5].0).first_items(6)
}

// Cases that share no axis don't affect each other, so the nearest combinations of the whole are
// made of the nearest of each. The search isn't told so, and interleaves their vectors.
test "small cases out of reach, side by side, give the best of each" (seed: u32) {
  set_time_limit(120s)
  var rng = random.new(seed)
  keep = rng.between(1, 6)
  var whole = Case { vectors: [], target: [], weights: [], bounds: [] }
  var expected: List<Measured> = [(0, [])]
  for _ in 0..rng.between(3, 8) {
    bounds = List.filled_by(3, _ => Bounds { low: -rng.below(3), high: rng.between(1, 3) })
    part = noisy_case(edit rng, bounds, -6, 6)
    whole = side_by_side(whole, part)

    nearest = part.all_within(Int.max_value())
    joined = expected.flat_map(a => nearest.first_items(keep).map(b => (a.0 + b.0, a.1 + b.1)))
    expected = joined.sorted().first_items(keep)
  }

  expect ranking_of(whole, keep) == expected
}

fn side_by_side(a: Case, b: Case) -> Case {
  Case {
    vectors: a.vectors.map(vector => vector + List.filled(b.target.size, 0))
      + b.vectors.map(vector => List.filled(a.target.size, 0) + vector),
    target: a.target + b.target,
    weights: a.weights + b.weights,
    bounds: a.bounds + b.bounds,
  }
}

test "the vector that's named as dependent is one of those that make each other so" (seed: u32) {
  var rng = random.new(seed)
  size = rng.between(8, 24)
  var case = noisy_case(edit rng, List.filled(size, Bounds {}), 0, 3)

  // One of a few vectors becomes a combination of the rest of them, or zero if it's alone.
  guilty = rng.sample(List.filled_by(size, i => i), rng.between(1, 4))
  case.vectors[guilty[0]] = case.target.map(_ => 0)
  for other in guilty[1..] {
    times = rng.between(1, 5)
    for axis in 0..case.target.size {
      case.vectors[guilty[0]][axis] += times * case.vectors[other][axis]
    }
  }

  _ = solve_case(case) catch :dependent(at) {
    expect guilty.has(at)
    return
  }

  panic("dependent vectors got an answer")
}
