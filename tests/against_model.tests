import big { Integer }
import random { Rng }
import wholefit { Bounds, Fit }
import ./helpers { Measured, listed, measured, small, solve_case }
import ./model { Case }

fn expect_same_as_model(case: Case, keep: Int) {
  fit = solve_case(case, keep: keep) catch e {
    expect e is :dependent(at) and case.runs_on(at)
    return
  }

  expect case.is_confined()
  expect fit.answers.size == min(keep, case.combination_count() else keep)

  found = listed(fit)
  runner_up = found[0].0 + (fit.margin.map(margin => small(margin)) else 0)
  expected = case.all_within(max(found[found.size - 1].0, runner_up))
  expect found == expected.first_items(keep)
  expect (fit.margin is none) == (case.combination_count() == 1)
  if fit.margin is not none { expect expected[1].0 == runner_up }

  expect fit.rounded.map(rounded => measured(rounded))
    == case.rounded().map(counts => (case.squared_distance(counts), counts))

  // The limit is at one of those distances or just short of it, and the list is short or huge.
  var rng = random.new(case.target.sum() + keep)
  limit = expected[rng.below(expected.size)].0 - rng.below(2)
  expect_limited(case, if rng.chance(0.5) { keep } else { 10.pow(9) }, limit, expected, fit)
}

// `nearest` has all that's within the limit, and `unlimited` is the fit without it.
fn expect_limited(case: Case, keep: Int, limit: Int, nearest: [Measured], unlimited: Fit<Integer>) {
  within = nearest.filter(pair => pair.0 <= limit)
  fit = solve_case(case, keep: keep, limit: limit) catch e {
    expect if limit < 0 {
      e is :negative_limit
    } else {
      e is :nothing_within_limit and within.is_empty()
    }

    return
  }

  expect listed(fit) == within.first_items(keep)
  expect fit.margin == unlimited.margin and fit.rounded == unlimited.rounded
}

// Small entries make ties, zero weights and dependent vectors common.
fn random_case(edit rng: Rng, size: Int, largest: Int, take bounds: List<Bounds>) -> Case {
  case_on_axes(edit rng, size + rng.below(2), largest, bounds)
}

fn case_on_axes(edit rng: Rng, axes: Int, largest: Int, take bounds: List<Bounds>) -> Case {
  size = bounds.size
  Case {
    vectors: List.filled_by(size, _ => List.filled_by(axes, _ => rng.between(-largest, largest))),
    target: List.filled_by(axes, _ => rng.between(-3 * largest, 3 * largest)),
    weights: List.filled_by(axes, _ => if rng.chance(0.05) { 0 } else { rng.between(1, 3) }),
    bounds,
    costs: if rng.chance(0.5) { [] } else { List.filled_by(size, _ => rng.below(4)) },
  }
}

fn closed_bounds(edit rng: Rng, widest: Int) -> Bounds {
  low = rng.between(-widest, 1)
  Bounds { low, high: low + rng.between(0, widest) }
}

fn any_bounds(edit rng: Rng) -> Bounds {
  closed = closed_bounds(edit rng, 6)
  kinds = [Bounds {}, Bounds {}, Bounds { low: closed.low }, Bounds { high: closed.high }, closed]
  kinds[rng.below(kinds.size)]
}

test "up to five bounded counts match trying every combination" (seed: u32) {
  var rng = random.new(seed)
  size = rng.between(1, 5)
  bounds = List.filled_by(size, _ => closed_bounds(edit rng, if size <= 3 { 12 } else { 4 }))
  expect_same_as_model(random_case(edit rng, size, rng.between(1, 20), bounds), rng.between(1, 8))
}

test "open and half-open bounds match trying every combination within reach" (seed: u32) {
  var rng = random.new(seed)
  size = rng.between(1, 3)
  bounds = List.filled_by(size, _ => any_bounds(edit rng))
  largest = if size <= 2 { 9 } else { 2 }
  expect_same_as_model(random_case(edit rng, size, largest, bounds), rng.between(1, 8))
}

// Adding one vector to another leaves the same points within reach, so the distances can't change.
test "skewing the vectors, far past what the model can search, changes no distance" (seed: u32) {
  var rng = random.new(seed)
  case = random_case(edit rng, 3, 2, List.filled(3, Bounds {}))
  if not case.is_independent() { return }

  var skewed = copy case.vectors
  for step in 0..6 {
    (changed, added, times) = (step % 3, (step + 2) % 3, rng.between(-200, 200))
    for axis in 0..case.target.size { skewed[changed][axis] += times * skewed[added][axis] }
  }

  fit = wholefit.solve(skewed, case.target, weights: case.weights, keep: 6)
  distances = fit.answers.map(answer => small(answer.squared_distance))
  expect distances == case.all_within(distances[5]).first_items(6).map(pair => pair.0)
}

test "targets out of reach match trying every combination" (seed: u32) {
  var rng = random.new(seed)
  size = rng.between(2, 4)
  bounds = List.filled_by(size, _ => closed_bounds(edit rng, if size <= 3 { 25 } else { 9 }))
  var case = random_case(edit rng, size, 9, bounds)
  case.target = case.target.map(x => x * rng.between(1, 30))
  expect_same_as_model(case, rng.between(1, 8))
}

test "similar vectors with roomy bounds match trying every combination" (seed: u32) {
  var rng = random.new(seed)
  size = rng.between(2, 3)
  bounds = List.filled_by(size, _ => Bounds { low: -rng.between(8, 13), high: rng.between(8, 13) })
  var case = random_case(edit rng, size, 3, bounds)
  case.vectors = case.vectors.map(vector => vector.map(x => x + 100))
  halfway = rng.between(-150, 150)
  case.target = case.target.map(x => x / 3 + halfway)
  expect_same_as_model(case, rng.between(1, 8))
}

test "more bounded counts than coordinates match trying every combination" (seed: u32) {
  var rng = random.new(seed)
  size = rng.between(2, 6)
  bounds = List.filled_by(size, _ => closed_bounds(edit rng, if size <= 3 { 16 } else { 5 }))
  case = case_on_axes(edit rng, rng.between(1, min(size - 1, 3)), rng.between(1, 12), bounds)
  expect_same_as_model(case, rng.between(1, 8))
}

test "more counts than coordinates match it with open and half-open bounds too" (seed: u32) {
  var rng = random.new(seed)
  bounds = List.filled_by(rng.between(2, 3), _ => any_bounds(edit rng))
  expect_same_as_model(case_on_axes(edit rng, bounds.size - 1, 3, bounds), rng.between(1, 8))
}

// These have too many combinations within reach for the model, so the search is cut short.
test "up to six vectors are refused just when a count runs on" (seed: u32) {
  var rng = random.new(seed)
  bounds = List.filled_by(rng.between(3, 6), _ => {
    if rng.chance(0.6) { Bounds { low: rng.between(-3, 3) } } else { any_bounds(edit rng) }
  })

  case = case_on_axes(edit rng, rng.between(1, 4), 2, bounds)
  _ = solve_case(case, max_steps: 0) catch e {
    expect if e is :dependent(at) {
      case.runs_on(at)
    } else {
      e is :out_of_steps and case.is_confined()
    }

    return
  }

  panic("every search takes a step")
}
