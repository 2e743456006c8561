// The proofs only cover calls that return or fail, and they rest on checks that panic. So these
// tests look for a panic, with numbers from the whole range of their types. Most can't see a search
// that runs on, since they cut it short. That's for effort.tests.

import wholefit { Bounds }

type Keep = Int where 1 <= it <= 4
type UpToThree = Int where 0 <= it <= 3

fn bounds_of(ends: [(Int?, Int?)]) -> List<Bounds> {
  ends.map(((a, b)) => if a is some(low) and b is some(high) and low > high {
    Bounds { low: high, high: low }
  } else {
    Bounds { low: a, high: b }
  })
}

test "any Ints get an answer, or a reason that a sound problem can have" (
  size: UpToThree,
  columns: [[Int; 3]; 3],
  target: [Int; 3],
  weights: [u32; 3],
  ends: [(Int?, Int?); 3],
  keep: Keep,
) {
  fit = wholefit.solve(
    columns[..size].map(column => copy column[..]),
    target,
    weights: weights.map(weight => Int(weight)),
    bounds: bounds_of(ends[..size]),
    keep: keep,
    max_steps: 500,
  ) catch e {
    expect e is :dependent(_) | :count_too_large | :out_of_steps
    return
  }

  expect fit.best().counts.size == size
}

// The big package makes no claim about how it rounds to a float, so nothing proves this order.
test "any floats get distances that are in order, and no worse than rounding's" (
  size: UpToThree,
  columns: [[F64; 3]; 3],
  target: [F64; 3],
  weights: [F64; 3],
  ends: [(Int?, Int?); 3],
  keep: Keep,
) {
  fit = wholefit.solve_real(
    columns[..size].map(column => column.map(x => finite(x))),
    target.map(x => finite(x)),
    weights: weights.map(weight => finite(weight).abs()),
    bounds: bounds_of(ends[..size]),
    keep: keep,
    max_steps: 100,
  ) catch e {
    expect e is :dependent(_) | :count_too_large | :distance_too_large | :out_of_steps
    return
  }

  distances = fit.answers.map(answer => answer.squared_distance)
  expect distances.all(distance => distance.is_finite() and distance >= 0.0)
  expect distances.is_sorted()
  if fit.margin is some(margin) { expect margin.is_finite() and margin >= 0.0 }
  if fit.rounded is some(rounded) { expect distances[0] <= rounded.squared_distance }
}

// Infinities and NaN are refused before any work is done, which wholefit.tests covers.
fn finite(number: F64) -> F64 {
  if number.is_finite() { number } else { 1.0 }
}

test "any Ints and costs get an answer or a sound reason, with more vectors than coordinates" (
  sizes: [Int; 3],
  target: Int,
  ends: [(Int?, Int?); 3],
  costs: [Int; 3],
  keep: Keep,
) {
  set_time_limit(120s)
  fit = wholefit.solve(
    sizes.map(size => List.filled(1, size)),
    [target],
    bounds: bounds_of(ends),
    keep: keep,
    max_steps: 200_000,
    costs: costs.map(cost => if cost < 0 { ~cost } else { cost }),
  ) catch e {
    expect e is :dependent(_) | :count_too_large
    return
  }

  expect fit.best().counts.size == 3 and fit.rounded is none
}

test "any limit gets answers that are within it, or a sound reason" (
  size: UpToThree,
  columns: [[F64; 2]; 3],
  target: [F64; 2],
  ends: [(Int?, Int?); 3],
  limit: F64,
) {
  most = finite(limit).abs()
  fit = wholefit.solve_real(
    columns[..size].map(column => column.map(x => finite(x))),
    target.map(x => finite(x)),
    bounds: bounds_of(ends[..size]),
    keep: Int.max_value(),
    max_steps: 100,
    max_squared_distance: most,
  ) catch e {
    expect e is :dependent(_)
      | :nothing_within_limit
      | :count_too_large
      | :distance_too_large
      | :out_of_steps
    return
  }

  expect fit.answers.all(answer => answer.squared_distance <= most)
}
