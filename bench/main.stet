// Times the package on the kinds of problem that it's meant for, and on some that are hard for a
// sphere decoder. Pass a word to run only the rows whose names contain it.

import random { Rng }
import wholefit { Bounds }

const runs = 5

data Case {
  vectors: List<List<F64>>,
  target: List<F64>,
  bounds: List<Bounds> = [],
  costs: List<Int> = [],
}

table Kind                   | sizes: List<Int> {
  signal                     | [4, 8, 16, 24]
  positioning                | [4, 8, 16, 24]
  positioning_with_bounds    | [4, 8, 16]
  dosing                     | [3, 5, 8]
  dosing_out_of_reach        | [3, 5, 8, 12]
  dosing_with_uneven_scoops  | [3, 5, 8]
  dosing_with_similar_scoops | [3, 5, 8]
  dosing_with_few_of_each    | [5, 8, 12]
  mix_of_three               | [5, 8, 10, 12]
  mix_of_three_with_fewest   | [5, 8, 10]
  mix_on_different_scales    | [5, 8, 10]
  mix_of_one                 | [3, 6, 10]
  mix_of_one_with_fewest     | [3, 6, 10]
}

fn case_of(kind: Kind, size: Size, edit rng: Rng) -> Case {
  match kind {
    :signal => signal(size, edit rng)
    :positioning => positioning(size, edit rng)
    :positioning_with_bounds => Case {
      ..positioning(size, edit rng),
      bounds: List.filled(size, Bounds { low: -1_000_000, high: 1_000_000 }),
    }
    :dosing => dosing(scoops(size, 0, edit rng), 0.0, edit rng)
    :dosing_out_of_reach => dosing(scoops(size, 0, edit rng), -1000.0, edit rng)
    :dosing_with_uneven_scoops => {
      var vectors = scoops(size, 0, edit rng)
      vectors[0] = vectors[0].map(amount => amount * 100_000.0)
      var case = dosing(vectors, 0.0, edit rng)
      case.bounds = List.filled(size, Bounds { low: 0, high: 1000 })
      case
    }
    :dosing_with_similar_scoops => dosing(scoops(size, 10_000, edit rng), -100.0, edit rng)
    :dosing_with_few_of_each => {
      vectors = scoops(size, 1000, edit rng)
      wanted = vectors.map(_ => rng.float() * 15.0)
      target = landing(vectors, wanted).map(amount => amount.round())
      Case { target, vectors, bounds: List.filled(size, Bounds { low: 0, high: 15 }) }
    }
    :mix_of_three => mix(size, 3, 0, edit rng)
    :mix_of_three_with_fewest => mix(size, 3, 1, edit rng)
    :mix_on_different_scales => {
      // The first ingredient is a thousand times as plentiful, and its target can't be met.
      var case = mix(size, 3, 1, edit rng)
      for edit vector in case.vectors { vector[0] = (vector[0] * 10.0).round() * 100.0 }
      case.target[0] = case.target[0] * 1000.0 + 40.0
      case
    }
    :mix_of_one => mix(size, 1, 0, edit rng)
    :mix_of_one_with_fewest => mix(size, 1, 1, edit rng)
  }
}

// Symbols of four levels, sent through a random channel with noise.
fn signal(size: Size, edit rng: Rng) -> Case {
  vectors = List.filled_by(size, _ => List.filled_by(size, _ => rng.normal()))
  sent = List.filled_by(size, _ => F64(rng.below(4)))
  target = landing(vectors, sent).map(x => x + 0.5 * rng.normal())
  Case { vectors, target, bounds: List.filled(size, Bounds { low: 0, high: 3 }) }
}

// Carrier cycles that are known a thousand times less well in three directions than in the others.
fn positioning(size: Size, edit rng: Rng) -> Case {
  vectors = List.filled_by(
    size,
    _ => List.filled_by(size, axis => rng.normal() * if axis < 3 { 0.001 } else { 1.0 }),
  )
  cycles = List.filled_by(size, _ => F64(rng.between(-1000, 1000)))
  Case { target: landing(vectors, cycles).map(x => x + 0.05 * rng.normal()), vectors }
}

// Each scoop holds `common` of every ingredient, and up to 50 more.
fn scoops(size: Size, common: Int, edit rng: Rng) -> List<List<F64>> {
  List.filled_by(size, _ => List.filled_by(size + 2, _ => F64(common + rng.between(0, 50))))
}

// The target takes from `fewest` to 1,000 of each scoop, but no count may be negative.
fn dosing(take vectors: List<List<F64>>, fewest: F64, edit rng: Rng) -> Case {
  wanted = vectors.map(_ => fewest + rng.float() * (1000.0 - fewest))
  target = landing(vectors, wanted).map(amount => amount.round())
  Case { target, bounds: List.filled(vectors.size, Bounds { low: 0 }), vectors }
}

// More scoops than ingredients, in tenths of a gram. The target takes about twenty scoops in all.
fn mix(size: Size, ingredients: Size, cost: Int, edit rng: Rng) -> Case {
  vectors =
    List.filled_by(size, _ => List.filled_by(ingredients, _ => F64(rng.between(1, 100)) / 10.0))
  wanted = vectors.map(_ => rng.float() * 40.0 / F64(size))
  Case {
    target: landing(vectors, wanted).map(amount => amount.round()),
    vectors,
    bounds: List.filled(size, Bounds { low: 0 }),
    costs: List.filled(size, cost),
  }
}

fn landing(vectors: [List<F64>], counts: [F64]) -> List<F64> {
  List.filled_by(vectors[0].size, axis => {
    var total = 0.0
    for i, count in counts { total += count * vectors[i][axis] }
    total
  })
}

fn main() {
  for kind in Kind.all {
    if not Env.args().all(word => kind.name.contains(word)) { continue }

    for size in kind.sizes {
      var rng = random.new(size), times = List<Duration>()
      for _ in 0..runs {
        case = case_of(kind, size, edit rng)
        start = Clock.monotonic()
        _ = wholefit.solve_real(case.vectors, case.target, bounds: case.bounds, costs: case.costs)
        times.push(Clock.monotonic() - start)
      }

      times.sort()
      Console.print(
        "{kind.name}, {size} vectors: median {times[runs / 2]}, worst {times[runs - 1]}"
      )
      _ = Stdout.flush()
    }
  }
}
