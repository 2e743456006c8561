// Checks that time grows about in step with the number of answers, however they're asked for. It
// compares the time that each answer takes in a short list and in a long one.

import big { Integer }
import wholefit { Bounds }

const short = 3000
const long = 32 * short

// With time that grew as the square, it would be 32. Caches and a busy machine can make it 3.
const most_slowdown = 8

table Shape    | size: Size | bounds: Bounds {
  open         | 2          | Bounds {}
  no_negatives | 2          | Bounds { low: 0 }
  roomy        | 3          | Bounds { low: -1000, high: 1000 }
  narrow       | 5          | Bounds { low: 0, high: 15 }
}

data Timed { took: Duration, last_distance: Integer }

// The vectors are a little skewed, and the target is near a few of each.
fn timed(shape: Shape, keep: Int, limit: Integer?, at_least: Int) -> Timed {
  size = shape.size
  vectors =
    List.filled_by(size, i => List.filled_by(size, axis => if axis == i { 10 + i } else { 1 }))
  start = Clock.monotonic()
  fit = wholefit.solve(
    vectors,
    List.filled(size, 101),
    bounds: List.filled(size, shape.bounds),
    keep: keep,
    max_squared_distance: limit,
  )

  took = Clock.monotonic() - start
  if fit.answers.size < at_least { panic("only {fit.answers.size} answers came") }
  Timed { took, last_distance: fit.answers[fit.answers.size - 1].squared_distance }
}

fn check_growth(name: Str, few: Timed, many: Timed) {
  Console.print("{name}: {short} took {few.took}, and {long} took {many.took}")
  if many.took > few.took * (long / short) * most_slowdown { panic("{name} grows too fast") }
}

fn main() {
  for shape in Shape.all {
    few = timed(shape, short, none, short)
    many = timed(shape, long, none, long)
    check_growth("{shape.name}", few, many)
    check_growth(
      "{shape.name}, with a limit",
      timed(shape, Int.max_value(), few.last_distance, short),
      timed(shape, Int.max_value(), many.last_distance, long),
    )
  }
}
