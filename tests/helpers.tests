// Shorthand for the tests in this folder.

import big { Integer }
import random { Rng }
import wholefit { Answer, Bounds, Fit }
import ./model { Case }

// Enough for a few vectors, however large their counts and weights are.
pub const steps_for_a_few = 200_000

// Enough for an everyday mix. A step costs far more for dependent vectors, and this many take about
// a second.
pub const steps_for_a_mix = 10_000

// An answer's squared distance and then its counts, as the model and the plain decoder give them.
pub type Measured = (Int, List<Int>)

pub fn solve_case(
  case: Case,
  keep: Int = 2,
  max_steps: Int? = none,
  limit: Int? = none,
) -> Fit<Integer> {
  wholefit.solve(
    case.vectors,
    case.target,
    weights: case.weights,
    bounds: case.bounds,
    keep: keep,
    max_steps: max_steps,
    costs: case.costs,
    max_squared_distance: limit.map(most => Integer.from_int(most)),
  )
}

pub fn measured(answer: Answer<Integer>) -> Measured {
  (small(answer.squared_distance), answer.counts)
}

pub fn listed(fit: Fit<Integer>) -> List<Measured> { fit.answers.map(answer => measured(answer)) }

// Checks the whole of a fit. Leave out `rounded` if there shouldn't be one.
pub fn expect_fit(fit: Fit<Integer>, answers: [Measured], margin: Int?, rounded: Measured? = none) {
  expect listed(fit) == answers
  expect fit.margin.map(gap => small(gap)) == margin
  expect fit.rounded.map(answer => measured(answer)) == rounded
}

pub fn small(number: Integer) -> Int { number.to_int() else panic("the distances are small") }

pub fn no_negatives(size: Size) -> List<Bounds> { List.filled(size, Bounds { low: 0 }) }

// From 1 to 10^18, so that one coordinate often matters far more than the rest.
pub fn uneven_weights(edit rng: Rng, axes: Size) -> List<Int> {
  List.filled_by(axes, _ => 10.pow(6 * rng.below(4)))
}
