// Shorthand for the tests in this folder.

import big { Integer }
import wholefit { Answer, Bounds, Fit }

// An answer's squared distance and then its counts, as the model and the plain decoder give them.
pub type Measured = (Int, List<Int>)

pub fn measured(answer: Answer<Integer>) -> Measured {
  (small(answer.squared_distance), answer.counts)
}

pub fn listed(fit: Fit<Integer>) -> List<Measured> { fit.answers.map(answer => measured(answer)) }

// Checks the whole of a fit. Leave out `rounded` if there shouldn't be one.
pub fn expect_fit(fit: Fit<Integer>, answers: [Measured], margin: Int?, rounded: Measured? = none) {
  expect listed(fit) == answers
  expect fit.margin.map(gap => small(gap)) == margin
  expect fit.rounded.map(answer => measured(answer)) == rounded
}

pub fn small(number: Integer) -> Int { number.to_int() else panic("the distances are small") }

pub fn no_negatives(size: Size) -> List<Bounds> { List.filled(size, Bounds { low: 0 }) }
