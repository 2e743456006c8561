// Shorthand for the tests in this folder.

import big { Integer }
import wholefit { Fit }

// Each answer's counts and squared distance.
pub fn listed(fit: Fit<Integer>) -> List<(List<Int>, Int)> {
  fit.answers.map(answer => (answer.counts, small(answer.squared_distance)))
}

pub fn small(number: Integer) -> Int { number.to_int() else panic("the distances are small") }
