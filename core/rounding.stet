// The real answer, and the simply rounded one that a winner has to match or beat.

import big { Integer }
import ./basis { Basis }
import ./exact { values }
import ./gram { Gram }
import ./problem { Problem }
import ./question { Question }
import ./real_counts { RealCounts }
import ./triangle

// The real answer, rounded and clamped to the bounds, or none if the vectors are dependent.
pub fn simply_rounded(problem: Problem) -> List<Integer>? {
  spec asked = problem.question()

  decreases problem.vectors.size
  claim if result is some(counts) {
    asked.is_independent()
      and asked.allows(values(counts))
      and asked.is_simply_rounded(values(counts))
  } else {
    not asked.is_independent()
  }

  // One more vector than there are coordinates is enough to show that, however many follow.
  enough = problem.target.size + 1

  // allow(deep-input): It goes one call deeper at most.
  if problem.vectors.size > enough and simply_rounded(problem.with_first(enough)) is none {
    return none
  }

  gram = Gram.of(problem)
  basis = Basis.new(gram) catch _ { return none }
  triangle.check_independent(gram)
  problem.clamp(real_answer(gram, basis).rounded())
}

pub fn real_answer(gram: Gram, basis: Basis) -> RealCounts {
  claim result.denominator.value() > 0 and every asked: Question {
    if gram.measures(asked) { asked.is_real_answer(result.fractions()) }
  }

  real = basis.real_answer()
  if not gram.is_lowest_at(real) { panic("the real answer isn't the closest") }
  real
}
