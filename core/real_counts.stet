// Counts that needn't be whole.

import big { Integer }
import ./exact { values }
import ./question { Fractions }

// Fractions with one denominator.
pub data RealCounts { numerators: List<Integer>, denominator: Integer }

pub spec fn RealCounts.fractions(self) -> Fractions {
  Fractions { numerators: values(@numerators), denominator: @denominator.value() }
}

pub fn RealCounts.rounded(self) -> List<Integer> {
  claim if @denominator.value() > 0 { values(result) == @fractions().rounded() }

  @numerators.map(numerator => exact.nearest(numerator, @denominator))
}
