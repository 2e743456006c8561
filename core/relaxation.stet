// The closest that real counts can get to the target while they stay within their bounds. No whole
// counts can do better, which makes it a floor for the search.

import big { Integer }
import ./basis { Basis }
import ./bounds { Bounds }
import ./exact
import ./gram { Gram }
import ./real_counts { RealCounts }

// The squared distance is `leftover` over the counts' denominator.
pub data Relaxation { counts: RealCounts, leftover: Integer }

// The vectors have to be independent.
pub fn Relaxation.new(gram: Gram, bounds: [Bounds]) -> Relaxation {
  unbounded = solve_with(gram, List<Integer?>.filled(bounds.size, none))
  unbounded.within(gram, bounds)
}

// Starts from the best counts with no bounds. It guesses which are pinned to a bound, solves for
// the others, and corrects the guess.
pub fn Relaxation.within(take self, gram: Gram, bounds: [Bounds]) -> Relaxation {
  var guess = self
  var pins = List<Integer?>.filled(bounds.size, none), fewest_wrong = Int.max_value()
  loop {
    better = List.filled_by(pins.size, i => better_pin(gram, guess.counts, i, pins[i], bounds[i]))
    wrong = List.filled_by(pins.size, i => i).filter(i => better[i] != pins[i])
    first_wrong = wrong.first() else return guess

    // Correcting every pin at once is quick, but can go in circles. Correcting only the first is
    // Murty's rule, which can't.
    if wrong.size < fewest_wrong {
      fewest_wrong = wrong.size
      pins = better
    } else {
      pins[first_wrong] = better[first_wrong]
    }

    guess = solve_with(gram, pins)
  }
}

// The same for vectors that may be dependent, so long as those without a pin aren't. That stays so
// if one pin is corrected at a time, since a vector that the free ones can make has no slope.
pub fn Relaxation.from_pins(gram: Gram, bounds: [Bounds], edit pins: [Integer?]) -> Relaxation {
  positions = List.filled_by(pins.size, i => i)
  loop {
    guess = solve_with(gram, pins)
    wrong = positions.find_where(
      i => better_pin(gram, guess.counts, i, pins[i], bounds[i]) != pins[i]
    ) else return guess
    pins[wrong] = better_pin(gram, guess.counts, wrong, pins[wrong], bounds[wrong])
  }
}

fn solve_with(gram: Gram, pins: [Integer?]) -> Relaxation {
  basis = Basis.new(gram.holding(pins)) catch _ {
    panic("the vectors without a pin are independent")
  }

  var counts = basis.real_answer()
  for i, pin in pins {
    if pin is some(bound) { counts.numerators.insert(i, bound.mul(counts.denominator)) }
  }

  Relaxation { counts, leftover: basis.leftover }
}

// A free count gets pinned to the bound that it's past. A pinned one is freed if the distance falls
// in a direction that its bounds allow.
fn better_pin(gram: Gram, counts: RealCounts, i: Int, pin: Integer?, bounds: Bounds) -> Integer? {
  if pin is some(bound) {
    slope = exact.dot(gram.products[i], counts.numerators + [counts.denominator.neg()]).sign()
    return if slope != 0 and bounds.has(bound.sub_int(slope)) { none } else { pin }
  }

  numerator = counts.numerators[i]
  if bounds.low is some(low) and numerator.compare(counts.denominator.mul_int(low)) < 0 {
    return Integer.from_int(low)
  }

  if bounds.high is some(high) and numerator.compare(counts.denominator.mul_int(high)) > 0 {
    return Integer.from_int(high)
  }

  none
}
