// Turns floats into whole numbers, by moving the decimal point of all of them the same way.
//
// A float with a fraction is read as the decimal that it prints as. Read as binary, 0.1 and 0.3
// wouldn't be exactly 1 to 3, so vectors that the caller wrote as parallel would pass as
// independent, and get enormous counts.

import big { Integer }
import ./error { Error }

// The fewest decimal places that can hold all of these numbers.
pub fn places_needed(numbers: [F64]) -> Size fails Error {
  var places = 0
  for number in numbers {
    (_, exponent) = number.decimal_digits() else fail :not_finite
    places = max(places, -exponent)
  }

  places
}

// Multiplies each number by 10^places. `places` is at least `places_needed(numbers)`.
pub fn shifted(numbers: [F64], places: Size) -> List<Integer> {
  numbers.map(number => {
    (digits, exponent) = number.decimal_digits() else panic("places_needed refuses this number")
    if exponent < 0 { return power_of_ten(places + exponent).mul_int(digits) }

    // A large whole number prints with its last digits rounded, so take its exact value.
    whole = Integer.from_float(number) else panic("places_needed refuses this number")
    whole.mul(power_of_ten(places))
  })
}

// Divides by 10^places, and rounds once. Returns none if that's too large for a float.
pub fn unshifted(number: Integer, places: Size) -> F64? {
  number.divide_to_float(power_of_ten(places))
}

fn power_of_ten(exponent: Size) -> Integer { Integer.from_int(10).pow(exponent) }
