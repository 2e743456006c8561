// Turns floats into whole numbers, by moving the decimal point of all of them the same way.
//
// A float with a fraction is read as the decimal that it prints as. Read as binary, 0.1 and 0.3
// wouldn't be exactly 1 to 3, so vectors that the caller wrote as parallel would pass as
// independent, and get enormous counts.

import big { Integer }
import ./error { Error }
import ./exact { values }

// The fewest decimal places that can hold all of these numbers.
pub fn places_needed(numbers: [F64]) -> Size fails Error {
  claim if are_finite(numbers) {
    succeeds and result == most_places(numbers)
  } else {
    fails :not_finite
  }

  var places = 0
  for number in numbers {
    (_, exponent) = number.decimal_digits() else fail :not_finite
    places = max(places, -exponent)
  }

  places
}

// Multiplies each number by 10^places.
pub fn shifted(numbers: [F64], places: Size) -> List<Integer> {
  proved require places >= most_places(numbers)
  claim values(result) == scaled(numbers, places)

  numbers.map(number => shifted_number(number, places))
}

fn shifted_number(number: F64, places: Size) -> Integer {
  claim result.value() == scaled_number(number, places)

  (digits, exponent) = number.decimal_digits() else panic("places_needed refuses this number")
  if exponent < 0 { return power_of_ten(places + exponent).mul_int(digits) }

  // A large whole number prints with its last digits rounded, so take its exact value.
  whole = Integer.from_float(number) else panic("places_needed refuses this number")
  whole.mul(power_of_ten(places))
}

// Divides by 10^places, and rounds once. Returns none if that's too large for a float.
pub fn unshifted(number: Integer, places: Size) -> F64? {
  claim is_nearest_float(result, number, places)

  number.divide_to_float(power_of_ten(places))
}

// The largest number that `unshifted` takes to no more than the limit, or -1 if that's negative. It
// can be a shade over the limit's own value, since many numbers round to the same float.
pub fn shifted_limit(limit: F64, places: Size) -> Integer {
  require limit.is_finite()
  claim is_cutoff(result, limit, places)

  if limit < 0.0 { return Integer.from_int(-1) }

  var within = exact.zero(), beyond = exact.one()
  while rounds_within(beyond, limit, places) {
    invariant 0 <= within.value() < beyond.value()

    within = beyond
    beyond = beyond.shl(1)
  }

  while within.add_int(1).compare(beyond) < 0 {
    invariant 0 <= within.value() < beyond.value() and is_given_beyond(beyond, limit, places)
    invariant within.value() == 0 or is_given_within(within, limit, places)

    middle = within.add(beyond).shr(1)
    if rounds_within(middle, limit, places) { within = middle } else { beyond = middle }
  }

  within
}

fn rounds_within(number: Integer, limit: F64, places: Size) -> Bool {
  claim if result {
    is_given_within(number, limit, places)
  } else {
    is_given_beyond(number, limit, places)
  }

  unshifted(number, places) is some(float) and float <= limit
}

fn power_of_ten(exponent: Size) -> Integer {
  claim result.value() == big.power(10, exponent)

  Integer.from_int(10).pow(exponent)
}

// The claims above are written in terms of these definitions.

// Only infinities and NaN have no digits.
pub spec fn are_finite(numbers: [F64]) -> Bool {
  every number in numbers { number.decimal_digits() is not none }
}

pub spec fn places_in(number: F64) -> Int {
  claim 0 <= result <= 400

  (_, exponent) = number.decimal_digits() else return 0
  max(-exponent, 0)
}

pub spec fn most_places(numbers: [F64]) -> Int {
  claim 0 <= result <= 400 and every number in numbers { places_in(number) <= result }

  last = numbers.last() else return 0
  max(most_places(numbers[..numbers.size - 1]), places_in(last))
}

// Each number times 10^places.
pub spec fn scaled(numbers: [F64], places: Int) -> List<Int> {
  numbers.map(number => scaled_number(number, places))
}

pub spec fn scaled_number(number: F64, places: Int) -> Int {
  (digits, exponent) = number.decimal_digits() else return 0
  if exponent < 0 { return digits * big.power(10, places + exponent) }

  whole = Integer.from_float(number) else return 0
  whole.value() * big.power(10, places)
}

// The limit as a whole number. Over 10^places, that's 0 or rounds to no more than the limit, and
// the next whole number rounds to more.
pub spec fn is_cutoff(cutoff: Integer, limit: F64, places: Int) -> Bool {
  if limit < 0.0 { return cutoff.value() < 0 }

  cutoff.value() >= 0
    and (cutoff.value() == 0 or is_given_within(cutoff, limit, places))
    and any next: Integer {
      next.value() == cutoff.value() + 1 and is_given_beyond(next, limit, places)
    }
}

pub spec fn is_given_within(number: Integer, limit: F64, places: Int) -> Bool {
  any float: F64? {
    is_nearest_float(float, number, places) and float is some(x) and x <= limit
  }
}

pub spec fn is_given_beyond(number: Integer, limit: F64, places: Int) -> Bool {
  any float: F64? {
    is_nearest_float(float, number, places) and not (float is some(x) and x <= limit)
  }
}

// This is the number over 10^places, as the big package rounds it, or none if that's too large.
pub spec fn is_nearest_float(float: F64?, number: Integer, places: Int) -> Bool {
  opaque

  any divisor: Integer {
    divisor.value() == big.power(10, places) and identical(float, number.divide_to_float(divisor))
  }
}
