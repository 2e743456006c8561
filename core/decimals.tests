import ./helpers { whole }

test "numbers are shifted just far enough to be whole" {
  numbers = [0.1, -2.25, 300.0, -0.0]
  expect places_needed(numbers) == 2
  expect shifted(numbers, 2) == whole([10, -225, 30_000, 0])
}

test "a large whole number keeps all its digits" {
  expect shifted([F64(1 << 62)], 0) == whole([1 << 62])
}

test "shifting a float and shifting it back loses nothing" (number: F64) {
  if not number.is_finite() {
    expect places_needed([number]) fails :not_finite
    return
  }

  places = places_needed([number])
  expect unshifted(shifted([number], places)[0], places) == number
}

test "a limit takes in all that rounds to it, and no more" {
  expect shifted_limit(2.85, 2).to_int() == 285 and shifted_limit(2.849, 2).to_int() == 284
  expect shifted_limit(each(0.0, -0.0), 2).is_zero() and shifted_limit(-5e-324, 2).to_int() == -1

  // Halfway between two floats, a number rounds to the even one.
  expect shifted_limit(F64(1 << 53), 0).to_int() == (1 << 53) + 1
  expect shifted_limit(F64((1 << 53) + 2), 0).to_int() == (1 << 53) + 2
  expect shifted_limit(0.0, 325).to_int() == 24
  expect unshifted(shifted_limit(F64.max_value(), 0).add_int(1), 0) is none
}
