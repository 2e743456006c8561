import ./helpers { whole }

test "numbers are shifted just far enough to be whole" {
  numbers = [0.1, -2.25, 300.0, -0.0]
  expect places_needed(numbers) == 2
  expect shifted(numbers, 2) == whole([10, -225, 30_000, 0])
}

test "a large whole number keeps all its digits" {
  expect shifted([F64(1 << 62)], 0) == whole([1 << 62])
}

test "shifting a float and shifting it back loses nothing" (number: F64) {
  if not number.is_finite() {
    expect places_needed([number]) fails :not_finite
    return
  }

  places = places_needed([number])
  expect unshifted(shifted([number], places)[0], places) == number
}
