// Small helpers for arithmetic on big integers.

import big { Integer }
import ./linear
import ./question { item, nearest_whole }

// What big integers are worth, for claims.
pub spec fn values(numbers: [Integer]) -> List<Int> { numbers.map(number => number.value()) }

pub spec fn rows_of(rows: [List<Integer>]) -> List<List<Int>> { rows.map(row => values(row)) }

pub fn zero() -> Integer { Integer.from_int(0) }

pub fn one() -> Integer { Integer.from_int(1) }

// The same as `number.sign()`, which has no claim about the number's value.
pub fn sign(number: Integer) -> Int {
  claim result == if number.value() < 0 { -1 } else if number.value() == 0 { 0 } else { 1 }

  number.compare(zero())
}

// Divides, and rounds down.
pub fn quotient(dividend: Integer, divisor: Integer) -> Integer {
  dividend.div_rounded(divisor, :floor) else panic("every divisor is a volume, which is positive")
}

// Divides by a factor of the dividend.
pub fn divide(dividend: Integer, divisor: Integer) -> Integer {
  claim result.value() * divisor.value() == dividend.value()

  division =
    dividend.div_rem_truncated(divisor) else panic("every divisor is a volume, which is positive")
  if not division.remainder.is_zero() { panic("Bareiss's divisions leave no remainder") }
  division.quotient
}

// Divides, and rounds to the nearest whole number. A half goes away from zero.
pub fn nearest(dividend: Integer, divisor: Integer) -> Integer {
  claim if divisor.value() > 0 {
    result.value() == nearest_whole(dividend.value(), divisor.value())
  }

  dividend.div_rounded(divisor, :half_up) else panic("every divisor is a volume, which is positive")
}

// A row of zeros, but for a 1 at this position.
pub fn unit(size: Size, at: Int) -> List<Integer> {
  List.filled_by(size, i => Integer.from_int(Int(i == at)))
}

pub fn units(size: Size) -> List<List<Integer>> { List.filled_by(size, at => unit(size, at)) }

pub fn dot(a: [Integer], b: [Integer]) -> Integer {
  require a.size == b.size
  claim result.value() == linear.dot(values(a), values(b), a.size)

  var total = zero()
  for i, x in a {
    invariant total.value() == linear.dot(values(a), values(b), i)

    if not x.is_zero() and not b[i].is_zero() { total = total.add(x.mul(b[i])) }
  }

  total
}

// Adds up the rows, each multiplied by its count. Every row has `size` items.
pub fn combine(rows: [List<Integer>], counts: [Integer], size: Size) -> List<Integer> {
  require rows.size == counts.size
  claim values(result) == linear.combined(rows_of(rows), values(counts), size)

  var total = List.filled(size, zero())
  for i, count in counts {
    invariant total.size == size and every axis, x in total {
      x.value() == range_list(0, i).sum(k => item(values(counts), k) * item(rows_of(rows)[k], axis))
    }

    if not count.is_zero() { add_multiple(edit total, rows[i], count) }
  }

  total
}

pub fn add_multiple(edit total: [Integer], row: [Integer], times: Integer) {
  require total.size == row.size
  claim every i, x in total {
    x.value() == (old total)[i].value() + times.value() * row[i].value()
  }

  for i, x in row {
    if not x.is_zero() { total[i] = total[i].add(x.mul(times)) }
  }
}
