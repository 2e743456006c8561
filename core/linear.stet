// Some linear algebra, for the proofs in this folder. None of this is compiled.

import ./question { Combination, coordinate, item }

pub spec fn dot(a: [Int], b: [Int], size: Int) -> Int {
  opaque

  range_list(0, size).sum(i => item(a, i) * item(b, i))
}

// The rows, each multiplied by its count, added up.
pub spec fn combined(rows: [List<Int>], counts: [Int], size: Int) -> List<Int> {
  opaque

  claim result.size == max(size, 0)
  claim every axis in 0..size { result[axis] == coordinate(rows, counts, axis) }

  range_list(0, size).map(axis => coordinate(rows, counts, axis))
}

// A square matrix times a vector.
pub spec fn applied(matrix: [List<Int>], y: [Int]) -> List<Int> {
  opaque

  claim result.size == matrix.size
  claim every i, row in matrix { result[i] == dot(row, y, matrix.size) }

  matrix.map(row => dot(row, y, matrix.size))
}

// The inner product of two combinations of some vectors, given the matrix of the vectors' own.
pub spec fn form(matrix: [List<Int>], x: [Int], y: [Int]) -> Int {
  opaque

  dot(x, applied(matrix, y), matrix.size)
}

pub spec fn is_zero(vector: [Int]) -> Bool {
  opaque

  every x in vector { x == 0 }
}

pub spec fn is_symmetric(matrix: [List<Int>]) -> Bool {
  every i in 0..matrix.size {
    every j in 0..matrix.size { item(matrix[i], j) == item(matrix[j], i) }
  }
}

// No combination has a negative squared length.
pub spec fn is_semidefinite(matrix: [List<Int>]) -> Bool {
  opaque

  every x: Combination { form(matrix, x.counts, x.counts) >= 0 }
}

// `products` is the matrix of inner products of these combinations.
pub spec fn are_products(products: [List<Int>], matrix: [List<Int>], rows: [List<Int>]) -> Bool {
  products.size == rows.size and every i, a in rows {
    every j, b in rows { item(products[i], j) == form(matrix, a, b) }
  }
}

pub proof fn dot_commutes(a: [Int], b: [Int], size: Int) {
  claim dot(a, b, size) == dot(b, a, size)
}

pub proof fn dot_is_linear(
  sum: [Int],
  p: Int,
  a: [Int],
  q: Int,
  b: [Int],
  other: [Int],
  size: Int,
) {
  require every i in 0..size { item(sum, i) == p * item(a, i) + q * item(b, i) }
  claim dot(sum, other, size) == p * dot(a, other, size) + q * dot(b, other, size)
  decreases size

  if size > 0 { dot_is_linear(sum, p, a, q, b, other, size - 1) }
}

// A dot product can be taken with each row before they're combined.
pub proof fn dot_of_combined(
  rows: [List<Int>],
  counts: [Int],
  other: [Int],
  products: [Int],
  size: Int,
) {
  require every k, row in rows { item(products, k) == dot(row, other, size) }
  claim dot(combined(rows, counts, size), other, size) == dot(counts, products, rows.size)
  decreases rows.size

  if rows.size > 0 {
    spec last = rows.size - 1
    dot_of_combined(rows[..last], counts, other, products, size)
    dot_is_linear(
      combined(rows, counts, size),
      1,
      combined(rows[..last], counts, size),
      item(counts, last),
      rows[last],
      other,
      size,
    )
  }
}

pub proof fn zeros_combine_to_zero(rows: [List<Int>], counts: [Int], size: Int) {
  require is_zero(counts)
  claim is_zero(combined(rows, counts, size))
}

pub proof fn form_commutes(matrix: [List<Int>], x: [Int], y: [Int]) {
  require is_symmetric(matrix)
  claim form(matrix, x, y) == form(matrix, y, x)

  symmetric_rows(matrix, x)
  dot_of_combined(matrix, x, y, applied(matrix, y), matrix.size)
}

pub proof fn symmetric_rows(matrix: [List<Int>], x: [Int]) {
  require is_symmetric(matrix)
  claim combined(matrix, x, matrix.size) == applied(matrix, x)

  prove every i, row in matrix { coordinate(matrix, x, i) == dot(row, x, matrix.size) }
}

// The products of some combinations determine the product of any two combinations of those.
pub proof fn form_of_products(
  products: [List<Int>],
  matrix: [List<Int>],
  rows: [List<Int>],
  x: [Int],
  y: [Int],
) {
  require is_symmetric(matrix), are_products(products, matrix, rows)
  claim form(products, x, y)
    == form(matrix, combined(rows, x, matrix.size), combined(rows, y, matrix.size))

  spec other = combined(rows, y, matrix.size)
  prove every i, a in rows { item(applied(products, y), i) == form(matrix, a, other) } by {
    prove every j, b in rows { item(products[i], j) == form(matrix, b, a) }

    dot_of_combined(rows, y, applied(matrix, a), products[i], matrix.size)
    form_commutes(matrix, a, other)
  }

  dot_of_combined(rows, x, applied(matrix, other), applied(products, y), matrix.size)
}

// The products of any combinations are as sound as those that they came from.
pub proof fn products_are_sound(products: [List<Int>], matrix: [List<Int>], rows: [List<Int>]) {
  require is_symmetric(matrix), is_semidefinite(matrix), are_products(products, matrix, rows)
  claim is_symmetric(products), is_semidefinite(products)

  prove every a in rows {
    every b in rows { form(matrix, a, b) == form(matrix, b, a) }
  } by {
    form_commutes(matrix, a, b)
  }

  prove every x: Combination { form(products, x.counts, x.counts) >= 0 } by {
    form_of_products(products, matrix, rows, x.counts, x.counts)
  }
}

pub proof fn never_negative(matrix: [List<Int>], x: [Int]) {
  require is_semidefinite(matrix)
  claim form(matrix, x, x) >= 0
}

// The inner products of the axes themselves.
pub spec fn diagonal(weights: [Int]) -> List<List<Int>> {
  opaque

  claim result.size == weights.size
  claim every i, row in result {
    every j in 0..weights.size {
      item(row, j) == if i == j { weights[i] } else { 0 }
    }
  }

  range_list(0, weights.size)
    .map(i => range_list(0, weights.size).map(j => if i == j { weights[i] } else { 0 }))
}

pub proof fn dot_with_one_term(a: [Int], b: [Int], size: Int, at: Int) {
  require every i in 0..size { i == at or item(a, i) == 0 }
  claim dot(a, b, size) == if 0 <= at < size { item(a, at) * item(b, at) } else { 0 }
  decreases size

  if size > 0 { dot_with_one_term(a, b, size - 1, at) }
}

pub proof fn form_of_diagonal(weights: [Int], x: [Int], y: [Int]) {
  claim form(diagonal(weights), x, y)
    == range_list(0, weights.size).sum(i => weights[i] * (item(x, i) * item(y, i)))

  prove every i, row in diagonal(weights) { dot(row, y, weights.size) == weights[i] * item(y, i) }
}

pub proof fn diagonal_is_sound(weights: [Int]) {
  require every weight in weights { weight >= 0 }
  claim is_symmetric(diagonal(weights)), is_semidefinite(diagonal(weights))

  prove every x: Combination { form(diagonal(weights), x.counts, x.counts) >= 0 } by {
    form_of_diagonal(weights, x.counts, x.counts)
  }
}

// A quadratic that's never negative lies above its tangents. So if it doesn't fall at first on the
// way from `start` to `end`, it's no lower there. Both are fractions, over a scale of their own.
pub proof fn no_lower_than_start(
  matrix: [List<Int>],
  start: [Int],
  start_scale: Int,
  end: [Int],
  end_scale: Int,
) {
  require is_symmetric(matrix), is_semidefinite(matrix), end_scale >= 0
  require every i, slope in applied(matrix, start) {
    slope * (start_scale * item(end, i) - end_scale * item(start, i)) >= 0
  }

  claim form(matrix, start, start) * (end_scale * end_scale)
    <= form(matrix, end, end) * (start_scale * start_scale)

  spec way =
    range_list(0, matrix.size).map(i => start_scale * item(end, i) - end_scale * item(start, i))

  // The rise is twice the slope along the way, plus the way's own squared length.
  never_negative(matrix, way)
  prove form(matrix, way, start) >= 0 by {
    prove every i in 0..matrix.size { item(way, i) * item(applied(matrix, start), i) >= 0 }
  }

  dot_is_linear(way, start_scale, end, -end_scale, start, applied(matrix, way), matrix.size)
  dot_is_linear(way, start_scale, end, -end_scale, start, applied(matrix, start), matrix.size)
  dot_is_linear(way, start_scale, end, -end_scale, start, applied(matrix, end), matrix.size)
  form_commutes(matrix, way, start)
  form_commutes(matrix, way, end)
  form_commutes(matrix, start, end)
  prove form(matrix, end, end) * (start_scale * start_scale)
    == form(matrix, start, start) * (end_scale * end_scale)
      + 2 * end_scale * form(matrix, way, start)
      + form(matrix, way, way)
}
