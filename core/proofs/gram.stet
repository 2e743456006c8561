part of gram

proof fn weighted_dot(weights: [Int], weighted: [Int], a: [Int], b: [Int]) {
  require every axis, weight in weights { item(weighted, axis) == weight * item(a, axis) }
  claim linear.dot(weighted, b, weights.size) == form(diagonal(weights), a, b)

  linear.form_of_diagonal(weights, a, b)
}

proof fn products_measure(products: [List<Int>], asked: Question) {
  require asked.is_well_formed()
  require linear.are_products(products, diagonal(asked.weights), asked.vectors + [asked.target])
  claim linear.is_symmetric(products), linear.is_semidefinite(products)
  claim every real: Fractions {
    if real.numerators.size == asked.vectors.size {
      form(
        products,
        lifted(real.numerators, real.denominator),
        lifted(real.numerators, real.denominator),
      ) == asked.scaled_distance(real.numerators, real.denominator)
    }
  } by {
    same_distance(products, asked, real.numerators, real.denominator)
  }

  linear.diagonal_is_sound(asked.weights)
}

proof fn same_distance(products: [List<Int>], asked: Question, counts: [Int], scale: Int) {
  require asked.is_well_formed()
  require linear.are_products(products, diagonal(asked.weights), asked.vectors + [asked.target])
  claim if counts.size == asked.vectors.size {
    form(products, lifted(counts, scale), lifted(counts, scale))
      == asked.scaled_distance(counts, scale)
  }

  if counts.size == asked.vectors.size {
    spec rows = asked.vectors + [asked.target]
    spec point = lifted(counts, scale)
    spec miss = combined(rows, point, asked.target.size)
    linear.form_of_products(products, diagonal(asked.weights), rows, point, point)
    linear.form_of_diagonal(asked.weights, miss, miss)
    prove every axis in 0..asked.target.size {
      item(miss, axis)
        == question.coordinate(asked.vectors, counts, axis) - scale * item(asked.target, axis)
    }

    prove every axis, weight in asked.weights {
      weight * (item(miss, axis) * item(miss, axis)) == asked.weighted_miss(counts, scale, axis)
    }
  }
}

proof fn flat_is_lowest(gram: Gram, asked: Question, real: Fractions) {
  spec start = lifted(real.numerators, real.denominator)

  require gram.measures(asked), real.numerators.size == asked.vectors.size, real.denominator > 0
  require every i in 0..asked.vectors.size { applied(gram.matrix(), start)[i] == 0 }

  claim asked.is_real_answer(real)

  prove every other: Fractions {
    if other.numerators.size == asked.vectors.size and other.denominator > 0 {
      asked.scaled_distance(real.numerators, real.denominator)
          * (other.denominator * other.denominator)
        <= asked.scaled_distance(other.numerators, other.denominator)
          * (real.denominator * real.denominator)
    }
  } by {
    linear.no_lower_than_start(
      gram.matrix(),
      start,
      real.denominator,
      lifted(other.numerators, other.denominator),
      other.denominator,
    )
  }
}

// There's no slope along this count, or else it's at the bound that the slope runs down to.
spec fn is_stuck(real: Fractions, at: Int, range: Bounds, slope: Int) -> Bool {
  slope == 0
    or (slope > 0
      and range.low is some(low)
      and item(real.numerators, at) == low * real.denominator)
    or (slope < 0
      and range.high is some(high)
      and item(real.numerators, at) == high * real.denominator)
}

proof fn stuck_is_floor(gram: Gram, real: Fractions, bounds: [Bounds], sign: Int, counts: [Int]) {
  spec start = lifted(real.numerators, real.denominator)
  spec slopes = applied(gram.matrix(), start)

  require bounds.size < real.numerators.size,
    real.numerators.size == gram.size(),
    real.denominator > 0
  require every i, range in bounds { is_stuck(real, i, range, slopes[i]) }
  require (sign > 0) == (slopes[bounds.size] > 0), (sign < 0) == (slopes[bounds.size] < 0)
  require is_uphill(counts, real, bounds, sign)

  claim gram.scaled_distance(real.numerators, real.denominator)
    <= gram.scaled_distance(counts, 1) * (real.denominator * real.denominator)

  linear.no_lower_than_start(gram.matrix(), start, real.denominator, lifted(counts, 1), 1)
}

proof fn target_stays(
  gram: Gram,
  new: Gram,
  recipes: [List<Int>],
  rows: [List<Int>],
  counts: [Int],
  scale: Int,
) {
  spec size = gram.size()

  require linear.are_products(new.matrix(), gram.matrix(), rows), counts.size == recipes.size
  require rows.size == recipes.size + 1
  require every k, recipe in recipes { recipe.size == size and rows[k] == recipe + [0] }
  require every axis in 0..=size {
    item(rows[recipes.size], axis) == if axis == size { 1 } else { 0 }
  }

  claim new.scaled_distance(counts, scale)
    == gram.scaled_distance(combined(recipes, counts, size), scale)

  spec point = lifted(counts, scale)
  linear.form_of_products(new.matrix(), gram.matrix(), rows, point, point)
  prove every axis in 0..=size {
    question.coordinate(rows, point, axis)
      == question.coordinate(recipes, counts, axis) - scale * item(rows[recipes.size], axis)
  } by {
    sum_same(
      range_list(0, recipes.size),
      k => item(point, k) * item(rows[k], axis),
      k => item(counts, k) * item(recipes[k], axis),
    )
  }

  prove question.coordinate(recipes, counts, size) == 0
  prove combined(rows, point, size + 1) == lifted(combined(recipes, counts, size), scale)
}

// The way from the real counts to these has a squared length that's never negative.
proof fn above_tangent(gram: Gram, real: Fractions, row: [Int], radius: Int, counts: [Int]) {
  spec size = gram.size()
  spec scale = real.denominator
  spec matrix = gram.matrix()
  spec start = lifted(real.numerators, scale)
  spec slopes = applied(matrix, start)

  require counts.size == size, gram.scaled_distance(counts, 1) <= radius
  require every i in 0..size { item(row, i) == slopes[i] * scale * 2 }

  claim linear.dot(row, counts, size)
    <= radius * (scale * scale) + form(matrix, start, start) + slopes[size] * scale * 2

  spec end = lifted(counts, 1)
  spec way = range_list(0, size + 1).map(i => scale * item(end, i) - item(start, i))
  linear.never_negative(matrix, way)
  linear.dot_is_linear(way, scale, end, -1, start, applied(matrix, way), size + 1)
  linear.dot_is_linear(way, scale, end, -1, start, slopes, size + 1)
  linear.dot_is_linear(way, scale, end, -1, start, applied(matrix, end), size + 1)
  linear.form_commutes(matrix, way, start)
  linear.form_commutes(matrix, way, end)
  linear.form_commutes(matrix, start, end)
  prove form(matrix, way, way)
    == form(matrix, end, end) * (scale * scale)
      - 2 * scale * form(matrix, end, start)
      + form(matrix, start, start)

  linear.dot_is_linear(end, 1, counts, 0, [], slopes, size)
  linear.dot_commutes(counts, slopes, size)
  prove form(matrix, end, start) == linear.dot(slopes, counts, size) - slopes[size]
  linear.dot_is_linear(row, 2 * scale, slopes, 0, [], counts, size)
  prove form(matrix, end, end) * (scale * scale) <= radius * (scale * scale)
}
