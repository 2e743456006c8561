// A textbook sphere decoder, for cases with too many combinations to try them all. It shares no
// code with the package. Its radius is fixed, and it neither reorders nor reduces the vectors.
// Floats only say where to look, with room to spare, and each combination is then measured exactly.

import ./model { Case }

// The same as `all_within`, for independent vectors that are far from parallel.
pub fn decode(case: Case, limit: Int) -> List<(Int, List<Int>)> {
  size = case.vectors.size
  var decoder = Decoder { case, triangle: triangle_of(case), counts: List.filled(size, 0) }
  decoder.visit(size, F64(limit) * 1.001 + 1.0 - decoder.triangle[size][size])

  measured = decoder.found.map(counts => (case.squared_distance(counts), counts))
  measured.filter(pair => pair.0 <= limit).sorted()
}

type Decoder {
  case: Case,
  triangle: List<List<F64>>,
  counts: List<Int>,
  found: List<List<Int>> = [],
}

// Gram-Schmidt on the vectors and then the target. Row i ends with the squared length of its
// orthogonal part, and before that has how much it holds of each earlier one.
fn triangle_of(case: Case) -> List<List<F64>> {
  var parts = List<List<F64>>(), triangle = List<List<F64>>()
  for row in case.vectors + [case.target] {
    var part = List.filled_by(row.size, axis => F64(row[axis]) * F64(case.weights[axis]).sqrt())
    var shares = List<F64>()
    for earlier in parts {
      share = dot(part, earlier) / dot(earlier, earlier)
      for axis, x in earlier { part[axis] -= share * x }
      shares.push(share)
    }

    triangle.push(shares + [dot(part, part)])
    parts.push(part)
  }

  triangle
}

fn dot(a: [F64], b: [F64]) -> F64 {
  var total = 0.0
  for i, x in a { total += x * b[i] }
  total
}

// Tries every way to choose the first `open` counts that adds no more than `room` to the distance.
fn Decoder.visit(edit self, open: Size, room: F64) {
  decreases open

  if room < 0.0 { return }
  if open == 0 {
    @found.push(@counts)
    return
  }

  (i, size) = (open - 1, @counts.size)
  var center = @triangle[size][i]
  for later in open..size { center -= @triangle[later][i] * F64(@counts[later]) }

  reach = (room / @triangle[i][i]).sqrt()
  low = max(whole((center - reach).ceil()), @case.bounds[i].low else Int.min_value())
  high = min(whole((center + reach).floor()), @case.bounds[i].high else Int.max_value())
  for count in low..=high {
    @counts[i] = count
    @visit(i, room - @triangle[i][i] * (F64(count) - center).powi(2))
  }
}

fn whole(number: F64) -> Int {
  number.to_int() else panic("the vectors are far from parallel")
}
