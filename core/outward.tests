type Small = Int where -20 <= it <= 20
type Denominator = Int where 1 <= it <= 4

fn walk_from(numerator: Int, denominator: Int, bounds: Bounds) -> Outward {
  require denominator > 0, not bounds.is_empty()

  Outward.new(Integer.from_int(numerator), Integer.from_int(denominator), bounds)
}

test "it gives every count within the bounds once, nearest first" (
  numerator: Small,
  denominator: Denominator,
  a: Small,
  b: Small,
) {
  (low, high) = (min(a, b), max(a, b))
  counts = walk_from(numerator, denominator, Bounds { low, high }).filter_map(n => n.to_int())
  expect counts.sorted() == List.filled_by(high - low + 1, i => low + i)
  expect counts.map(count => (count * denominator - numerator).abs()).is_sorted()
}

test "with no bounds, it zigzags" {
  var walk = walk_from(-13, 10, Bounds {})
  for expected in [-1, -2, 0, -3, 1] { expect walk.next()?.to_int() == expected }
}

test "stopping one side leaves the other to go on" {
  var walk = walk_from(1, 4, Bounds { low: -2, high: 2 })
  slope = each(-1, 0, 1)
  walk.skip_uphill(slope)

  expected: List<Int> = if slope < 0 { [1, 2] } else if slope > 0 { [0, -1, -2] } else { [] }
  expect (take walk).filter_map(n => n.to_int()) == expected
}
