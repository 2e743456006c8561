// Vectors whose low and high are equal, as when a scoop is out of stock.

import wholefit { Bounds }
import ./helpers { listed }

fn power_mod_1009(base: Int, exponent: Int) -> Int {
  var power = 1
  for _ in 0..exponent { power = power * base % 1009 }
  power
}

// The 24 vectors alone take 6,400 steps.
test "24 independent vectors are as quick with one more that's fixed" {
  (amount, count) = each((1, 0), (0, 0), (1, 3))
  vectors =
    List.filled_by(24, i => List.filled_by(24, a => power_mod_1009(24 * i + a + 2, 17) - 504))
  fit = wholefit.solve(
    vectors + [List.filled(24, amount)],
    List.filled_by(24, a => power_mod_1009(a + 2, 13) + amount * count),
    bounds: List.filled(24, Bounds {}) + [Bounds { low: count, high: count }],
    max_steps: 7000,
  )

  expect listed(fit) == [
    (
      [-1, 0, 0, -1, 4, 3, 3, -1, 1, -2, 1, 0, 0, -1, -1, 3, 2, 0, 2, 2, -1, 1, 0, 1, 0, count],
      966_769,
    ),
    (
      [-2, 0, 0, -1, 5, 4, 4, -1, 2, -3, 1, 0, -1, -1, -1, 4, 3, 0, 3, 2, -2, 1, 0, 1, count],
      1_133_516,
    ),
  ]

  expect fit.margin?.to_int() == 166_747 and fit.rounded is none
}
