// The proofs say nothing of how long a call takes. These tests give problems with few combinations
// in play but large numbers, and a limit on the steps that doesn't grow with those numbers.

import wholefit { Bounds }

const enough_steps = 200_000

test "two scoops are quick, even if a weight is huge and its coordinate can't be met" {
  // The scoops hold even amounts of the second ingredient, and the target is odd.
  fit = wholefit.solve(
    [[19, 6], [3, 50]],
    [203, 1093],
    weights: [1, 10.pow(18)],
    bounds: [Bounds { low: 0 }, Bounds { low: 0 }],
    max_steps: enough_steps,
  )

  expect fit.answers.map(answer => answer.counts) == [[7, 21], [24, 19]]
}
