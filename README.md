# wholefit

Finds the whole-number combinations of a few vectors that land closest to a target. Solving for real
counts and rounding them can miss by a long way, so this searches by sphere decoding, in exact
arithmetic. It returns the closest few, and the margin between the best and the runner-up.

Add it to your project with `stet add PATH/TO/wholefit local/wholefit`, and then:

```stet
import local/wholefit { Bounds }

fn main() {
  // How many of (5, 4) and of (3, 1) come closest to (12, 10)? Rounding says 3 and 0.
  fit = wholefit.solve([[5, 4], [3, 1]], [12, 10])
  Console.print("{fit.best().counts} at {fit.best().squared_distance}")  // [3, -1] at 1
  if fit.margin is some(margin) { Console.print("ahead by {margin}") }  // ahead by 1

  // With decimals, more weight on the first coordinate, and no negative counts.
  mix = wholefit.solve_real(
    [[0.5, 0.4], [0.3, 0.1]],
    [1.2, 1.0],
    weights: [2.0, 1.0],
    bounds: [Bounds { low: 0 }, Bounds { low: 0, high: 5 }],
    keep: 3,
  )

  Console.print("{mix.answers.map(answer => answer.counts)}")  // [[2, 1], [2, 0], [1, 3]]
}
```

demo/main.stet is a longer example, which mixes a plant feed from whole scoops.

## The calls
`solve` takes Ints, and gives each distance as a `big.Integer`. `solve_real` takes floats, and reads
each as the decimal that it prints as. Its search is exact too, and it rounds only the distances and
the margin that it returns.

| Argument | What it is | If it's left out |
|-|-|-|
| `vectors` | Independent vectors, each the size of the target | |
| `target` | The point to get close to | |
| `weights` | For each coordinate, what its squared miss is multiplied by. It may be 0 | All 1 |
| `bounds` | For each vector, its count's `low` and `high`. Both are included, and optional | None |
| `keep` | How many answers to return, if the bounds allow that many | 2 |
| `max_steps` | How many counts the search may try before it fails with `:out_of_steps` | No limit |

| Field of the result | What it is |
|-|-|
| `answers` | Each one's `counts` and `squared_distance`, nearest first. `best()` is the first |
| `margin` | The runner-up's squared distance minus the winner's. None if there's no runner-up |
| `rounded` | The real answer, rounded and clamped to the bounds. None if it's too large to hold |

A call fails with a `wholefit.Error` that says what's wrong, such as `:dependent(2)` or
`:empty_bounds(0)`. core/error.stet lists them.

## Speed
On the signal, positioning and dosing problems in bench/main.stet, 8 vectors take from 0.2 to 20 ms,
and 24 take about a tenth of a second. But the worst case grows exponentially with the number of
vectors. Nearly parallel vectors that all have bounds can be slow from about five on, so set
`max_steps` for problems that you don't control. It limits the search, and not the orthogonalizing,
so limit their size too. Time also grows with the square of a large `keep`: 10,000 takes a second.

## What's proved
Whenever `solve` returns:
- It gives from one to `keep` answers, and every count is within its bounds.
- Each squared distance is exactly that of its counts, for the vectors, target and weights given.
- The answers are distinct, and come nearest first.
- The winner is no farther away than `rounded`, when that's there. It's within the bounds too, and
  its distance is exact.
- The margin is never negative. With two or more answers, it's the gap between the first two.

`solve` refuses mismatched sizes, negative weights, empty bounds and a `keep` below 1. Otherwise it
can fail only with `:dependent`, `:count_too_large` or `:out_of_steps`. For `solve_real`, it's proved
that there are from one to `keep` answers, which are distinct and within the bounds.

## What's only tested
These are compared with trying every combination, on small random problems (tests/):
- No closer combination is missed, and there are as many answers as `keep` and the bounds allow.
- `rounded` really is the rounded real answer, and the margin is right when `keep` is 1.
- Vectors are refused as dependent exactly when they are.

The distances, order and margin of `solve_real`, and the other failures, are tested by examples. It
isn't proved that a call ends, or that it never panics. Indexes are checked as it runs.
