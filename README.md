# wholefit

wholefit is a Stet package that finds how many of each of a few vectors to add up, in whole numbers,
to land closest to a target. It's for jobs such as these:

- **Dosing.** Each vector is what one scoop holds, and the target is the mix that you want.
- **Positioning.** The counts are whole cycles of a signal, and the target is what was measured.
- **Decoding signals.** The counts are the symbols that were sent, and the target is what arrived.

Solving for real counts and rounding them can miss by a long way. This package searches in exact
arithmetic instead, by sphere decoding, and is proved to miss nothing closer. It returns the closest
few combinations, and the *margin* by which the best one beats the runner-up. Every distance that it
takes or returns is squared.

## Getting started
Add it to your project with `stet add PATH/TO/wholefit local/wholefit`. Each example on this page is
a whole program, and is followed by what it prints. Save one as src/main.stet, and run it with
`stet run`.

```stet
import local/wholefit { Bounds }

fn main() {
  // How many of (5, 4) and of (3, 1) come closest to (12, 10)? Rounding says 3 and 0.
  fit = wholefit.solve([[5, 4], [3, 1]], [12, 10])
  Console.print("{fit.best().counts} at {fit.best().squared_distance}")
  if fit.margin is some(margin) { Console.print("ahead by {margin}") }

  // This has decimals, more weight on the first coordinate, and no negative counts.
  mix = wholefit.solve_real(
    [[0.5, 0.4], [0.3, 0.1]],
    [1.2, 1.0],
    weights: [2.0, 1.0],
    bounds: [Bounds { low: 0 }, Bounds { low: 0, high: 5 }],
    keep: 3,
  )

  Console.print("{mix.answers.map(answer => answer.counts)}")
}
```
```text
[3, -1] at 1
ahead by 1
[[2, 1], [2, 0], [1, 3]]
```

For a longer example, run `stet run demo/main.stet` in this folder. It mixes a plant feed from whole
scoops.

## More scoops than ingredients
Vectors are *dependent* if one of them is zero or can be made from the others, as is always so with
more scoops than ingredients. They often have many equally close mixes. `costs` say which you
prefer, and costs of 1 ask for the fewest scoops. Here are eight scoops of three ingredients:

```stet
import local/wholefit { Bounds }

fn main() {
  mixes = wholefit.solve(
    [
      [50, 45, 50], [35, 60, 45], [40, 40, 75], [92, 0, 0],
      [0, 0, 104], [21, 83, 0], [67, 12, 29], [13, 27, 88],
    ],
    [903, 757, 1011],
    bounds: List.filled(8, Bounds { low: 0, high: 30 }),
    costs: List.filled(8, 1),
  )

  for mix in mixes.answers {
    Console.print("{mix.counts} at {mix.squared_distance}, in {mix.counts.sum()} scoops")
  }
}
```
```text
[8, 0, 7, 0, 0, 1, 3, 0] at 6, in 19 scoops
[2, 7, 5, 1, 1, 0, 4, 0] at 6, in 20 scoops
```

The two are equally close, so the margin is 0. Without the costs, they change places.

Dependent vectors are refused, with `:dependent`, only if their counts can run on without end. That
means that some change to the counts leaves the landing point as it is, wherever there's weight, and
can be repeated for ever without breaking a bound. With scoops of 5 and 3 and no bounds, you could
add 3 of the first and take away 5 of the second as often as you liked. Both bounds on every count
always rule that out. So do lows of 0, if the vectors have no negative number and each adds
something that has weight.

## Every mix within a tolerance
Give the square of your tolerance as `max_squared_distance`, which this page calls the *limit*. Then
keep a huge number, which costs no time or memory in itself. Here's every mix of five scoops that's
off by no more than 1.7 g:

```stet
import local/wholefit { Bounds }

fn main() {
  mixes = wholefit.solve_real(
    [[5.0, 4.5, 5.0], [3.5, 6.0, 4.5], [4.0, 4.0, 7.5], [9.2, 0.0, 0.0], [0.0, 0.0, 10.4]],
    [47.0, 41.0, 66.0],
    bounds: List.filled(5, Bounds { low: 0 }),
    keep: 1_000_000_000,
    max_squared_distance: 2.89,  // Type 1.7 squared, and not 1.7 * 1.7. The next section says why.
  ) catch :nothing_within_limit {
    Console.print("No mix is close enough.")
    return
  }

  for mix in mixes.answers { Console.print("{mix.counts} at {mix.squared_distance}") }
}
```
```text
[2, 2, 5, 1, 1] at 1.45
[0, 5, 3, 2, 2] at 1.85
[3, 2, 4, 1, 1] at 2.85
```

A mix that's exactly at the limit stays in. `solve_real` compares the limit with each distance as it
would return it, so any distance that you got back works as a limit, and keeps its answer. For
`solve`, the limit is a `big.Integer`, such as `big.Integer.from_int(10)`.

The limit changes neither `rounded` nor the margin. If only the winner is within it, the margin
still says how much farther the runner-up is, so `solve_real` fails if that's too large for a float.

## Take care with floats
`solve_real` reads a float with a fraction as the decimal that it prints as, so 0.1 is exactly a
tenth. It takes every digit at its word, which can surprise you in three ways.

**A float that's computed can make parallel vectors independent.** `(0.1 * 3, 0.2 * 3)` is
(0.30000000000000004, 0.6000000000000001), which isn't quite parallel to (0.1, 0.2). With those two
vectors, no bounds and a target of (1, 2.5), the winner is [-75000000000000000, 25000000000000000]
at a distance of 0, and nothing warns you. Typed as (0.3, 0.6), the second vector is refused as
dependent. So round computed numbers to the places that you mean, or bound every count.

**A whole float above 2^53 may not be the number that you typed.** It's read as its exact value, so
`3e23` isn't three times `1e23`. Choose larger units.

**Don't square a decimal tolerance by multiplying floats.** `0.7 * 0.7` is 0.48999999999999994, which
loses a mix that's off by just 0.7. Type the square as a decimal, such as `0.49`. If the tolerance
is in a variable, have `solve_real` square it, as the distance to it from nothing:

```stet
import local/wholefit

fn main() {
  tolerance = 0.7
  limit = wholefit.solve_real([], [tolerance]).best().squared_distance
  Console.print("{limit}, and not {tolerance * tolerance}")
}
```
```text
0.49, and not 0.48999999999999994
```

## The calls
`solve` takes Ints, and gives each distance as a `big.Integer`. `solve_real` takes floats. Its
search is exact too, and it rounds only the distances and the margin that it returns.

| Argument | What it is | If it's left out |
|-|-|-|
| `vectors` | Vectors, each the size of the target | |
| `target` | The point to get close to | |
| `weights` | For each coordinate, what its squared miss is multiplied by. It may be 0 | All 1 |
| `bounds` | For each vector, its count's `low` and `high`. Both are included, and optional | None |
| `keep` | How many answers to return, if the bounds and the limit allow that many | 2 |
| `max_steps` | How many counts the search may try before it fails with `:out_of_steps` | No limit |
| `costs` | For each vector, a whole number that's 0 or more. A combination's cost is the sum of each times the size of its count. It only settles ties | All 0 |
| `max_squared_distance` | The limit, which is 0 or more. Anything farther is left out, and if that's everything, the call fails with `:nothing_within_limit` | No limit |

| Field of the result | What it is |
|-|-|
| `answers` | Each one's `counts` and `squared_distance`, nearest first, and then cheapest. `best()` is the first |
| `margin` | The runner-up's squared distance minus the winner's, even if it isn't among the answers. None if there's no runner-up |
| `rounded` | The best counts that needn't be whole, which is the *real answer*, rounded and clamped to the bounds. None if the vectors are dependent, or it's too large to hold |

A call fails with a `wholefit.Error` that says what's wrong, such as `:dependent(2)` or
`:empty_bounds(0)`. core/error.stet lists them. It also fails if an answer that it would return has
a count that doesn't fit in an Int. So does `solve_real` if that answer's distance, or the margin,
is too large for a float.

## Speed
Set `max_steps` for problems that you don't control. It counts all the searching that a call does,
including any attempt that it gives up on. It doesn't count the work of setting up, so keep such
problems small too.

These times are from one core, and most are from bench/main.stet.

| Problem | Time |
|-|-|
| Signals, positions and doses, with 8 independent vectors | 0.2 to 20 ms |
| Signals and positions, with 24 | About 0.1 s |
| 8 independent scoops of nearly the same makeup, whatever their highs | Up to about 0.1 s, and seldom over 0.3 |
| 8 scoops of three ingredients, or 6 of one, with about twenty in the mix | About 30 ms, and seldom over 0.1 s |
| 8 scoops whose ingredients are on different scales, and can't be met exactly | About 0.1 s, and seldom over 0.5 |
| 100,000 answers on two independent vectors, with or without a limit | About 0.4 s |
| A million of those | About 5 s, and 600 MB |

Up to five independent vectors seldom need more than 200,000 steps, even if they're nearly parallel
or their counts and weights are huge. An everyday mix of dependent scoops needs fewer than 10,000,
even if millions of mixes tie. Such a mix takes three or four times as long if its floats have all
17 digits, or it has 100,000 scoops in it.

To switch a vector off, or to fix its count, make its low and high equal. It then adds no steps, and
the search is as quick as it would be without that vector. It still adds a little time to the call,
which comes to a tenth of a second for 80 vectors of 80 coordinates. A refusal as dependent still
looks at every vector, which can take a few tenths of a second for 25.

Time grows about in step with the number of answers. With a limit, a huge `keep` costs nothing, but
each answer does, so set `max_steps` if a limit might take in millions.

The worst case grows exponentially with the number of vectors. These kinds of problem are slow:
- **Many similar independent scoops with bounds.** Twelve take up to a second or two, and 16 take
  several seconds, or sometimes over 20. With 24, some had no answer after 30 seconds.
- **Many independent vectors with a great many ties or near ties.** A target that's halfway along
  each of 20 vectors at right angles takes about 15 seconds. On 60 of them, a random target can take
  a minute. A very noisy signal of 16 or more vectors can take seconds.
- **Many dependent scoops.** For three ingredients, 12 take a quarter of a second, and 16 to 20 take
  2 to 4 seconds. Forty copies of one scoop take 25 seconds.
- **A long list of answers for dependent vectors, or for similar scoops with bounds.** On eight
  scoops, each answer takes about 5 ms, so 100 take half a second and 5,000 take half a minute. If
  the ingredients are on different scales, 100 can take several seconds. Listing all of a mix's
  answers within a limit takes a tenth as long. Other independent vectors are far quicker, and
  100,000 answers on eight take 4 seconds.
- **Dependent vectors whose weights, costs and bounds are as far apart as 1 and 10^18.** On up to
  six vectors, about one such problem in 100 takes more than a second, and a few take many seconds.
- **A lone answer within the limit.** Finding its margin takes as long as a call with no limit, and
  `max_steps` counts those steps too. For an exact sum of 28 vectors with counts of 0 or 1, that's
  over two minutes.

Steps are also slow for dependent vectors, so choose a lower `max_steps` for them. Each takes about
0.1 ms on eight scoops, and 15 ms on a hundred. Hard problems with independent vectors, such as
similar scoops, take some steps that are as slow.

## What's proved
The proofs cover any number of vectors and numbers of any size, for every call that returns or
fails. They don't say that a call ends, or how many steps it needs. Adding a limit can take more
steps, so a `max_steps` that was enough may no longer be. promises.stet and core/question.stet have
the exact terms.

When `solve` returns, all of this is true:
- The answers are the `keep` nearest combinations that the bounds and the limit allow, or all of
  them if that's fewer. No closer one is missed.
- A limit only cuts the list. If the same call returns with no limit, you get its answers in the
  same order, less those that are beyond the limit.
- Every count is within its bounds, and each squared distance is exactly that of its counts.
- The answers are distinct and come nearest first. Ties go by the lower cost, and then by the first
  count that differs, the lower first. That also decides which of them are kept.
- Nothing that's closer than an answer, or as close and cheaper, is left out or comes after it.
- The margin is the gap to the nearest other combination that the bounds allow, even if `keep` is 1
  or that one is beyond the limit. It's none only if there's no other.
- For independent vectors, `rounded` is the real answer, rounded and clamped to the bounds, with its
  exact distance. It's none only if a count doesn't fit in an Int. Either way, the winner is no
  farther away. For dependent vectors, it's none.
- The problem had none of the mistakes below, and no count could run on without end.

When it fails, the reason is true:
- A mistake that it names is really there: a list of the wrong size, a negative weight, cost or
  limit, a low bound above its high one, or a `keep` below 1.
- The count that `:dependent` names can run on without end, so it lacks at least one bound. Scoops
  that only add are never refused this way. That means that every count has a low bound, no vector
  has a negative number, and each adds something that has weight.
- `:nothing_within_limit` means that every combination that the bounds allow is beyond the limit.
- `:count_too_large` means that one of the answers has a count that doesn't fit in an Int.
- `:out_of_steps` is only given if you set `max_steps`.
- None of those four hides a mistake, except that `:dependent` isn't proved to come after a `keep`
  below 1. If a count can run on, you get `:dependent` or a mistake, and no other reason.

`solve_real` moves the decimal points to make a whole-number problem, and all of the above is proved
for that problem. Each distance and the margin is then scaled back and rounded once. So the order,
the ties and the costs go by the exact distances, and two answers that show the same float needn't
be a tie. It has three more rules:
- It fails with `:not_finite` just when a number is infinite or NaN.
- It fails with `:distance_too_large` only if an answer's distance or the margin is too large for a
  float.
- It leaves out a `rounded` whose distance is too large for a float.

Two things about `solve_real` are only tested:
- It reads floats rightly, including infinities and NaN, and rounds distances rightly. The proofs
  trust `F64.decimal_digits`, `Integer.from_float` and `Integer.divide_to_float` for that.
- Your limit keeps just the answers whose returned distance is within it. The limit is turned into
  an exact cutoff, and the rules about the limit, `:nothing_within_limit` among them, are proved for
  that cutoff.

## What's checked as it runs
Some of the arithmetic inside a search isn't proved. Instead, its results are checked on every call
that uses them, and the proofs above rest on those checks. If one failed, the call would panic. It
would never give a wrong answer or a false reason. Such a panic would be a bug in this package, and
not a mistake in your problem.

The checks cover the real answer behind `rounded`, the grounds for passing over combinations without
trying them, the grounds for a refusal as dependent, and the order of the answers once fixed counts
are put back. AGENTS.md lists them all.

## What's only tested
- It isn't proved that a call ends, or that those checks never fail. The tests in tests/ compare the
  answers with trying every combination for up to 12 independent vectors or 6 dependent ones, and
  with a textbook decoder for 8 to 24 independent ones. They also try Ints and floats from their
  whole range on up to three vectors, but cut most of those searches short.
- Tests show that `max_steps` stops a search, and that a large enough one doesn't.
- The two things above about `solve_real` are tested by comparing it with trying every combination,
  on decimals of mixed lengths, with and without a limit. Only tests show that its distances are
  still in order once they're rounded, with the winner's no worse than `rounded`'s.
- Tests show that the way given above to square a tolerance keeps an answer that's just at it.
- If a problem has several mistakes, which one is reported is only tested. A negative limit comes
  after any other.

Speed isn't proved either. bench/main.stet measures it. Tests cap the steps for a few vectors with
large counts and weights, similar scoops, everyday mixes, ingredients on different scales, fixed
counts and long lists. The scripts in test/ time lists of up to a million, and run the examples on
this page.
