// Times long lists, since their cost doesn't show in the steps.

import big { Integer }
import wholefit { Fit }

// Each call takes a few seconds at most, so this leaves room for a slow or busy machine.
const time_allowed = 30s

fn around_origin(keep: Int, limit: Int?) -> Fit<Integer> {
  start = Clock.monotonic()
  fit = wholefit.solve(
    [[1, 0], [0, 1]],
    [0, 0],
    keep: keep,
    max_squared_distance: limit.map(most => Integer.from_int(most)),
  )

  took = Clock.monotonic() - start
  if took > time_allowed { panic("{fit.answers.size} answers took {took}") }
  fit
}

fn check_answer(fit: Fit<Integer>, at: Int, counts: [Int], distance: Int) {
  answer = fit.answers[at]
  if answer.counts != counts or answer.squared_distance.to_int() != distance {
    panic("answer {at} is {answer.counts} at {answer.squared_distance}")
  }
}

fn main() {
  within = around_origin(1_000_000_000, 100_000)
  if within.answers.size != 314_197 or within.margin?.to_int() != 1 { panic("the list is wrong") }
  check_answer(within, 0, [0, 0], 0)
  check_answer(within, 1, [-1, 0], 1)
  check_answer(within, 2, [0, -1], 1)
  check_answer(within, 3, [0, 1], 1)
  check_answer(within, 4, [1, 0], 1)
  check_answer(within, 314_196, [316, 12], 100_000)

  kept = around_origin(100_000, none)
  if kept.answers != within.answers[..100_000] { panic("the limit changes the list") }
  check_answer(kept, 99_999, [168, -60], 31_824)

  million = around_origin(1_000_000_000, 320_000)
  if million.answers.size != 1_005_277 { panic("the million are wrong") }
  if around_origin(1_000_000, none).answers != million.answers[..1_000_000] {
    panic("the limit changes the million")
  }
}
