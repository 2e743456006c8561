// The terms that the claims in wholefit.stet are written in. None of this is compiled.

part of wholefit

pub type Question = question.Question
pub type Fractions = question.Fractions

// All that's promised of an exact answer.
pub spec fn is_right(fit: Fit<Integer>, asked: Question, keep: Int, limit: Integer?) -> Bool {
  is_sound(asked, keep, limit)
    and are_right(fit.answers, asked, keep, limit)
    and margin_is_right(fit)
    and has_true_margin(fit, asked)
    and (if asked.is_independent() { beats_rounding(fit, asked) } else { fit.rounded is none })
    and if fit.rounded is some(rounded) {
      is_exact(rounded, asked)
        and fit.answers[0].squared_distance.value() <= rounded.squared_distance.value()
    }
}

pub spec fn are_right(
  answers: [Answer<Integer>],
  asked: Question,
  keep: Int,
  limit: Integer?,
) -> Bool {
  (every answer in answers { is_exact(answer, asked) })
    and is_distinct(answers)
    and is_nearest_first(answers)
    and costs_only_settle_ties(answers, asked)
    and are_nearest(counts_in(answers), asked, keep, limit)
}

// What the error says is true of the call. A reason that comes from the arithmetic is only given
// for a problem that makes sense, so it never hides a mistake of the caller's.
pub spec fn is_true_reason(
  error: Error,
  asked: Question,
  keep: Int,
  max_steps: Int?,
  limit: Integer?,
) -> Bool {
  match error {
    :nothing_to_keep => keep < 1
    :negative_limit => is_negative(limit)
    :out_of_steps => is_sound(asked, keep, limit) and max_steps is not none
    :dependent(at) => asked.is_well_formed() and not is_negative(limit) and asked.runs_on(at)
    :nothing_within_limit => is_sound(asked, keep, limit)
      and limit is not none
      and every rival: Combination { not is_in_running(rival.counts, asked, limit) }
    :count_too_large => is_sound(asked, keep, limit) and needs_large_count(asked, keep, limit)
    else => asked.has_flaw(error)
  }
}

pub spec fn is_sound(asked: Question, keep: Int, limit: Integer?) -> Bool {
  asked.is_well_formed() and asked.is_confined() and keep >= 1 and not is_negative(limit)
}

pub spec fn is_negative(limit: Integer?) -> Bool { limit is some(most) and most.value() < 0 }

// The bounds allow these counts, and they aren't beyond the limit.
pub spec fn is_in_running(counts: [Int], asked: Question, limit: Integer?) -> Bool {
  asked.allows(counts) and is_near(asked.distance(counts), limit)
}

// Every count has a low bound, no vector has a negative number, and each adds something with
// weight.
pub spec fn only_adds(asked: Question) -> Bool {
  (every range in asked.bounds { range.low is not none }) and every vector in asked.vectors {
    (every x in vector { x >= 0 })
      and any axis, x in vector { x > 0 and question.item(asked.weights, axis) > 0 }
  }
}

// The counts are within their bounds, and the squared distance is exactly theirs.
pub spec fn is_exact(answer: Answer<Integer>, asked: Question) -> Bool {
  asked.allows(answer.counts) and answer.squared_distance.value() == asked.distance(answer.counts)
}

pub spec fn is_distinct<Distance: Owned>(answers: [Answer<Distance>]) -> Bool {
  every j in 0..answers.size {
    every i in 0..j { answers[i].counts != answers[j].counts }
  }
}

pub spec fn is_nearest_first(answers: [Answer<Integer>]) -> Bool {
  every j in 0..answers.size {
    every i in 0..j {
      answers[i].squared_distance.value() <= answers[j].squared_distance.value()
    }
  }
}

// Nothing closer than an answer, or as close and cheaper, is left out or comes after it.
pub spec fn costs_only_settle_ties(answers: [Answer<Integer>], asked: Question) -> Bool {
  every j, answer in answers {
    every rival: Combination {
      gap = asked.distance(rival.counts) - asked.distance(answer.counts)
      is_cheaper = asked.cost(rival.counts) < asked.cost(answer.counts)
      if asked.allows(rival.counts) and (gap < 0 or (gap == 0 and is_cheaper)) {
        any i in 0..j { answers[i].counts == rival.counts }
      }
    }
  }
}

// The margin is never negative, and if there's a second answer, it's the gap to that.
pub spec fn margin_is_right(fit: Fit<Integer>) -> Bool {
  margin = fit.margin else return fit.answers.size == 1
  margin.value() >= 0
    and if fit.answers.size >= 2 {
      margin.value()
        == fit.answers[1].squared_distance.value() - fit.answers[0].squared_distance.value()
    }
}

pub spec fn fits_in_ints(counts: [Int]) -> Bool {
  every count in counts { Int.min_value() <= count <= Int.max_value() }
}

// The winner is no farther away than the real answer, rounded and clamped to the bounds. That's
// also what `rounded` holds, unless one of its counts doesn't fit in an Int.
pub spec fn beats_rounding(fit: Fit<Integer>, asked: Question) -> Bool {
  any simple: Combination {
    asked.is_simply_rounded(simple.counts)
      and asked.distance(fit.answers[0].counts) <= asked.distance(simple.counts)
      and if fit.rounded is some(rounded) {
        rounded.counts == simple.counts
      } else {
        not fits_in_ints(simple.counts)
      }
  }
}

// These are the first `keep` combinations in the running, or all of them if that's fewer.
pub spec fn are_nearest(listed: [List<Int>], asked: Question, keep: Int, limit: Integer?) -> Bool {
  1 <= listed.size <= keep
    and (every counts in listed { is_in_running(counts, asked, limit) })
    and (every j in 0..listed.size {
      every i in 0..j { asked.prefers(listed[i], listed[j]) }
    })
    and every rival: Combination {
      if is_in_running(rival.counts, asked, limit) and not listed.has(rival.counts) {
        listed.size == keep and asked.prefers(listed[keep - 1], rival.counts)
      }
    }
}

// With a limit, the answers are those that there would be without it, each in the same place, less
// just those that are beyond it.
pub proof fn limit_only_cuts(
  limited: Fit<Integer>,
  unlimited: Fit<Integer>,
  asked: Question,
  keep: Int,
  limit: Integer?,
) {
  spec kept = counts_in(limited.answers)
  spec all = counts_in(unlimited.answers)

  require is_right(limited, asked, keep, limit), is_right(unlimited, asked, keep, none)

  claim every at in 0..keep { has_same_place(at, kept, all, asked, limit) }

  same_up_to(keep, kept, all, asked, keep, limit)
}

pub spec fn has_same_place(
  at: Int,
  kept: [List<Int>],
  all: [List<Int>],
  asked: Question,
  limit: Integer?,
) -> Bool {
  if all.get(at) is some(counts) and is_near(asked.distance(counts), limit) {
    kept.get(at) == counts
  } else {
    at >= kept.size
  }
}

pub spec fn counts_in<Distance: Owned>(answers: [Answer<Distance>]) -> List<List<Int>> {
  answers.map(answer => answer.counts)
}

// Some other allowed combination is farther than the winner by just the margin, and none by less.
// There's no margin only if there's no other.
pub spec fn has_true_margin(fit: Fit<Integer>, asked: Question) -> Bool {
  winner = fit.answers[0].counts
  margin = fit.margin else return every rival: Combination {
    if asked.allows(rival.counts) { rival.counts == winner }
  }

  runner_up = asked.distance(winner) + margin.value()
  (any rival: Combination {
    asked.allows(rival.counts)
      and rival.counts != winner
      and asked.distance(rival.counts) == runner_up
  })
    and every rival: Combination {
      if asked.allows(rival.counts) and rival.counts != winner {
        asked.distance(rival.counts) >= runner_up
      }
    }
}

// One of the combinations that would have been returned has a count that doesn't fit in an Int.
pub spec fn needs_large_count(asked: Question, keep: Int, limit: Integer?) -> Bool {
  any ranking: Ranking {
    are_nearest(ranking.listed, asked, keep, limit)
      and any counts in ranking.listed { not fits_in_ints(counts) }
  }
}

pub spec data Ranking { listed: List<List<Int>> }

// The rest are for `solve_real`.

// The most decimal places that any number in the vectors or the target has.
pub spec fn length_places(vectors: [List<F64>], target: [F64]) -> Int {
  claim most_places(target) <= result <= 400
  claim every vector in vectors { most_places(vector) <= result }

  last = vectors.last() else return most_places(target)
  max(length_places(vectors[..vectors.size - 1], target), most_places(last))
}

// The same question in whole numbers, with the decimal points moved. That multiplies every squared
// distance by 10 to the power of twice the lengths' places plus the weights'.
pub spec fn whole_question(
  vectors: [List<F64>],
  target: [F64],
  weights: [F64],
  bounds: [Bounds],
  costs: [Int],
) -> Question {
  places = length_places(vectors, target)
  Question.of(
    vectors.map(vector => scaled(vector, places)),
    scaled(target, places),
    scaled(weights, most_places(weights)),
    bounds,
    costs,
  )
}

pub spec fn is_whole_limit(cutoff: Integer?, limit: F64?, places: Int) -> Bool {
  most = limit else return cutoff is none
  cutoff is some(whole) and is_cutoff(whole, most, places)
}

// It's the exact fit, with each distance and the margin divided by 10^places and rounded once.
pub spec fn is_in_floats(fit: Fit<F64>, exact: Fit<Integer>, places: Int) -> Bool {
  fit.answers.size == exact.answers.size
    and (every i, answer in exact.answers { is_answer_in_floats(fit.answers[i], answer, places) })
    and (if exact.margin is some(margin) {
      fit.margin is not none and is_nearest_float(fit.margin, margin, places)
    } else {
      fit.margin is none
    })
    and if exact.rounded is some(rounded) {
      is_answer_in_floats(fit.rounded, rounded, places)
    } else {
      fit.rounded is none
    }
}

// It's none only if the distance is too large for a float.
pub spec fn is_answer_in_floats(answer: Answer<F64>?, exact: Answer<Integer>, places: Int) -> Bool {
  real = answer else return is_nearest_float(none, exact.squared_distance, places)
  real.counts == exact.counts
    and is_nearest_float(real.squared_distance, exact.squared_distance, places)
}

pub spec fn overflows_floats(exact: Fit<Integer>, places: Int) -> Bool {
  (any answer in exact.answers { is_nearest_float(none, answer.squared_distance, places) })
    or (exact.margin is some(margin) and is_nearest_float(none, margin, places))
}
