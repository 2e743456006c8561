// The terms that the claims in wholefit.stet are written in. None of this is compiled.

part of wholefit

// What the error says is true of the call.
pub spec fn is_true_reason(error: Error, asked: Question, keep: Int, max_steps: Int?) -> Bool {
  match error {
    :nothing_to_keep => keep < 1
    :out_of_steps => max_steps is not none
    :dependent(at) => asked.is_dependent(at)
    :count_too_large => true
    else => asked.has_flaw(error)
  }
}

// The counts are within their bounds, and the squared distance is exactly theirs.
pub spec fn is_exact(answer: Answer<Integer>, asked: Question) -> Bool {
  asked.allows(answer.counts) and answer.squared_distance.value() == asked.distance(answer.counts)
}

// There's a count for each vector, and each is within its bounds if it has any.
pub spec fn is_within(counts: [Int], bounds: [Bounds], vector_count: Int) -> Bool {
  counts.size == vector_count
    and every i, range in bounds { i < counts.size and range.allows(counts[i]) }
}

pub spec fn is_distinct<Distance: Owned>(answers: [Answer<Distance>]) -> Bool {
  every j in 0..answers.size {
    every i in 0..j { answers[i].counts != answers[j].counts }
  }
}

pub spec fn is_in_order(answers: [Answer<Integer>], asked: Question) -> Bool {
  every j in 0..answers.size {
    every i in 0..j { asked.prefers(answers[i].counts, answers[j].counts) }
  }
}

pub spec fn is_nearest_first(answers: [Answer<Integer>]) -> Bool {
  every j in 0..answers.size {
    every i in 0..j {
      answers[i].squared_distance.value() <= answers[j].squared_distance.value()
    }
  }
}

// The margin is never negative, and if there's a second answer, it's the gap to that.
pub spec fn margin_is_right(fit: Fit<Integer>) -> Bool {
  margin = fit.margin else return fit.answers.size == 1
  margin.value() >= 0
    and if fit.answers.size >= 2 {
      margin.value()
        == fit.answers[1].squared_distance.value() - fit.answers[0].squared_distance.value()
    }
}

pub spec fn fits_in_ints(counts: [Int]) -> Bool {
  every count in counts { Int.min_value() <= count <= Int.max_value() }
}

// The winner is no farther away than the real answer, rounded and clamped to the bounds. That's
// also what `rounded` holds, unless one of its counts doesn't fit in an Int.
pub spec fn beats_rounding(fit: Fit<Integer>, asked: Question) -> Bool {
  any simple: Combination {
    asked.is_simply_rounded(simple.counts)
      and asked.distance(fit.answers[0].counts) <= asked.distance(simple.counts)
      and if fit.rounded is some(rounded) {
        rounded.counts == simple.counts
      } else {
        not fits_in_ints(simple.counts)
      }
  }
}
