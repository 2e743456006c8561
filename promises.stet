// The terms that the claims in wholefit.stet are written in. None of this is compiled.

part of wholefit

pub type Question = question.Question
pub type Fractions = question.Fractions

// What the error says is true of the call.
pub spec fn is_true_reason(error: Error, asked: Question, keep: Int, max_steps: Int?) -> Bool {
  match error {
    :nothing_to_keep => keep < 1
    :out_of_steps => max_steps is not none
    :dependent(at) => asked.is_dependent(at)
    :count_too_large => needs_large_count(asked, keep)
    else => asked.has_flaw(error)
  }
}

// The counts are within their bounds, and the squared distance is exactly theirs.
pub spec fn is_exact(answer: Answer<Integer>, asked: Question) -> Bool {
  asked.allows(answer.counts) and answer.squared_distance.value() == asked.distance(answer.counts)
}

// There's a count for each vector, and each is within its bounds if it has any.
pub spec fn is_within(counts: [Int], bounds: [Bounds], vector_count: Int) -> Bool {
  counts.size == vector_count
    and every i, range in bounds { i < counts.size and range.allows(counts[i]) }
}

pub spec fn is_distinct<Distance: Owned>(answers: [Answer<Distance>]) -> Bool {
  every j in 0..answers.size {
    every i in 0..j { answers[i].counts != answers[j].counts }
  }
}

pub spec fn is_nearest_first(answers: [Answer<Integer>]) -> Bool {
  every j in 0..answers.size {
    every i in 0..j {
      answers[i].squared_distance.value() <= answers[j].squared_distance.value()
    }
  }
}

// The margin is never negative, and if there's a second answer, it's the gap to that.
pub spec fn margin_is_right(fit: Fit<Integer>) -> Bool {
  margin = fit.margin else return fit.answers.size == 1
  margin.value() >= 0
    and if fit.answers.size >= 2 {
      margin.value()
        == fit.answers[1].squared_distance.value() - fit.answers[0].squared_distance.value()
    }
}

pub spec fn fits_in_ints(counts: [Int]) -> Bool {
  every count in counts { Int.min_value() <= count <= Int.max_value() }
}

// The winner is no farther away than the real answer, rounded and clamped to the bounds. That's
// also what `rounded` holds, unless one of its counts doesn't fit in an Int.
pub spec fn beats_rounding(fit: Fit<Integer>, asked: Question) -> Bool {
  any simple: Combination {
    asked.is_simply_rounded(simple.counts)
      and asked.distance(fit.answers[0].counts) <= asked.distance(simple.counts)
      and if fit.rounded is some(rounded) {
        rounded.counts == simple.counts
      } else {
        not fits_in_ints(simple.counts)
      }
  }
}

// These are the first `keep` combinations that the bounds allow, or all of them if that's fewer.
pub spec fn are_nearest(listed: [List<Int>], asked: Question, keep: Int) -> Bool {
  1 <= listed.size <= keep
    and (every counts in listed { asked.allows(counts) })
    and (every j in 0..listed.size {
      every i in 0..j { asked.prefers(listed[i], listed[j]) }
    })
    and every rival: Combination {
      if asked.allows(rival.counts) and not listed.has(rival.counts) {
        listed.size == keep and asked.prefers(listed[keep - 1], rival.counts)
      }
    }
}

pub spec fn counts_in<Distance: Owned>(answers: [Answer<Distance>]) -> List<List<Int>> {
  answers.map(answer => answer.counts)
}

// Some other allowed combination is farther than the winner by just the margin, and none by less.
// There's no margin only if there's no other.
pub spec fn has_true_margin(fit: Fit<Integer>, asked: Question) -> Bool {
  winner = fit.answers[0].counts
  margin = fit.margin else return every rival: Combination {
    if asked.allows(rival.counts) { rival.counts == winner }
  }

  runner_up = asked.distance(winner) + margin.value()
  (any rival: Combination {
    asked.allows(rival.counts)
      and rival.counts != winner
      and asked.distance(rival.counts) == runner_up
  })
    and every rival: Combination {
      if asked.allows(rival.counts) and rival.counts != winner {
        asked.distance(rival.counts) >= runner_up
      }
    }
}

// One of the combinations that would have been returned has a count that doesn't fit in an Int.
pub spec fn needs_large_count(asked: Question, keep: Int) -> Bool {
  any ranking: Ranking {
    are_nearest(ranking.listed, asked, keep)
      and any counts in ranking.listed { not fits_in_ints(counts) }
  }
}

pub spec data Ranking { listed: List<List<Int>> }
