// Carries the shortlist's rules, which are about big integers, over to the caller's own numbers.

part of wholefit

spec fn stands_for(answer: Answer<Integer>, entry: Entry) -> Bool {
  answer.squared_distance == entry.squared_distance and answer.counts == values(entry.counts)
}

spec fn ranking_of(shortlist: Shortlist, keep: Int) -> Ranking {
  Ranking {
    listed: shortlist.entries[..min(max(keep, 0), shortlist.entries.size)].map(
      entry => values(entry.counts)
    ),
  }
}

proof fn first_are_nearest(shortlist: Shortlist, keep: Int) {
  spec asked = shortlist.problem.question()
  spec listed = ranking_of(shortlist, keep).listed

  require shortlist.is_complete(), shortlist.entries.size >= 1, 1 <= keep <= shortlist.capacity

  claim are_nearest(listed, asked, keep, shortlist.limit)

  prove every rival: Combination {
    if is_in_running(rival.counts, asked, shortlist.limit) and not listed.has(rival.counts) {
      listed.size == keep and asked.prefers(listed[keep - 1], rival.counts)
    }
  } by {
    question.ties_are_transitive(
      listed[listed.size - 1],
      values(shortlist.entries[shortlist.entries.size - 1].counts),
      rival.counts,
    )
  }
}

proof fn second_sets_margin(shortlist: Shortlist, fit: Fit<Integer>) {
  spec entries = shortlist.entries

  require shortlist.is_complete(), shortlist.capacity >= 2, stands_for(fit.answers[0], entries[0])
  require if fit.margin is some(margin) {
    entries.size >= 2 and margin.value() == entries[1].distance() - entries[0].distance()
  } else {
    entries.size == 1
  }

  claim has_true_margin(fit, shortlist.problem.question())

  if entries.size >= 2 {
    spec second = Combination { counts: values(entries[1].counts) }
    prove second.counts != fit.answers[0].counts
  }
}

proof fn order_serves_costs(
  answers: [Answer<Integer>],
  asked: Question,
  keep: Int,
  limit: Integer?,
) {
  require are_nearest(counts_in(answers), asked, keep, limit)
  claim costs_only_settle_ties(answers, asked)
}

// A change that can be repeated takes nothing away, so whatever it adds stays in the mix.
proof fn adding_is_confined(asked: Question) {
  claim if asked.is_well_formed() and only_adds(asked) { asked.is_confined() }

  if asked.is_well_formed() and only_adds(asked) {
    prove every change: Combination {
      every at, vector in asked.vectors {
        every axis, x in vector {
          if asked.is_endless(change.counts) and x > 0 and asked.weights[axis] > 0 {
            change.counts[at] == 0
          }
        }
      }
    } by {
      if asked.is_endless(change.counts) and x > 0 and asked.weights[axis] > 0 {
        spec reached = question.coordinate(asked.vectors, change.counts, axis)
        prove every k, other in asked.vectors {
          question.item(change.counts, k) * question.item(other, axis) >= 0
        }

        prove reached >= change.counts[at] * x
        prove every k in 0..asked.target.size { asked.weighted_miss(change.counts, 0, k) >= 0 }
        prove asked.weighted_miss(change.counts, 0, axis) == 0
      }
    }
  }
}
