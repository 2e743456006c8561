// Carries the shortlist's rules, which are about big integers, over to the caller's own numbers.

part of wholefit

spec fn stands_for(answer: Answer<Integer>, entry: Entry) -> Bool {
  answer.squared_distance == entry.squared_distance and answer.counts == values(entry.counts)
}

spec fn is_gap_of(margin: Integer?, shortlist: Shortlist) -> Bool {
  entries = shortlist.entries
  gap = margin else return entries.size < 2
  entries.size >= 2 and gap.value() == entries[1].distance() - entries[0].distance()
}

spec fn ranking_of(shortlist: Shortlist, keep: Int) -> Ranking {
  Ranking {
    listed: shortlist.entries[..min(max(keep, 0), shortlist.entries.size)].map(
      entry => values(entry.counts)
    ),
  }
}

proof fn first_are_nearest(shortlist: Shortlist, keep: Int) {
  spec asked = shortlist.problem.question()
  spec listed = ranking_of(shortlist, keep).listed

  require shortlist.is_complete(), shortlist.entries.size >= 1, 1 <= keep <= shortlist.capacity

  claim are_nearest(listed, asked, keep, shortlist.limit)

  prove every rival: Combination {
    if is_in_running(rival.counts, asked, shortlist.limit) and not listed.has(rival.counts) {
      listed.size == keep and asked.prefers(listed[keep - 1], rival.counts)
    }
  } by {
    question.ties_are_transitive(
      listed[listed.size - 1],
      values(shortlist.entries[shortlist.entries.size - 1].counts),
      rival.counts,
    )
  }
}

proof fn second_sets_margin(shortlist: Shortlist, fit: Fit<Integer>) {
  spec entries = shortlist.entries

  require shortlist.is_complete(),
    shortlist.capacity >= 2,
    shortlist.limit is none or entries.size >= 2
  require fit.answers[0].counts == values(entries[0].counts), is_gap_of(fit.margin, shortlist)

  claim has_true_margin(fit, shortlist.problem.question())

  if entries.size >= 2 {
    spec second = Combination { counts: values(entries[1].counts) }
    prove second.counts != fit.answers[0].counts
  }
}

// Whatever the limit left out is behind all that it let in.
proof fn winner_is_the_same(limited: Shortlist, unlimited: Shortlist) {
  require limited.is_complete(), limited.entries.size >= 1, limited.problem == unlimited.problem
  require unlimited.is_complete(), unlimited.limit is none

  claim values(limited.entries[0].counts) == values(unlimited.entries[0].counts)

  first_are_nearest(limited, 1)
  spec kept = ranking_of(limited, 1).listed
  spec all = ranking_of(unlimited, 1).listed
  same_up_to(1, kept, all, limited.problem.question(), 1, limited.limit)
}

// Two right lists agree at each place, for as long as the unlimited one stays within the limit.
proof fn same_up_to(
  at: Int,
  kept: [List<Int>],
  all: [List<Int>],
  asked: Question,
  keep: Int,
  limit: Integer?,
) {
  decreases at
  require are_nearest(kept, asked, keep, limit), are_nearest(all, asked, keep, none), at >= 0

  claim every i in 0..at { has_same_place(i, kept, all, asked, limit) }

  if at > 0 {
    spec i = at - 1
    same_up_to(i, kept, all, asked, keep, limit)
    prove has_same_place(i, kept, all, asked, limit) by {
      if i < all.size {
        spec theirs = Combination { counts: all[i] }
        prove every k in 0..i { all[k] != theirs.counts }
      }

      if i < kept.size {
        spec mine = Combination { counts: kept[i] }
        prove every k in 0..i { kept[k] != mine.counts }

        prove i < all.size and (all[i] == mine.counts or asked.prefers(all[i], mine.counts)) by {
          if i < all.size {
            question.ties_are_transitive(all[i], all[all.size - 1], mine.counts)
          }
        }

        prove all[i] == kept[i] or asked.prefers(kept[i], all[i])
      }
    }
  }
}

proof fn order_serves_costs(
  answers: [Answer<Integer>],
  asked: Question,
  keep: Int,
  limit: Integer?,
) {
  require are_nearest(counts_in(answers), asked, keep, limit)
  claim costs_only_settle_ties(answers, asked)
}

// A change that can be repeated takes nothing away, so whatever it adds stays in the mix.
proof fn adding_is_confined(asked: Question) {
  claim if asked.is_well_formed() and only_adds(asked) { asked.is_confined() }

  if asked.is_well_formed() and only_adds(asked) {
    prove every change: Combination {
      every at, vector in asked.vectors {
        every axis, x in vector {
          if asked.is_endless(change.counts) and x > 0 and asked.weights[axis] > 0 {
            change.counts[at] == 0
          }
        }
      }
    } by {
      if asked.is_endless(change.counts) and x > 0 and asked.weights[axis] > 0 {
        spec reached = question.coordinate(asked.vectors, change.counts, axis)
        prove every k, other in asked.vectors {
          question.item(change.counts, k) * question.item(other, axis) >= 0
        }

        prove reached >= change.counts[at] * x
        prove every k in 0..asked.target.size { asked.weighted_miss(change.counts, 0, k) >= 0 }
        prove asked.weighted_miss(change.counts, 0, axis) == 0
      }
    }
  }
}
