// Finds the whole-number combinations of some vectors that land closest to a target.
//
//     fit = wholefit.solve([[5, 4], [3, 1]], [12, 10])
//     fit.best().counts  // [3, -1]
//
// The search is exhaustive and its arithmetic is exact, so no closer combination is ever missed.
// Its time can grow exponentially with the number of vectors.

pub module

part promises, lemmas

import big { Integer }
import ./core/bounds
import ./core/decimals { are_finite, is_cutoff, is_nearest_float, most_places, scaled }
import ./core/dispatch { Found }
import ./core/error
import ./core/exact { rows_of, values }
import ./core/problem { Problem }
import ./core/question { Combination, is_near }
import ./core/shortlist { Entry, Shortlist }
import ./core/steps { Steps }

pub type Bounds = bounds.Bounds
pub type Error = error.Error

// A combination, with one count for each vector in the order that they were given.
pub data Answer<Distance: Owned> { counts: List<Int>, squared_distance: Distance }

pub data Fit<Distance: Owned> {
  // The nearest comes first. Those that tie are in order of cost, and then of the first count that
  // differs.
  answers: List<Answer<Distance>>,
  // The runner-up's squared distance minus the winner's, even if only the winner was kept or is
  // within the limit. It's 0 for a tie, and none if the bounds allow only one combination.
  margin: Distance?,
  // What rounding the real answer and clamping it to the bounds would have given, for comparison.
  // It's none if the vectors are dependent, or a count or its distance is too large for its type.
  rounded: Answer<Distance>?,
} where answers.size >= 1

pub fn Fit.best(self) -> read Answer<Distance> {
  claim identical(result, @answers[0])

  @answers[0]
}

// Returns the `keep` combinations that land closest to the target, or all that the bounds allow if
// that's fewer. The vectors have to be the same size as the target. They may be dependent, unless
// the bounds then let the counts run on without end while they land on the same point.
//
// Each coordinate's squared miss is multiplied by its weight, and each count stays within its
// bounds. Leave out the weights to make them all 1, and the bounds to allow any whole numbers.
//
// Of two combinations that are equally close, the cheaper comes first. A combination's cost is the
// sum of each vector's cost times the size of its count. Leave out the costs to make them all 0.
//
// A step is one count tried for one vector. If the search needs more than `max_steps`, it fails
// with :out_of_steps, and doesn't return answers that might not be the closest.
//
// Any combination that's farther than `max_squared_distance` is left out, and if they all are, this
// fails with :nothing_within_limit. To get all the rest, make `keep` huge. The limit changes
// neither the margin nor `rounded`.
pub fn solve(
  vectors: [List<Int>],
  target: [Int],
  weights: [Int] = [],
  bounds: [Bounds] = [],
  keep: Int = 2,
  max_steps: Int? = none,
  costs: [Int] = [],
  max_squared_distance: Integer? = none,
) -> Fit<Integer> fails Error {
  spec asked = Question.of(vectors, target, weights, bounds, costs)

  claim if succeeds { is_right(result, asked, keep, max_squared_distance) }
  claim if fails Error(error) {
    is_true_reason(error, asked, keep, max_steps, max_squared_distance)
  }

  claim if fails :dependent(at) {
    asked.bounds[at].low is none or asked.bounds[at].high is none
  }

  claim if only_adds(asked) { never fails :dependent(_) } by { adding_is_confined(asked) }

  problem =
    Problem.new(vectors.map(vector => widen(vector)), widen(target), widen(weights), bounds, costs)
  prove problem.question() == asked
  fit_of(problem, keep, max_steps, max_squared_distance)
}

// The same as `solve`, for numbers that needn't be whole. One with a fraction is read as the
// decimal that it prints as, so 0.1 is exactly a tenth. A whole one has its exact value, which
// above 2^53 may not be the one that was typed. The search is still exact, and each distance and
// the margin is rounded once, at the end. The limit is compared with the rounded distance, so any
// that was returned works as a limit, and keeps its answer. A tolerance that's squared in floats
// may not: give 0.49, since 0.7 * 0.7 is a shade less.
pub fn solve_real(
  vectors: [List<F64>],
  target: [F64],
  weights: [F64] = [],
  bounds: [Bounds] = [],
  keep: Int = 2,
  max_steps: Int? = none,
  costs: [Int] = [],
  max_squared_distance: F64? = none,
) -> Fit<F64> fails Error {
  spec asked = whole_question(vectors, target, weights, bounds, costs)
  spec distance_places = 2 * length_places(vectors, target) + most_places(weights)
  spec all_finite = are_finite(target)
    and are_finite(weights)
    and (every vector in vectors { are_finite(vector) })
    and if max_squared_distance is some(most) { most.is_finite() }

  claim if succeeds {
    any cutoff: Integer? {
      is_whole_limit(cutoff, max_squared_distance, distance_places) and any exact: Fit<Integer> {
        is_right(exact, asked, keep, cutoff) and is_in_floats(result, exact, distance_places)
      }
    }
  }

  claim all_finite == not fails :not_finite
  claim if all_finite and fails Error(error) {
    any cutoff: Integer? {
      is_whole_limit(cutoff, max_squared_distance, distance_places)
        and if error is :distance_too_large {
          any exact: Fit<Integer> {
            is_right(exact, asked, keep, cutoff) and overflows_floats(exact, distance_places)
          }
        } else {
          is_true_reason(error, asked, keep, max_steps, cutoff)
        }
    }
  }

  var places = decimals.places_needed(target)
  for at, vector in vectors {
    invariant places == length_places(vectors[..at], target)
    invariant every done in vectors[..at] { are_finite(done) }

    places = max(places, decimals.places_needed(vector))
  }

  weight_places = decimals.places_needed(weights)
  squared_places = 2 * places + weight_places

  if max_squared_distance is some(most) and not most.is_finite() { fail :not_finite }
  limit = max_squared_distance.map(most => decimals.shifted_limit(most, squared_places))

  problem = Problem.new(
    vectors.map(vector => decimals.shifted(vector, places)),
    decimals.shifted(target, places),
    decimals.shifted(weights, weight_places),
    bounds,
    costs,
  )

  prove problem.question() == asked and is_whole_limit(limit, max_squared_distance, distance_places)
  real_fit(fit_of(problem, keep, max_steps, limit), squared_places)
}

fn widen(numbers: [Int]) -> List<Integer> {
  claim result.size == numbers.size and every i, number in numbers { result[i].value() == number }

  numbers.map(number => Integer.from_int(number))
}

fn fit_of(problem: Problem, keep: Int, max_steps: Int?, limit: Integer?) -> Fit<Integer>
    fails Error {
  claim if succeeds { is_right(result, problem.question(), keep, limit) }
  claim if fails Error(error) {
    is_true_reason(error, problem.question(), keep, max_steps, limit)
  }

  if keep < 1 { fail :nothing_to_keep }
  if limit is some(most) and exact.sign(most) < 0 { fail :negative_limit }

  // The margin needs a runner-up, even if the caller doesn't.
  var steps = Steps.new(max_steps)
  Found { shortlist, is_independent } = dispatch.nearest(problem, max(keep, 2), limit, edit steps)
  if shortlist.size() == 0 { fail :nothing_within_limit }
  answers = first_answers(shortlist, keep)
  rounded = if is_independent { answer_of(shortlist.baseline) } else { none }

  // If the limit left the winner alone, this has to look past it for the runner-up.
  if limit is not none and shortlist.size() == 1 {
    unlimited = dispatch.nearest(problem, 2, none, edit steps).shortlist
    fit = Fit { answers, margin: margin_of(unlimited), rounded }
    proof winner_is_the_same(shortlist, unlimited)
    proof second_sets_margin(unlimited, fit)
    return fit
  }

  fit = Fit { answers, margin: margin_of(shortlist), rounded }
  proof second_sets_margin(shortlist, fit)
  fit
}

fn first_answers(shortlist: Shortlist, keep: Int) -> List<Answer<Integer>> fails Error {
  spec asked = shortlist.problem.question()

  proved require shortlist.is_complete() and shortlist.entries.size >= 1
  proved require 1 <= keep <= shortlist.capacity
  claim if succeeds {
    are_right(result, asked, keep, shortlist.limit) and stands_for(result[0], shortlist.entries[0])
  } else {
    fails :count_too_large and needs_large_count(asked, keep, shortlist.limit)
  }

  entries = shortlist.listed(keep)
  spec ranking = ranking_of(shortlist, keep)
  proof first_are_nearest(shortlist, keep)

  var answers = List<Answer<Integer>>()
  for at, entry in entries {
    invariant answers.size == at and every i, answer in answers { stands_for(answer, entries[i]) }

    answers.push(answer_of(entry) else fail :count_too_large)
  }

  prove counts_in(answers) == ranking.listed
  proof order_serves_costs(answers, asked, keep, shortlist.limit)
  answers
}

fn margin_of(shortlist: Shortlist) -> Integer? {
  claim is_gap_of(result, shortlist)

  [first, second] = shortlist.listed(2) else return none
  second.squared_distance.sub(first.squared_distance)
}

// Returns none if a count doesn't fit in an Int.
fn answer_of(entry: Entry) -> Answer<Integer>? {
  claim if result is some(answer) { stands_for(answer, entry) }
  claim if result is none { not fits_in_ints(values(entry.counts)) }

  var counts = List<Int>()
  for count in entry.counts { counts.push(try count.to_int()) }
  Answer { counts, squared_distance: entry.squared_distance }
}

// Divides every distance by 10^places.
fn real_fit(fit: Fit<Integer>, places: Size) -> Fit<F64> fails Error {
  claim if succeeds {
    is_in_floats(result, fit, places)
  } else {
    fails :distance_too_large and overflows_floats(fit, places)
  }

  var answers = List<Answer<F64>>()
  for answer in fit.answers {
    answers.push(real_answer(answer, places) else fail :distance_too_large)
  }

  var margin: F64? = none
  if fit.margin is some(exact) {
    margin = decimals.unshifted(exact, places) else fail :distance_too_large
  }

  rounded = if fit.rounded is some(answer) { real_answer(answer, places) } else { none }
  Fit { answers, margin, rounded }
}

fn real_answer(answer: Answer<Integer>, places: Size) -> Answer<F64>? {
  claim is_answer_in_floats(result, answer, places)

  Answer {
    counts: answer.counts,
    squared_distance: try decimals.unshifted(answer.squared_distance, places),
  }
}
