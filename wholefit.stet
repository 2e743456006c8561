// Finds the whole-number combinations of some vectors that land closest to a target.
//
//     fit = wholefit.solve([[5, 4], [3, 1]], [12, 10])
//     fit.best().counts  // [3, -1]
//
// The search is exhaustive and its arithmetic is exact, so no closer combination is ever missed.
// Its time can grow exponentially with the number of vectors.

pub module

import big { Integer }
import ./core/bounds
import ./core/error
import ./core/problem { Problem }
import ./core/search
import ./core/shortlist { Entry }

pub type Bounds = bounds.Bounds
pub type Error = error.Error

// A combination, with one count for each vector in the order that they were given.
pub data Answer<Distance: Owned> { counts: List<Int>, squared_distance: Distance }

pub data Fit<Distance: Owned> {
  // The nearest comes first. Those that tie are in order of the first count that differs.
  answers: List<Answer<Distance>>,
  // The runner-up's squared distance minus the winner's, even if only the winner was kept. It's 0
  // for a tie, and none if the bounds allow only one combination.
  margin: Distance?,
  // What rounding the real answer and clamping it to the bounds would have given, for comparison.
  // It's none if one of its counts doesn't fit in an Int.
  rounded: Answer<Distance>?,
} where answers.size >= 1

pub fn Fit.best(self) -> read Answer<Distance> { @answers[0] }

// Returns the `keep` combinations that land closest to the target, or all that the bounds allow if
// that's fewer. The vectors have to be independent, and the same size as the target.
//
// Each coordinate's squared miss is multiplied by its weight, and each count stays within its
// bounds. Leave out the weights to make them all 1, and the bounds to allow any whole numbers.
pub fn solve(
  vectors: [List<Int>],
  target: [Int],
  weights: [Int] = [],
  bounds: [Bounds] = [],
  keep: Int = 2,
) -> Fit<Integer> fails Error {
  problem = Problem.new(vectors.map(vector => widen(vector)), widen(target), widen(weights), bounds)
  fit_of(problem, keep)
}

fn widen(numbers: [Int]) -> List<Integer> { numbers.map(number => Integer.from_int(number)) }

fn fit_of(problem: Problem, keep: Int) -> Fit<Integer> fails Error {
  if keep < 1 { fail :nothing_to_keep }

  // The margin needs a runner-up, even if the caller doesn't.
  shortlist = search.nearest(problem, max(keep, 2))
  entries = shortlist.entries

  var answers = List<Answer<Integer>>()
  for entry in entries.first_items(keep) {
    answers.push(answer_of(entry) else fail :count_too_large)
  }

  Fit {
    answers,
    margin: entries.get(1).map(second => second.squared_distance.sub(entries[0].squared_distance)),
    rounded: answer_of(shortlist.baseline),
  }
}

// Returns none if a count doesn't fit in an Int.
fn answer_of(entry: Entry) -> Answer<Integer>? {
  var counts = List<Int>()
  for count in entry.counts { counts.push(try count.to_int()) }
  Answer { counts, squared_distance: entry.squared_distance }
}
