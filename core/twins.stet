// A search that can reduce vectors with wide bounds. It takes longer to set up, but its time
// depends far less on how large the counts are.
//
// Each such vector gives its bounds to a *twin*, which is a new vector at the end of the list. A
// new coordinate with a heavy weight measures the difference between their counts, so it costs
// nothing for them to be equal, and too much for them to differ.

part proofs/twins

import big { Integer }
import ./basis { Basis }
import ./bounds { Bounds }
import ./exact { values }
import ./gram { Gram }
import ./leeway { Leeway }
import ./problem { Problem }
import ./question { Combination, Question, coordinate, item, wins_tie }
import ./search
import ./shortlist { Shortlist }
import ./steps { Steps }

// Offers the shortlist every combination that could earn a place on it. Returns false if its turn
// ends first, or twins that differ crowd others out. The vectors have to be independent.
pub fn run(gram: Gram, edit shortlist: Shortlist, edit steps: Steps) -> Bool {
  claim shortlist.follows(old shortlist)
  claim steps.max_steps == old steps.max_steps
  claim if succeeds and result { shortlist.is_complete() }
  claim succeeds or (fails :out_of_steps and steps.max_steps is not none)

  leeway = Leeway.for_twins(gram, shortlist)
  run_with_twins(gram.size(), twin_weight(gram, shortlist), leeway, edit shortlist, edit steps)
}

// Gives a twin to each of the first `left` vectors that has wide bounds.
fn run_with_twins(
  left: Size,
  weight: Integer,
  leeway: Leeway,
  edit shortlist: Shortlist,
  edit steps: Steps,
) -> Bool {
  decreases left
  claim shortlist.follows(old shortlist)
  claim steps.max_steps == old steps.max_steps
  claim if succeeds and result { shortlist.is_complete() }
  claim succeeds or (fails :out_of_steps and steps.max_steps is not none)

  problem = copy shortlist.problem
  at = problem.bounds[..left].find_last_where(range => range.width() is :wide) else {
    basis = Basis.new(Gram.of(leeway.added_to(problem))) catch _ {
      panic("a twin is independent of the other vectors")
    }

    return search.run(Gram.of(problem), basis, :twins_lowest, edit shortlist, edit steps)
  }

  larger = add_twin(problem, at, weight)
  start = larger.clamp(shortlist.baseline.counts + [shortlist.baseline.counts[at]])
  var twinned = Shortlist.new(larger, shortlist.capacity, start, shortlist.limit)

  // allow(deep-input): It goes one call deeper for each vector.
  run_with_twins(at, weight, leeway, edit twinned, edit steps)
    and carry_over(twinned, at, edit shortlist)
}

// Enough combinations to fill the list are within `capacity` moves of the baseline, so `reach` is
// farther than any that belongs on it. Its square also keeps real counts from gaining much by
// straying past a bound, which would weaken the search's floors.
fn twin_weight(gram: Gram, shortlist: Shortlist) -> Integer {
  var lengths = exact.one()
  for i in 0..gram.size() { lengths = lengths.add(gram.products[i][i]) }

  moves = lengths.mul_int(shortlist.capacity).mul_int(shortlist.capacity)
  reach = shortlist.baseline.squared_distance.add(moves).mul_int(2)
  reach.mul(reach)
}

// Gives a twin to the vector at this position.
fn add_twin(problem: Problem, at: Int, weight: Integer) -> Problem {
  require 0 <= at < problem.vectors.size
  claim result.vectors.size == problem.vectors.size + 1
  claim is_twinned(result.question(), problem.question(), at)

  size = problem.vectors.size
  vectors = List.filled_by(size, i => problem.vectors[i] + [Integer.from_int(Int(i == at))])
  twin = List.filled(problem.target.size, exact.zero()) + [Integer.from_int(-1)]
  bounds = List.filled_by(size, i => if i == at { Bounds {} } else { problem.bounds[i] })
  larger = Problem.new(
    vectors + [twin],
    problem.target + [exact.zero()],
    problem.weights + [weight],
    bounds + [problem.bounds[at]],
    problem.costs + [0],
  ) catch _ {
    panic("the parts still fit together")
  }

  spec asked = problem.question()
  prove every given: Combination {
    if asked.allows(given.counts) {
      larger.question().distance(with_twin(given.counts, at)) == asked.distance(given.counts)
        and larger.question().cost(with_twin(given.counts, at)) == asked.cost(given.counts)
    }
  } by {
    if asked.allows(given.counts) {
      equal_twins_cost_nothing(larger.question(), asked, at, given.counts)
    }
  }

  larger
}

// Fills a shortlist from a finished one for the same problem with a twin. Returns false if that
// might leave something out, because the twins differ in the entry that sets the radius.
fn carry_over(twinned: Shortlist, at: Int, edit shortlist: Shortlist) -> Bool {
  proved require 0 <= at < shortlist.problem.vectors.size
  proved require twinned.problem.vectors.size == shortlist.problem.vectors.size + 1
  proved require twinned.is_complete() and twinned.limit == shortlist.limit
  proved require is_twinned(twinned.problem.question(), shortlist.problem.question(), at)
  claim shortlist.follows(old shortlist)
  claim if result { shortlist.is_complete() }

  size = shortlist.problem.vectors.size
  for i, entry in twinned.listed() {
    invariant every done in twinned.entries[..i] { shortlist.settles(values(done.counts)[..size]) }

    prove values(entry.counts[..size]) == values(entry.counts)[..size]
    shortlist.offer(entry.counts[..size])
  }

  // A list with room to spare holds all that's within the limit.
  if twinned.is_full() {
    if not shortlist.is_full() { return false }

    last = shortlist.last().counts
    if twinned.last().counts != last + [last[at]] { return false }
  }

  prove every rival: Combination { shortlist.settles(rival.counts) } by {
    rival_is_settled(twinned, at, shortlist, rival.counts)
  }

  true
}
