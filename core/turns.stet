// Gives turns to four searches of independent vectors, until one of them finishes the list. Each is
// there for problems that stall the others, and there's no telling beforehand which will be quick.
//
// 1. The *loose* search leaves out generous bounds, as loosening.stet explains. It can stall along
//    a valley, where real counts do well and whole ones don't. The rest keep every bound.
// 2. The next chooses the bounded counts first, which is quick if few of them are in play, and
//    otherwise still shrinks the radius.
// 3. The search with twins reduces the vectors in spite of their bounds.
// 4. Narrowing fits itself to the bounds however narrow they are, so it needs few steps. But
//    they're costly, so it only has a turn once the others have wasted many.

import big { Integer }
import ./basis { Basis, Dependent }
import ./bounds { Bounds }
import ./exact { values }
import ./gram { Gram }
import ./loosening { are_looser }
import ./narrowing
import ./problem { Problem }
import ./relaxation { Relaxation }
import ./rounding
import ./search
import ./shortlist { Shortlist }
import ./steps { Steps }
import ./twins

// The first turn has this many steps, times the square of the number of vectors. A search starts
// afresh on each turn, so the turns grow fast enough for the wasted ones to cost little in all.
const first_turn = 256
const turn_growth = 4

// Narrowing's first turn has this many of its own steps for each vector.
const first_narrowing_turn = 512

// Narrowing takes at least as long for each entry as this many steps of the other searches.
const narrowing_cost_per_entry = 256

// What the searches of one problem start from, however many lists they're asked for.
pub type Searches {
  pub readonly problem: read Problem,
  gram: Gram,
  basis: Basis,
  // The real answer, rounded but not yet clamped.
  rounded: List<Integer>,
  // Those that the loose search keeps. They gain any that it has to put back.
  loose_bounds: List<Bounds>,
}
  claim @gram.measures(@problem.question())
  claim @basis.size() == @gram.size() and @basis.recipes.mixed.size == 0
  claim @problem.question().is_simply_rounded(@problem.question().clamped(values(@rounded)))
  claim are_looser(@loose_bounds, @problem.bounds)

// `length` is that of the first list that will be asked for.
pub fn Searches.new(problem: Problem, length: Int) -> Searches fails Dependent {
  claim if succeeds { result.problem == problem }
  claim if fails Dependent(dependent) { problem.question().is_dependent(dependent.at) }

  gram = Gram.of(problem)
  basis = Basis.new(gram)
  real = rounding.real_answer(gram, basis)
  rounded = real.rounded()
  best = Relaxation { counts: real, leftover: basis.leftover }.within(gram, problem.bounds)
  loose_bounds = loosening.open_roomy(problem.bounds, best.counts.rounded(), length)
  Searches { problem, gram, basis, rounded, loose_bounds }
}

// Returns a finished list of this capacity.
pub fn Searches.take_turns(
  edit self,
  capacity: Int,
  limit: Integer?,
  edit steps: Steps,
) -> Shortlist {
  proved require capacity >= 1
  claim if succeeds {
    result.is_finished(@problem, capacity, limit) and result.starts_simply_rounded()
  }

  claim @problem == old @problem and steps.max_steps == old steps.max_steps
  claim @problem.question().is_independent()
  claim succeeds or (fails :out_of_steps and steps.max_steps is not none)

  (size, taken_before) = (@gram.size(), steps.taken)
  var turn = first_turn * size * size

  // With only narrow bounds, narrowing is the one other way to search.
  if @loose_bounds.all(range => range.width() is :narrow) { turn = narrowing_cost(size) }
  loop {
    looser = @problem.with_bounds(@loose_bounds)
    var found = Shortlist.new(looser, capacity, looser.clamp(@rounded), limit)

    // With no bounds, the reduction has a free hand, so no other search would do better.
    steps.start_turn(if @loose_bounds.all(range => range.is_open()) { none } else { turn })
    if search.run(@gram, @basis, :shortest_lowest, edit found, edit steps) {
      if loosening.broken_bound(@problem, found) is some(i) {
        @loose_bounds[i] = @problem.bounds[i]
        continue
      }

      return found.tightened(@problem, @problem.clamp(@rounded))
    }

    // What's been found so far tells the strict searches about how large the radius is.
    var strict = Shortlist.new(@problem, capacity, @problem.clamp(@rounded), limit)
    for entry in found.listed() { strict.offer(entry.counts) }

    // With no open count, this would only repeat the search that has just had its turn.
    if @loose_bounds.any(range => range.is_open()) {
      steps.start_turn(turn)
      if search.run(@gram, @basis, :bounded_on_top, edit strict, edit steps) { return strict }
    }

    if @problem.has_wide_bounds() {
      steps.start_turn(turn)
      if twins.run(@gram, edit strict, edit steps) { return strict }
    }

    if narrowing_turn(steps.taken - taken_before, strict) is some(length) {
      steps.start_turn(length)
      if narrowing.run(edit strict, edit steps) { return strict }
    }

    turn *= turn_growth
  }
}

// How many steps narrowing gets, if it's due a turn after the searches have wasted this many. It
// waits until they've wasted what it would cost, so it doesn't hold up a problem that they're quick
// on.
fn narrowing_turn(wasted: Int, shortlist: Shortlist) -> Int? {
  size = shortlist.problem.vectors.size
  cost = narrowing_cost(size)
  if wasted < max(cost, narrowing_cost_per_entry * shortlist.size()) { return none }
  first_narrowing_turn * size * (wasted / cost)
}

// About how many steps the other searches take in the time that narrowing needs for this many
// vectors. Any value over 0 is correct.
//
// Half the fifth power is a fit to the low end of timings, and not a law. On random vectors with
// counts from 0 to 3, a quick narrowing lasts about 18,000 such steps for 8 vectors, 120,000 for 12
// and 500,000 for 16. Fewer than 8 count as 8, since the power falls far short there: 4 vectors
// take 1,500 to 6,000, and not 512.
fn narrowing_cost(size: Size) -> Int { max(size, 8).pow(5) / 2 }
