// Decides what to search. The first search leaves out generous bounds, as loosening.stet explains.
//
// But the counts can still run on and on along a valley, where real counts do well and whole ones
// don't. There's no telling beforehand, so that search takes turns with two strict ones, which keep
// every bound. One chooses the bounded counts first, which is quick if few of them are in play, and
// otherwise still shrinks the radius. The other reduces the vectors in spite of their bounds, by
// giving them twins.
//
// If none of those gets anywhere, the search for dependent vectors has turns too. Its steps are
// costly, but it needs few, since it fits itself to the bounds however narrow they are.

import big { Integer }
import ./basis { Basis, Dependent }
import ./bounds { Bounds }
import ./exact { values }
import ./gram { Gram }
import ./loosening { are_looser }
import ./narrowing
import ./problem { Problem }
import ./relaxation { Relaxation }
import ./rounding
import ./search
import ./shortlist { Shortlist }
import ./steps { Steps }
import ./twins

// A list that may stay short starts at this length. Any value over 0 is correct.
const short_list = 8

// The first turn has this many steps, times the square of the number of vectors. A search starts
// afresh on each turn, so the turns grow fast enough for the wasted ones to cost little in all.
const first_turn = 256
const turn_growth = 4

// Narrowing's first turn has this many of its own steps for each vector.
const first_narrowing_turn = 512

// Narrowing takes at least as long for each entry as this many steps of the other searches.
const narrowing_cost_per_entry = 256

// How much longer a list gets each time that it turns out to be too short. Any value over 1 is
// correct.
const list_growth = 8

// A longer list than this is grown from a shorter one. Any value is correct.
const long_list = 16_384

// Returns the nearest `capacity` combinations, or all of them if the bounds and the limit allow
// fewer.
pub fn nearest(problem: Problem, capacity: Int, limit: Integer?, edit steps: Steps) -> Shortlist {
  proved require capacity >= 1
  claim if succeeds {
    result.problem == problem
      and result.capacity == capacity
      and result.limit == limit
      and result.is_complete()
  }

  claim if succeeds {
    problem.question().is_simply_rounded(values(result.baseline.counts))
  }

  claim steps.limit == old steps.limit
  claim fails Dependent or problem.question().is_independent()
  claim succeeds or fails Dependent or (fails :out_of_steps and steps.limit is not none)
  claim if fails Dependent(dependent) { problem.question().is_dependent(dependent.at) }

  gram = Gram.of(problem)
  basis = Basis.new(gram)
  real = rounding.real_answer(gram, basis)
  rounded = real.rounded()

  // How wide bounds are searched depends on the length of the list. With a limit, a huge capacity
  // says nothing about that, so the list starts very short, and grows until it has room to spare.
  var length = min(capacity, long_list)
  if limit is not none and has_wide(problem.bounds) { length = min(capacity, short_list) }

  best = Relaxation { counts: real, leftover: basis.leftover }.within(gram, problem.bounds)
  var bounds = loosening.open_roomy(problem.bounds, best.counts.rounded(), length)
  start = Start { gram, basis, rounded }
  var found = take_turns(problem, start, length, limit, edit bounds, edit steps)
  while length < capacity {
    invariant found.problem == problem and found.limit == limit and found.is_complete()
    invariant found.capacity == length <= capacity and steps.limit == old steps.limit
    invariant values(found.baseline.counts) == problem.question().clamped(values(start.rounded))

    if not found.is_full() { return found.lengthened(capacity) }
    length = min(length * list_growth, capacity)

    // A long list that starts with far too large a radius is filled again many times over.
    if likely_radius(found, length) is some(radius) {
      found = take_turns(problem, start, length, radius, edit bounds, edit steps)
      if found.is_full() {
        found = found.widened(limit)
        continue
      }
    }

    found = take_turns(problem, start, length, limit, edit bounds, edit steps)
  }

  found
}

// Guesses a radius within the limit that holds this many entries and half as many again, from a
// long list that's finished. It supposes that their number goes by some power of how far behind the
// winner they are.
fn likely_radius(found: Shortlist, length: Int) -> Integer? {
  if found.size() < long_list { return none }

  // These are as many times fewer than the list has as that is fewer than are wanted.
  fewer = found.listed(2 * found.size() * found.size() / (3 * length))
  best = fewer[0].squared_distance
  near = fewer[fewer.size - 1].squared_distance.sub(best)
  far = found.last().squared_distance.sub(best)
  radius = best.add(try far.mul(far).div_rounded(near, :ceiling))
  if found.limit is some(most) and radius.compare(most) >= 0 { none } else { radius }
}

// What every search of a problem starts from. `rounded` is the real answer, not yet clamped.
data Start { gram: Gram, basis: Basis, rounded: List<Integer> }

// Finishes a list of this capacity. `bounds` are those that the loose search keeps, and gain any
// that it has to put back.
fn take_turns(
  problem: Problem,
  start: Start,
  capacity: Int,
  limit: Integer?,
  edit bounds: [Bounds],
  edit steps: Steps,
) -> Shortlist {
  proved require capacity >= 1 and start.gram.measures(problem.question())
  proved require start.basis.size() == start.gram.size() and start.basis.recipes.mixed.size == 0
  proved require are_looser(bounds, problem.bounds)
  claim if succeeds {
    result.problem == problem
      and result.capacity == capacity
      and result.limit == limit
      and result.is_complete()
      and values(result.baseline.counts) == problem.question().clamped(values(start.rounded))
  }

  claim are_looser(bounds, problem.bounds) and steps.limit == old steps.limit
  claim problem.question().is_independent()
  claim succeeds or (fails :out_of_steps and steps.limit is not none)

  Start { gram, basis, rounded } = start
  (size, taken_before) = (gram.size(), steps.taken)
  var turn = first_turn * size * size

  // With only narrow bounds, narrowing is the one other way to search.
  if bounds.all(range => range.width() is :narrow) { turn = narrowing_cost(size) }
  loop {
    invariant are_looser(bounds, problem.bounds) and steps.limit == old steps.limit

    looser = problem.with_bounds(bounds)
    var found = Shortlist.new(looser, capacity, looser.clamp(rounded), limit)

    // With no bounds, the reduction has a free hand, so no other search would do better.
    steps.start_turn(if bounds.all(range => range.is_open()) { none } else { turn })
    if search.run(gram, basis, :shortest_lowest, edit found, edit steps) {
      if loosening.broken_bound(problem, found) is some(i) {
        bounds[i] = problem.bounds[i]
        continue
      }

      return found.tightened(problem, problem.clamp(rounded))
    }

    // What's been found so far tells the strict searches about how large the radius is.
    var strict = Shortlist.new(problem, capacity, problem.clamp(rounded), limit)
    for entry in found.listed() { strict.offer(entry.counts) }

    // With no open count, this would only repeat the search that has just had its turn.
    if bounds.any(range => range.is_open()) {
      steps.start_turn(turn)
      if search.run(gram, basis, :bounded_on_top, edit strict, edit steps) { return strict }
    }

    if has_wide(problem.bounds) {
      steps.start_turn(turn)
      if twins.run(gram, edit strict, edit steps) { return strict }
    }

    if narrowing_turn(steps.taken - taken_before, strict) is some(length) {
      steps.start_turn(length)
      if narrowing.run(edit strict, edit steps) { return strict }
    }

    turn *= turn_growth
  }
}

// Narrowing this many vectors takes at least as long as about this many steps of the other
// searches. It waits for that many, so it doesn't hold up a problem that they're quick on.
fn narrowing_cost(size: Size) -> Int { max(size, 8).pow(5) / 2 }

// How many steps narrowing gets, if it's due a turn after the searches have wasted this many.
fn narrowing_turn(wasted: Int, shortlist: Shortlist) -> Int? {
  size = shortlist.problem.vectors.size
  cost = narrowing_cost(size)
  if wasted < max(cost, narrowing_cost_per_entry * shortlist.size()) { return none }
  first_narrowing_turn * size * (wasted / cost)
}

fn has_wide(bounds: [Bounds]) -> Bool { bounds.any(range => range.width() is :wide) }
