// Finds the nearest combinations of independent vectors. turns.stet does the searching, and this
// decides how long a list to ask it for. It often asks for less than the capacity, and then for a
// longer list each time that one comes back full. There are two unrelated reasons for that:
//
// - With a limit, a huge capacity says nothing about how many answers there are. But how wide
//   bounds are searched depends on the list's length, so it starts very short. See `grow_short`.
// - A long list that starts with far too large a radius is filled again many times over. So its
//   radius is guessed from a shorter one. See `grow_long`.

import big { Integer }
import ./basis { Dependent }
import ./exact { values }
import ./problem { Problem }
import ./shortlist { Shortlist }
import ./steps { Steps }
import ./turns { Searches }

// A list that may stay short starts at this length. Any value over 0 is correct.
const short_list = 8

// A longer list than this is grown from a shorter one. Any value is correct.
const long_list = 16_384

// How much longer a list gets each time that it turns out to be too short. Any value over 1 is
// correct.
const list_growth = 8

// A length of 0 would never grow.
type Length = Int where it >= 1

// Returns the nearest `capacity` combinations, or all of them if the bounds and the limit allow
// fewer.
pub fn nearest(problem: Problem, capacity: Int, limit: Integer?, edit steps: Steps) -> Shortlist {
  proved require capacity >= 1
  claim if succeeds {
    result.is_finished(problem, capacity, limit) and result.starts_simply_rounded()
  }

  claim steps.max_steps == old steps.max_steps
  claim fails Dependent or problem.question().is_independent()
  claim succeeds or fails Dependent or (fails :out_of_steps and steps.max_steps is not none)
  claim if fails Dependent(dependent) { problem.question().is_dependent(dependent.at) }

  starts_short = limit is not none and problem.has_wide_bounds()
  length = min(capacity, if starts_short { short_list } else { long_list })
  var searches = Searches.new(problem, length)
  var found = searches.take_turns(length, limit, edit steps)
  grow_short(edit found, capacity, edit searches, edit steps)
  grow_long(edit found, capacity, edit searches, edit steps)
  if found.capacity < capacity { found.lengthened(capacity) } else { found }
}

// Grows a list until it has room to spare, reaches the capacity or is long.
fn grow_short(edit found: Shortlist, capacity: Int, edit searches: Searches, edit steps: Steps) {
  proved require is_on_the_way(found, searches.problem, capacity, found.limit)

  limit = copy found.limit
  var length: Length = found.capacity
  while found.is_full() and length < min(capacity, long_list) {
    invariant is_on_the_way(found, searches.problem, capacity, limit) and found.capacity == length

    length = min(length * list_growth, capacity)
    found = searches.take_turns(length, limit, edit steps)
  }
}

// Grows a long list until it has room to spare or reaches the capacity.
fn grow_long(edit found: Shortlist, capacity: Int, edit searches: Searches, edit steps: Steps) {
  proved require is_on_the_way(found, searches.problem, capacity, found.limit)

  limit = copy found.limit
  var length: Length = found.capacity
  while found.is_full() and length < capacity {
    invariant is_on_the_way(found, searches.problem, capacity, limit) and found.capacity == length

    length = min(length * list_growth, capacity)
    if likely_radius(found, length) is some(radius) {
      found = searches.take_turns(length, radius, edit steps)
      if found.is_full() {
        found = found.widened(limit)
        continue
      }
    }

    found = searches.take_turns(length, limit, edit steps)
  }
}

// Guesses a radius within the limit that holds this many entries and half as many again, from a
// long list that's finished. It supposes that their number goes by some power of how far behind the
// winner they are.
fn likely_radius(found: Shortlist, length: Int) -> Integer? {
  // These are as many times fewer than the list has as that is fewer than are wanted.
  fewer = found.listed(2 * found.size() * found.size() / (3 * length))
  best = fewer[0].squared_distance
  near = fewer[fewer.size - 1].squared_distance.sub(best)
  far = found.last().squared_distance.sub(best)
  radius = best.add(try far.mul(far).div_rounded(near, :ceiling))
  if found.limit is some(most) and radius.compare(most) >= 0 { none } else { radius }
}

// It's what `nearest` promises, except that it may be shorter.
spec fn is_on_the_way(found: Shortlist, problem: Problem, capacity: Int, limit: Integer?) -> Bool {
  found.capacity <= capacity
    and found.is_finished(problem, found.capacity, limit)
    and found.starts_simply_rounded()
}
