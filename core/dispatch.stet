// Sends a problem to the search that suits it: solver.stet if its vectors are independent, and
// narrowing.stet if they aren't. Any fixed vectors are taken out first.

import big { Integer }
import ./basis { Dependent }
import ./error { Error }
import ./exact
import ./fixed
import ./narrowing
import ./problem { Problem }
import ./rounding
import ./shortlist { Shortlist }
import ./solver
import ./steps { Steps }

// If the vectors are independent, the list's baseline is the simply rounded answer.
pub data Found { shortlist: Shortlist, is_independent: Bool }

// Finds the nearest `capacity` combinations, or all of them if the bounds and the limit allow
// fewer.
pub fn nearest(problem: Problem, capacity: Int, limit: Integer?, edit steps: Steps) -> Found
    fails Error {
  proved require capacity >= 1
  claim if succeeds {
    result.shortlist.is_finished(problem, capacity, limit)
      and result.is_independent == problem.question().is_independent()
      and if result.is_independent { result.shortlist.starts_simply_rounded() }
  }

  claim steps.max_steps == old steps.max_steps
  claim fails :dependent(_) or problem.question().is_confined()
  claim succeeds or fails :dependent(_) or (fails :out_of_steps and steps.max_steps is not none)
  claim if fails :dependent(at) { problem.question().runs_on(at) }

  if not fixed.has_any(problem) { return search_as_given(problem, capacity, limit, edit steps) }

  free = fixed.free_part(problem)
  proof fixed.stays_confined(free.question(), problem.question())

  // A refusal takes no steps, so it can be made again. Which vector it names depends on them all.
  found = search_as_given(free, capacity, limit, edit steps) catch :dependent(_) {
    return search_as_given(problem, capacity, limit, edit steps)
  }

  // The fixed vectors have their part in the real answer, and in whether there is one.
  simple = rounding.simply_rounded(problem)
  start = simple else problem.clamp(problem.vectors.map(_ => exact.zero()))
  var shortlist = Shortlist.new(problem, capacity, start, limit)
  fixed.put_back(found.shortlist, edit shortlist)
  Found { shortlist, is_independent: simple is not none }
}

// Takes no vector out.
fn search_as_given(problem: Problem, capacity: Int, limit: Integer?, edit steps: Steps) -> Found
    fails Error {
  proved require capacity >= 1

  shortlist = solver.nearest(problem, capacity, limit, edit steps) catch Dependent(dependent) {
    return Found {
      shortlist: narrowing.nearest(problem, dependent, capacity, limit, edit steps),
      is_independent: false,
    }
  }

  Found { shortlist, is_independent: true }
}
