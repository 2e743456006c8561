// Vectors with bounds can't be reduced, so a generous bound that changes no answer could still make
// the search a million times slower. Such bounds are left out at first, and put back if an answer
// breaks them. The nearest combinations under looser bounds are also the nearest under the real
// ones, so long as they all keep to the real ones.

import big { Integer }
import ./bounds { Bounds }
import ./exact { values }
import ./problem { Problem }
import ./shortlist { Shortlist }

// A bound that's nearer than this to the best real count is likely to matter. Any value is correct.
const least_room = 8

// Opens the bounds that leave room on both sides of the best real count, for a list of this length.
pub fn open_roomy(bounds: [Bounds], best: [Integer], length: Int) -> List<Bounds> {
  claim are_looser(result, bounds)

  // With less room than that length, leaving out a bound could turn a few combinations into a great
  // many.
  room = max(least_room, length)
  List.filled_by(bounds.size, i => {
    is_roomy = bounds[i].has(best[i].sub_int(room)) and bounds[i].has(best[i].add_int(room))
    if is_roomy { Bounds {} } else { bounds[i] }
  })
}

// The first count that's out of bounds in the nearest entry that has one.
pub fn broken_bound(problem: Problem, found: Shortlist) -> Int? {
  proved require found.problem.bounds.size == problem.bounds.size
  claim if result is none {
    every entry in found.entries { problem.question().allows(values(entry.counts)) }
  }

  for entry in found.listed() {
    for i, count in entry.counts {
      if not problem.bounds[i].has(count) { return i }
    }
  }

  none
}

// Bounds are only ever left out, so no allowed combination is hidden from the search.
pub spec fn are_looser(bounds: [Bounds], real: [Bounds]) -> Bool {
  bounds.size == real.size and every i, range in bounds { range == real[i] or range == Bounds {} }
}
