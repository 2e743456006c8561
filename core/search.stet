// The sphere decoder, in the order of Schnorr and Euchner. It chooses a count for each level from
// the top down. Each choice adds to the distance a part that no lower level can take back, so a
// branch is dropped as soon as it leaves the shortlist's radius.

import big { Integer }
import ./basis { Basis }
import ./bounds { Bounds }
import ./exact
import ./gram { Gram }
import ./outward { Outward }
import ./problem { Problem }
import ./shortlist { Shortlist }

// Returns the nearest `capacity` combinations, or all of them if the bounds allow fewer.
pub fn nearest(problem: Problem, capacity: Int) -> Shortlist {
  proved require capacity >= 1
  claim if succeeds { result.problem == problem and result.capacity == capacity }

  basis = Basis.new(Gram.of(problem))
  var shortlist = Shortlist.new(problem, capacity, problem.clamp(basis.real_answer().rounded()))
  var search = Search.new(basis, problem.bounds)
  search.explore(basis.size(), basis.leftover, edit shortlist)
  shortlist
}

// The bounds and the counts are in the order of the levels.
type Search { basis: Basis, bounds: List<Bounds>, counts: List<Integer> }

fn Search.new(take basis: Basis, given_bounds: [Bounds]) -> Search {
  basis.reduce(given_bounds)
  Search {
    bounds: basis.origins.map(origin => given_bounds[origin]),
    counts: List.filled(basis.size(), exact.zero()),
    basis,
  }
}

// Tries the counts of the lowest `open` levels, with those above them as they are now. `spent` is
// the squared distance that the open levels can't make up, times the volume that they span.
fn Search.explore(edit self, open: Size, spent: Integer, edit shortlist: Shortlist) {
  decreases open
  claim shortlist.problem == old shortlist.problem and shortlist.capacity == old shortlist.capacity

  if open == 0 {
    shortlist.offer(@basis.given_counts(@counts))
    return
  }

  level = open - 1
  center = @center(level)
  carried = spent.mul(@basis.volumes[level])
  for count in Outward.new(center, @basis.volumes[open], @bounds[level]) {
    miss = count.mul(@basis.volumes[open]).sub(center)
    spent_below = exact.quotient(carried.add(miss.mul(miss)), @basis.volumes[open])

    // The remaining counts are at least as far from the center, so they're out of reach too.
    if shortlist.rules_out(spent_below, @basis.volumes[level]) { return }

    @counts[level] = count

    // allow(deep-input): It goes one call deeper for each vector.
    @explore(level, spent_below, edit shortlist)
  }
}

// The best real count for this level, given the counts above it, times volumes[level + 1].
fn Search.center(self, level: Int) -> Integer {
  size = @basis.size()
  var center = copy @basis.shares[size][level]
  for above in level + 1..size {
    center = center.sub(@basis.shares[above][level].mul(@counts[above]))
  }

  center
}
