// Finds the nearest combinations of dependent vectors. Millions of them can tie, so it doesn't
// visit ties one by one.
//
// Combinations are ordered by their *keys*: the distance, the cost, and then each count. A *rival*
// is one that could still earn a place on the shortlist. For each key in turn, this sweeps the
// region up to some value of that key. If the sweep finishes, every rival's key is above that
// value. If it finds too many, the last entry's key has come down to it. When the two sides meet,
// every rival ties with the last entry on that key, and the next key takes over.

import big { Integer }
import ./basis { Dependent }
import ./endless
import ./error { Error }
import ./exact { values }
import ./outward { Outward }
import ./problem { Problem }
import ./question { Combination, Question, item }
import ./region { Region, Side }
import ./shortlist { Entry, Shortlist }
import ./steps { Steps }
import ./sweep

// A sweep stops once it has found this many more than the shortlist holds. Any value is correct.
const spare_finds = 8

// Returns the nearest `capacity` combinations, or all of them if the bounds allow fewer.
pub fn nearest(problem: Problem, dependent: Dependent, capacity: Int, max_steps: Int?) -> Shortlist
    fails Error {
  proved require capacity >= 1

  if endless.running_count(problem, dependent) is some(at) { fail :dependent(at) }

  var counts = problem.clamp(problem.vectors.map(_ => exact.zero()))
  var shortlist = Shortlist.new(problem, capacity, counts), steps = Steps.new(max_steps)
  if not fill(edit counts, counts.size, edit shortlist, edit steps) { return shortlist }

  var region = Region.new(problem, last_key(shortlist, 0))
  for key in 0..problem.vectors.size + 2 {
    tied = narrow(region, key, edit shortlist, edit steps) else break
    region = limited(region, key, :exactly, tied)
  }

  shortlist
}

// Offers any choices of the first `open` counts, so as to have a last entry to beat. Returns true
// once the list is full, or false if they've all been offered.
fn fill(edit counts: [Integer], open: Size, edit shortlist: Shortlist, edit steps: Steps) -> Bool {
  decreases open

  if open == 0 {
    shortlist.offer(counts)
    return shortlist.entries.size == shortlist.capacity
  }

  var walk = Outward.new(exact.zero(), exact.one(), shortlist.problem.bounds[open - 1])
  while walk.next() is some(count) {
    steps.spend()
    counts[open - 1] = count

    // allow(deep-input): It goes one call deeper for each vector.
    if fill(edit counts, open - 1, edit shortlist, edit steps) { return true }
  }

  false
}

// Returns the value that every rival has for this key, or none if there are no rivals left.
fn narrow(region: Region, key: Size, edit shortlist: Shortlist, edit steps: Steps) -> Integer? {
  var high = last_key(shortlist, key)
  start = lowest(region, key, high, edit steps)
  var low = copy start, round = 0
  while low.compare(high) < 0 {
    cut = next_cut(start, low, high, edit round)
    room = shortlist.entries.size + spare_finds
    if sweep.run(limited(region, key, :at_most, cut), room, edit shortlist, edit steps) {
      low = cut.add_int(1)
    }

    high = last_key(shortlist, key)
  }

  if low == high { low } else { none }
}

// Where to sweep up to next, from `low` to `high`. The last entry's key usually ends up close to
// `start`, so this first finds its scale. Then one sweep up to `high` finishes the search, unless
// there are many ties, and one just short of it finishes the key. Halving bounds the worst case.
fn next_cut(start: Integer, low: Integer, high: Integer, edit round: Int) -> Integer {
  (near, far) = (low.sub(start).add_int(1), high.sub(start).add_int(1))
  if far.compare(near.mul_int(2)) > 0 {
    return start.add(near.mul(far).magnitude.sqrt().to_integer()).sub_int(1)
  }

  round += 1
  match round % 3 {
    1 => high
    2 => high.sub_int(1)
    else => low.add(high).shr(1)
  }
}

// The least value of this key that real counts in the region can have, or a little less. Some have
// `high`.
fn lowest(region: Region, key: Size, high: Integer, edit steps: Steps) -> Integer {
  weight = region.heavy_weight(exact.units(region.gram.size()))
  var power = 0
  while not is_past_edge(region, key, high.sub(exact.one().shl(power)), weight, edit steps) {
    power += 1
  }

  var outside = high.sub(exact.one().shl(power))
  for bit in reverse 0..max(power - 1, 0) {
    closer = outside.add(exact.one().shl(bit))
    if is_past_edge(region, key, closer, weight, edit steps) { outside = closer }
  }

  outside.add_int(1)
}

fn is_past_edge(
  region: Region,
  key: Size,
  most: Integer,
  weight: Integer,
  edit steps: Steps,
) -> Bool {
  steps.spend()
  part = limited(region, key, :at_most, most)
  part.is_emptied_by(part.probe(weight))
}

fn last_key(shortlist: Shortlist, key: Size) -> Integer {
  last = shortlist.entries[shortlist.entries.size - 1]
  match key {
    0 => last.squared_distance
    1 => last.cost
    else => last.counts[key - 2]
  }
}

// A region has to be convex, so the distance and the cost only ever get an upper limit.
fn limited(region: Region, key: Size, side: Side, value: Integer) -> Region {
  if key >= 2 {
    return region.limited(exact.unit(region.gram.size(), key - 2), side, value)
  }

  var part = copy region
  if key == 0 { part.radius = value } else { part.budget = value }
  part
}
