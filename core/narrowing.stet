// Finds the nearest combinations of dependent vectors, and of independent ones that stall the
// sphere decoder. Millions of them can tie, so it doesn't visit ties one by one.
//
// Combinations are ordered by their *keys*: the distance, the cost, and then each count. A *rival*
// is one that could still earn a place on the shortlist. For each key in turn, this sweeps the
// region up to some value of that key. If the sweep finishes, every rival's key is above that
// value. If it finds too many, the last entry's key has come down to it. When the two sides meet,
// every rival ties with the last entry on that key, and the next key takes over.

part proofs/narrowing

import big { Integer }
import ./basis { Dependent }
import ./endless
import ./error { Error }
import ./exact { values }
import ./linear
import ./outward { Outward }
import ./problem { Problem }
import ./question { Combination, Question, item, wins_tie }
import ./region { Region, Side }
import ./shortlist { Shortlist }
import ./steps { Steps, TurnEnded }
import ./sweep
import ./triangle { agree_from }

// A sweep stops once it has found this many more than the shortlist holds. Any value is correct.
const spare_finds = 8

// A count's key holds the position of its vector.
type SortKey = distance | cost | count(Size)

fn keys_in_order(size: Size) -> List<SortKey> {
  claim result.size == size + 2 and every place, key in result { key.place() == place }

  [SortKey.distance, SortKey.cost] + List.filled_by(size, at => SortKey.count(at))
}

// Returns the nearest `capacity` combinations, or all of them if the bounds and the limit allow
// fewer.
pub fn nearest(
  problem: Problem,
  dependent: Dependent,
  capacity: Int,
  limit: Integer?,
  edit steps: Steps,
) -> Shortlist fails Error {
  proved require capacity >= 1
  claim if succeeds { result.is_finished(problem, capacity, limit) }
  claim steps.max_steps == old steps.max_steps
  claim fails :dependent(_) or problem.question().is_confined()
  claim succeeds or fails :dependent(_) or (fails :out_of_steps and steps.max_steps is not none)
  claim if fails :dependent(at) { problem.question().runs_on(at) }

  if endless.running_count(problem, dependent) is some(at) { fail :dependent(at) }

  start = problem.clamp(problem.vectors.map(_ => exact.zero()))
  var shortlist = Shortlist.new(problem, capacity, start, limit)

  // No other search can take over, so this turn has no end, and the list always gets finished.
  steps.start_turn(none)
  _ = run(edit shortlist, edit steps)
  shortlist
}

// Offers the shortlist every combination that could earn a place on it, or returns false if its
// turn ends first. The counts mustn't be able to run on.
pub fn run(edit shortlist: Shortlist, edit steps: Steps) -> Bool {
  claim shortlist.follows(old shortlist) and steps.max_steps == old steps.max_steps
  claim if succeeds and (result or old steps.turn_end is none) { shortlist.is_complete() }
  claim succeeds or (fails :out_of_steps and steps.max_steps is not none)

  finish(edit shortlist, edit steps) catch TurnEnded {} { return false }
  true
}

fn finish(edit shortlist: Shortlist, edit steps: Steps) {
  claim shortlist.follows(old shortlist) and steps.max_steps == old steps.max_steps
  claim if succeeds { shortlist.is_complete() }
  claim succeeds
    or (fails TurnEnded and steps.turn_end is not none)
    or (fails :out_of_steps and steps.max_steps is not none)

  problem = copy shortlist.problem
  var counts = copy shortlist.baseline.counts
  if not fill(edit counts, counts.size, edit shortlist, edit steps) { return }

  // If the limit stopped that, sweep all that's within it, until there's enough to fill the list.
  if shortlist.limit is some(radius) and not shortlist.is_full() {
    near = Region.new(problem, radius)
    var room = shortlist.capacity
    while not shortlist.is_full() {
      if sweep.run(near, room, edit shortlist, edit steps) { return }
      room *= 2
    }
  }

  var tied = List<Integer>()
  var region = Region.new(problem, last_key(shortlist, :distance, tied))
  spec filled = shortlist
  for place, key in keys_in_order(problem.vectors.size) {
    invariant shortlist.follows(filled)
      and steps.max_steps == old steps.max_steps
      and tied.size == place

    // Every rival is still in the region, and ties with the last entry on the keys so far.
    invariant holds_rivals(region, values(tied), shortlist)
      and last_has_keys(shortlist, values(tied))

    value = narrow(region, key, tied, edit shortlist, edit steps) else return
    region = constrained(region, key, :exactly, value)
    tied.push(value)
  }

  proof only_last_has_all_keys(shortlist, region, values(tied))
}

// Offers any choices of the first `open` counts, so as to have a last entry to beat. Returns true
// once the list is full or one is beyond the limit, or false if they've all been offered.
fn fill(edit counts: [Integer], open: Size, edit shortlist: Shortlist, edit steps: Steps) -> Bool {
  decreases open
  proved require open <= counts.size and counts.size == shortlist.problem.bounds.size
  claim shortlist.follows(old shortlist) and steps.max_steps == old steps.max_steps
  claim agree_from(open, values(counts), values(old counts))
  claim succeeds
    or (fails TurnEnded and steps.turn_end is not none)
    or (fails :out_of_steps and steps.max_steps is not none)
  claim if succeeds and result { shortlist.is_full() or shortlist.limit is not none }
  claim if succeeds and not result {
    every rival: Combination {
      if agree_from(open, rival.counts, values(old counts)) { shortlist.settles(rival.counts) }
    }
  }

  if open == 0 {
    shortlist.offer(counts)
    return shortlist.is_full() or shortlist.is_beyond_limit(counts)
  }

  var walk = Outward.new(exact.zero(), exact.one(), shortlist.problem.bounds[open - 1])
  while walk.next() is some(count) {
    invariant agree_from(open, values(counts), values(old counts))
    invariant every rival: Combination {
      if agree_from(open, rival.counts, values(old counts)) {
        walk.is_pending(item(rival.counts, open - 1)) or shortlist.settles(rival.counts)
      }
    }

    steps.spend()
    counts[open - 1] = count

    // allow(deep-input): It goes one call deeper for each vector.
    if fill(edit counts, open - 1, edit shortlist, edit steps) { return true }
  }

  false
}

// Returns the value that every rival has for this key, or none if there are no rivals left. `tied`
// has their values for the keys before it.
fn narrow(
  region: Region,
  key: SortKey,
  tied: [Integer],
  edit shortlist: Shortlist,
  edit steps: Steps,
) -> Integer? {
  proved require holds_rivals(region, values(tied), shortlist) and key.place() == tied.size
  claim shortlist.follows(old shortlist) and steps.max_steps == old steps.max_steps
  claim succeeds
    or (fails TurnEnded and steps.turn_end is not none)
    or (fails :out_of_steps and steps.max_steps is not none)
  claim if succeeds {
    if result is some(value) {
      last_has_keys(shortlist, values(tied) + [value.value()])
        and are_rivals_from(shortlist, key, value.value(), value.value())
    } else {
      shortlist.is_complete()
    }
  }

  var high = last_key(shortlist, key, tied)
  start = lowest(region, key, high, edit steps)
  var low = copy start, round = 0
  while low.compare(high) < 0 {
    invariant shortlist.follows(old shortlist) and steps.max_steps == old steps.max_steps
    invariant are_rivals_from(shortlist, key, low.value(), high.value())

    cut = next_cut(start, low, high, edit round)
    room = shortlist.size() + spare_finds
    if sweep.run(constrained(region, key, :at_most, cut), room, edit shortlist, edit steps) {
      low = cut.add_int(1)
    }

    high = last_key(shortlist, key, tied)
  }

  if low.compare(high) == 0 { low } else { none }
}

// Where to sweep up to next, from `low` to `high`. The last entry's key usually ends up close to
// `start`, so this first finds its scale. Then one sweep up to `high` finishes the search, unless
// there are many ties, and one just short of it finishes the key. Halving bounds the worst case.
fn next_cut(start: Integer, low: Integer, high: Integer, edit round: Int) -> Integer {
  (near, far) = (low.sub(start).add_int(1), high.sub(start).add_int(1))
  if far.compare(near.mul_int(2)) > 0 {
    return start.add(near.mul(far).magnitude.sqrt().to_integer()).sub_int(1)
  }

  round += 1
  match round % 3 {
    1 => high
    2 => high.sub_int(1)
    else => low.add(high).shr(1)
  }
}

// The least value of this key that real counts in the region can have, or a little less. Some have
// `high`.
fn lowest(region: Region, key: SortKey, high: Integer, edit steps: Steps) -> Integer {
  claim steps.max_steps == old steps.max_steps
  claim succeeds
    or (fails TurnEnded and steps.turn_end is not none)
    or (fails :out_of_steps and steps.max_steps is not none)
  claim if succeeds { is_above(region, key, result.value() - 1) }

  weight = region.heavy_weight(exact.units(region.gram.size()))
  var power = 0, outside = high.sub_int(1)
  while not is_past_edge(region, key, outside, weight, edit steps) {
    power += 1
    outside = high.sub(exact.one().shl(power))
  }

  for bit in reverse 0..max(power - 1, 0) {
    closer = outside.add(exact.one().shl(bit))
    if is_past_edge(region, key, closer, weight, edit steps) { outside = closer }
  }

  outside.add_int(1)
}

fn is_past_edge(
  region: Region,
  key: SortKey,
  most: Integer,
  weight: Integer,
  edit steps: Steps,
) -> Bool {
  claim steps.max_steps == old steps.max_steps
  claim succeeds
    or (fails TurnEnded and steps.turn_end is not none)
    or (fails :out_of_steps and steps.max_steps is not none)
  claim if succeeds and result { is_above(region, key, most.value()) }

  steps.spend()
  part = constrained(region, key, :at_most, most)
  part.is_emptied_by(part.probe(weight))
}

// The last entry's value for this key. Every rival ties with it on the keys before.
fn last_key(shortlist: Shortlist, key: SortKey, tied: [Integer]) -> Integer {
  proved require shortlist.entries.size == shortlist.capacity and key.place() == tied.size
  claim last_has_keys(shortlist, values(tied) + [result.value()])
  claim every rival: Combination {
    asked = shortlist.problem.question()
    if not shortlist.settles(rival.counts) and has_keys(asked, rival.counts, values(tied)) {
      key_of(asked, rival.counts, key) <= result.value()
    }
  } by {
    no_rival_is_behind(shortlist, key, values(tied), rival.counts)
  }

  last = shortlist.last()
  keys = [last.squared_distance, last.cost] + last.counts
  if keys[..tied.size] != tied { panic("only a rival can change the last entry") }
  keys[tied.size]
}

// A region has to be convex, so the distance and the cost are only ever constrained from above.
fn constrained(region: Region, key: SortKey, side: Side, value: Integer) -> Region {
  proved require side is not :at_least
  claim result.problem == region.problem and every rival: Combination {
    if region.has(rival.counts)
        and side.holds(key_of(region.problem.question(), rival.counts, key), value.value()) {
      result.has(rival.counts)
    }
  }

  match key {
    :distance => region.with_radius(value)
    :cost => region.with_budget(value)
    :count(at) => {
      row = exact.unit(region.gram.size(), at)
      prove every rival: Combination {
        if region.has(rival.counts) {
          linear.dot(values(row), rival.counts, rival.counts.size) == item(rival.counts, at)
        }
      } by {
        linear.dot_with_one_term(values(row), rival.counts, rival.counts.size, at)
      }

      region.constrained(row, side, value)
    }
  }
}
