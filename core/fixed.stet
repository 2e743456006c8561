// Takes out the vectors whose low and high are equal, and puts their counts back afterwards. They
// leave nothing to choose, but they'd slow every step, and could make the *free* ones dependent.

part proofs/fixed

import big { Integer }
import ./bounds { Bounds }
import ./exact { values }
import ./linear { dot }
import ./problem { Problem }
import ./question { Combination, Question, coordinate, item, wins_tie }
import ./shortlist { Shortlist }

pub fn has_any(problem: Problem) -> Bool {
  problem.bounds.any(range => range.fixed_count() is not none)
}

// The problem for the free vectors alone, with the target moved to make up for the rest.
pub fn free_part(problem: Problem) -> Problem {
  claim is_free_part(result.question(), problem.question())

  free = free_positions(problem.bounds)
  reached = exact.combine(problem.vectors, fixed_counts(problem.bounds), problem.target.size)
  Problem.new(
    free.map(i => problem.vectors[i]),
    List.filled_by(reached.size, axis => problem.target[axis].sub(reached[axis])),
    problem.weights,
    free.map(i => problem.bounds[i]),
    free.map(i => problem.costs[i]),
  ) catch _ {
    panic("the parts still fit together")
  }
}

// Finishes a shortlist from a finished one for its free part.
pub fn put_back(found: Shortlist, edit shortlist: Shortlist) {
  proved require is_free_part(found.problem.question(), shortlist.problem.question())
  proved require found.is_complete() and found.limit == shortlist.limit
  claim shortlist.follows(old shortlist) and shortlist.is_complete()

  bounds = copy shortlist.problem.bounds
  for i, entry in found.listed() {
    // Each entry so far has been offered, with the fixed counts put back.
    invariant every done in found.entries[..i] { has_offered(values(done.counts), shortlist) }

    counts = with_fixed(entry.counts, bounds)
    spec whole = Combination { counts: values(counts) }
    prove extends(whole.counts, values(entry.counts), shortlist.problem.question())
    shortlist.offer(counts)
  }

  if found.is_full() {
    last = with_fixed(found.last().counts, bounds)
    if not shortlist.is_full() or shortlist.last().counts != last {
      panic("the fixed counts don't change the order")
    }
  }

  prove every rival: Combination { shortlist.settles(rival.counts) } by {
    rival_is_settled(found, shortlist, rival.counts)
  }
}

// Turns a count for each free vector into a count for each vector.
fn with_fixed(counts: [Integer], bounds: [Bounds]) -> List<Integer> {
  proved require counts.size == places(bounds, bounds.size).size
  claim result.size == bounds.size and free_items(values(result), bounds) == values(counts)
  claim has_fixed(values(result), fixed_items(bounds), 1, bounds)

  var all = fixed_counts(bounds)
  free = free_positions(bounds)
  for k, at in free {
    invariant all.size == bounds.size and has_fixed(values(all), fixed_items(bounds), 1, bounds)
    invariant every done in 0..k { all[free[done]] == counts[done] }

    all[at] = counts[k]
  }

  all
}

fn free_positions(bounds: [Bounds]) -> List<Int> {
  claim result == places(bounds, bounds.size)

  var free = List<Int>()
  for i, range in bounds {
    if range.fixed_count() is none { free.push(i) }
  }

  free
}

// The free vectors get 0.
fn fixed_counts(bounds: [Bounds]) -> List<Integer> {
  claim values(result) == fixed_items(bounds)

  bounds.map(range => Integer.from_int(range.fixed_count() else 0))
}
