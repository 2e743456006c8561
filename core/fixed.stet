// Takes out the vectors whose low and high are equal, and puts their counts back afterwards. They
// leave nothing to choose, but they'd slow every step, and could make the *free* ones dependent.

import big { Integer }
import ./bounds { Bounds }
import ./exact
import ./problem { Problem }
import ./shortlist { Shortlist }

pub fn has_any(problem: Problem) -> Bool {
  problem.bounds.any(range => range.fixed_count() is not none)
}

// The problem for the free vectors alone, with the target moved to make up for the rest.
pub fn free_part(problem: Problem) -> Problem {
  free = free_positions(problem.bounds)
  reached = exact.combine(problem.vectors, fixed_counts(problem.bounds), problem.target.size)
  Problem.new(
    free.map(i => problem.vectors[i]),
    List.filled_by(reached.size, axis => problem.target[axis].sub(reached[axis])),
    problem.weights,
    free.map(i => problem.bounds[i]),
    free.map(i => problem.costs[i]),
  ) catch _ {
    panic("the parts still fit together")
  }
}

// Finishes a shortlist from a finished one for its free part.
pub fn put_back(found: Shortlist, edit shortlist: Shortlist) {
  bounds = copy shortlist.problem.bounds
  for entry in found.entries { shortlist.offer(with_fixed(entry.counts, bounds)) }

  if found.is_full() {
    last = with_fixed(found.entries[found.capacity - 1].counts, bounds)
    if not shortlist.is_full() or shortlist.entries[shortlist.capacity - 1].counts != last {
      panic("the fixed counts don't change the order")
    }
  }
}

// Turns a count for each free vector into a count for each vector.
fn with_fixed(counts: [Integer], bounds: [Bounds]) -> List<Integer> {
  var all = fixed_counts(bounds)
  for k, at in free_positions(bounds) { all[at] = counts[k] }
  all
}

fn free_positions(bounds: [Bounds]) -> List<Int> {
  List.filled_by(bounds.size, i => i).filter(i => bounds[i].fixed_count() is none)
}

// The free vectors get 0.
fn fixed_counts(bounds: [Bounds]) -> List<Integer> {
  bounds.map(range => Integer.from_int(range.fixed_count() else 0))
}
