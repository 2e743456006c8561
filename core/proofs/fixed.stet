// Why taking out the fixed vectors changes no answer.

part of fixed

spec fn is_fixed(range: Bounds) -> Bool { range.low is not none and range.low == range.high }

// The positions of the free vectors among the first few.
spec fn places(bounds: [Bounds], size: Int) -> List<Int> {
  decreases size
  claim every at in result {
    0 <= at < min(size, bounds.size) and not is_fixed(bounds[at])
  }

  claim every i in 0..min(size, bounds.size) { is_fixed(bounds[i]) or result.has(i) }
  claim every j in 0..result.size {
    every i in 0..j { result[i] < result[j] }
  }

  if size <= 0 { return [] }
  if size > bounds.size or is_fixed(bounds[size - 1]) { return places(bounds, size - 1) }
  places(bounds, size - 1) + [size - 1]
}

// The numbers that go with the free vectors.
spec fn free_items(numbers: [Int], bounds: [Bounds]) -> List<Int> {
  places(bounds, bounds.size).map(at => item(numbers, at))
}

spec fn fixed_items(bounds: [Bounds]) -> List<Int> {
  bounds.map(range => if is_fixed(range) { range.low else 0 } else { 0 })
}

// Each fixed vector's number is `scale` times its base.
spec fn has_fixed(numbers: [Int], base: [Int], scale: Int, bounds: [Bounds]) -> Bool {
  every i, range in bounds {
    if is_fixed(range) { item(numbers, i) == scale * item(base, i) } else { item(base, i) == 0 }
  }
}

pub spec fn is_free_part(free: Question, asked: Question) -> Bool {
  kept = places(asked.bounds, asked.bounds.size)
  asked.is_well_formed()
    and free.is_well_formed()
    and free.weights == asked.weights
    and free.vectors.size == kept.size
    and (every k, at in kept {
      free.vectors[k] == asked.vectors[at]
        and free.bounds[k] == asked.bounds[at]
        and free.costs[k] == asked.costs[at]
    })
    and every axis, x in asked.target {
      free.target[axis] == x - coordinate(asked.vectors, fixed_items(asked.bounds), axis)
    }
}

proof fn dot_splits(a: [Int], b: [Int], base: [Int], scale: Int, bounds: [Bounds], size: Int) {
  decreases size
  require has_fixed(a, base, scale, bounds), 0 <= size <= bounds.size
  claim dot(a, b, size)
    == places(bounds, size).sum(at => item(a, at) * item(b, at)) + scale * dot(base, b, size)

  if size > 0 { dot_splits(a, b, base, scale, bounds, size - 1) }
}

proof fn free_dot(a: [Int], b: [Int], base: [Int], scale: Int, bounds: [Bounds]) {
  spec kept = places(bounds, bounds.size)

  require has_fixed(a, base, scale, bounds)

  claim dot(a, b, bounds.size)
    == dot(free_items(a, bounds), free_items(b, bounds), kept.size)
      + scale * dot(base, b, bounds.size)

  dot_splits(a, b, base, scale, bounds, bounds.size)
  prove kept.map(at => item(a, at) * item(b, at)) == range_list(0, kept.size)
    .map(k => item(free_items(a, bounds), k) * item(free_items(b, bounds), k))
}

// A scale of 1 is for counts, and 0 is for a change to them.
proof fn same_distance(free: Question, asked: Question, counts: [Int], scale: Int) {
  spec few = free_items(counts, asked.bounds)

  require is_free_part(free, asked),
    has_fixed(counts, fixed_items(asked.bounds), scale, asked.bounds)

  claim free.scaled_distance(few, scale) == asked.scaled_distance(counts, scale)

  prove every axis in 0..asked.target.size {
    free.weighted_miss(few, scale, axis) == asked.weighted_miss(counts, scale, axis)
  } by {
    same_miss(free, asked, counts, scale, axis)
  }
}

proof fn same_miss(free: Question, asked: Question, counts: [Int], scale: Int, axis: Int) {
  spec few = free_items(counts, asked.bounds)

  require is_free_part(free, asked),
    has_fixed(counts, fixed_items(asked.bounds), scale, asked.bounds)
  require 0 <= axis < asked.target.size

  claim coordinate(free.vectors, few, axis) - scale * item(free.target, axis)
    == coordinate(asked.vectors, counts, axis) - scale * item(asked.target, axis)

  spec column = asked.vectors.map(vector => item(vector, axis))
  free_dot(counts, column, fixed_items(asked.bounds), scale, asked.bounds)
  coordinate_is_dot(asked.vectors, counts, column, axis)
  coordinate_is_dot(asked.vectors, fixed_items(asked.bounds), column, axis)
  coordinate_is_dot(free.vectors, few, free_items(column, asked.bounds), axis)
}

proof fn coordinate_is_dot(vectors: [List<Int>], counts: [Int], column: [Int], axis: Int) {
  require every k, vector in vectors { item(column, k) == item(vector, axis) }
  claim coordinate(vectors, counts, axis) == dot(counts, column, vectors.size)
}

spec fn sizes(counts: [Int]) -> List<Int> { counts.map(count => count.abs()) }

proof fn cost_is_dot(asked: Question, counts: [Int], their_sizes: [Int]) {
  require every i in 0..asked.costs.size { item(their_sizes, i) == item(counts, i).abs() }
  claim asked.cost(counts) == dot(their_sizes, asked.costs, asked.costs.size)
}

// The fixed vectors add the same to the cost of every combination.
proof fn same_keys(free: Question, asked: Question, counts: [Int]) {
  spec few = free_items(counts, asked.bounds)
  spec base = sizes(fixed_items(asked.bounds))

  require is_free_part(free, asked), asked.allows(counts)

  claim free.allows(few), free.distance(few) == asked.distance(counts)
  claim free.cost(few) + dot(base, asked.costs, asked.bounds.size) == asked.cost(counts)

  same_distance(free, asked, counts, 1)
  free_dot(sizes(counts), asked.costs, base, 1, asked.bounds)
  prove free_items(asked.costs, asked.bounds) == free.costs
  cost_is_dot(asked, counts, sizes(counts))
  cost_is_dot(free, few, free_items(sizes(counts), asked.bounds))
}

// Allowed combinations only differ in their free counts.
proof fn same_ties(asked: Question, a: [Int], b: [Int]) {
  spec kept = places(asked.bounds, asked.bounds.size)
  spec few_a = free_items(a, asked.bounds)
  spec few_b = free_items(b, asked.bounds)

  require asked.allows(a), asked.allows(b)

  claim if few_a == few_b { a == b }
  claim if wins_tie(few_a, few_b) { wins_tie(a, b) }

  prove every k in 0..=kept.size {
    if every i in 0..k { few_a[i] == few_b[i] } {
      every at in 0..(kept.get(k) else a.size) { a[at] == b[at] }
    }
  }
}

spec fn extends(counts: [Int], few: [Int], asked: Question) -> Bool {
  asked.allows(counts) and free_items(counts, asked.bounds) == few
}

spec fn has_offered(few: [Int], shortlist: Shortlist) -> Bool {
  any whole: Combination {
    extends(whole.counts, few, shortlist.problem.question()) and shortlist.settles(whole.counts)
  }
}

// A rival's free counts are on the finished list, and so it was offered, or they're beyond the
// limit, or it's behind both lists.
proof fn rival_is_settled(found: Shortlist, shortlist: Shortlist, rival: [Int]) {
  spec asked = shortlist.problem.question()
  spec free = found.problem.question()

  require is_free_part(free, asked), found.is_complete(), found.limit == shortlist.limit
  require every entry in found.entries { has_offered(values(entry.counts), shortlist) }
  require if found.is_full() {
    shortlist.is_full() and extends(shortlist.last_counts(), found.last_counts(), asked)
  }

  claim shortlist.settles(rival)

  if asked.allows(rival) {
    spec few = Combination { counts: free_items(rival, asked.bounds) }
    same_keys(free, asked, rival)
    prove found.settles(few.counts)
    prove every whole: Combination {
      if extends(whole.counts, few.counts, asked) { whole.counts == rival }
    } by {
      if extends(whole.counts, few.counts, asked) { same_ties(asked, whole.counts, rival) }
    }

    if found.is_full() {
      same_keys(free, asked, shortlist.last_counts())
      same_ties(asked, shortlist.last_counts(), rival)
    }
  }
}

// A change that can be repeated for ever leaves the fixed counts alone.
pub proof fn stays_confined(free: Question, asked: Question) {
  require is_free_part(free, asked)
  claim if free.is_confined() { asked.is_confined() }

  prove every change: Combination {
    if free.is_confined() and asked.is_endless(change.counts) {
      every at in 0..asked.bounds.size { item(change.counts, at) == 0 }
    }
  } by {
    if free.is_confined() and asked.is_endless(change.counts) {
      spec few = Combination { counts: free_items(change.counts, asked.bounds) }
      same_distance(free, asked, change.counts, 0)
      prove every k in 0..few.counts.size { not free.runs_on(k) and item(few.counts, k) == 0 }
    }
  }
}
