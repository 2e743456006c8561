// Lenstra, Lenstra and Lovász's reduction, in whole numbers. Nearly parallel vectors have tiny
// orthogonal parts, which leave the search a huge number of counts to try. This replaces them with
// short vectors that reach the same points.

part of basis

// The search starts at the top level. Putting the shortest orthogonal parts lowest usually leaves
// it the fewest counts to try, but supposes that bounds won't keep those levels from doing their
// part. The last order is for a problem whose only wide bounds are those of twins.
pub type Order = shortest_lowest | bounded_on_top | twins_lowest

// The vectors start out in order of this, with the least lowest. Only a lower vector is subtracted,
// so those without bounds go below the rest. But twins go lowest of all, since that takes their
// heavy coordinates out of the others' orthogonal parts.
table tier(order: Order, width: Width) -> Int {
  :twins_lowest | :wide => 0
  _             | :open => 1
  _             | _     => 2
}

// Subtracting one vector from another changes the count of the one that's subtracted, and no other.
// So only vectors without bounds are subtracted, and the bounded counts keep their meaning.
pub fn Basis.reduce(edit self, bounds: [Bounds], order: Order) {
  claim @size() == (old self).size()
  claim if (old self).recipes.mixed.size == 0 { @recipes.respects(bounds) }

  tiers = bounds.map(range => tier(order, range.width()))
  @sort_by_tier(tiers)

  var level = 1
  while level < @size() {
    for lower in reverse 0..level {
      if bounds[@recipes.origins[lower]].is_open() { @shorten(level, lower) }
    }

    may_swap = order is :shortest_lowest or not @is_in_a_higher_tier(level, tiers)

    // Each swap takes at least 1% off a volume, which is a positive whole number, so this ends.
    volume = @volume_if_swapped(level)
    if may_swap and volume.mul_int(100).compare(@volumes[level].mul_int(99)) < 0 {
      @swap_down(level, volume)
      level = max(level - 1, 1)
    } else {
      level += 1
    }
  }
}

fn Basis.is_in_a_higher_tier(self, level: Int, tiers: [Int]) -> Bool {
  tiers[@recipes.origins[level]] > tiers[@recipes.origins[level - 1]]
}

fn Basis.sort_by_tier(edit self, tiers: [Int]) {
  for start in 1..@size() {
    for level in reverse 1..start + 1 {
      if tiers[@recipes.origins[level]] >= tiers[@recipes.origins[level - 1]] { break }
      @swap_down(level, @volume_if_swapped(level))
    }
  }
}

// Subtracts the multiple of a lower vector that leaves the least of its orthogonal part.
fn Basis.shorten(edit self, level: Int, lower: Int) {
  times = exact.nearest(@shares[level][lower], @volumes[lower + 1]).neg()
  if times.is_zero() { return }

  @shares[level][lower] = @shares[level][lower].add(@volumes[lower + 1].mul(times))
  @shares.edit_two(
    level,
    lower,
    (row, other) => exact.add_multiple(edit row[..lower], other, times),
  )
  @recipes.add(level, lower, times)
}

// What volumes[level] would be if this level's vector changed places with the one below it.
fn Basis.volume_if_swapped(self, level: Int) -> Integer {
  share = @shares[level][level - 1]
  exact.quotient(
    @volumes[level - 1].mul(@volumes[level + 1]).add(share.mul(share)),
    @volumes[level],
  )
}

fn Basis.swap_down(edit self, level: Int, take new_volume: Integer) {
  below = level - 1
  @recipes.swap(level, below)

  // The two vectors trade their shares of the lower levels. The share between them stays the same.
  share = @shares[level].remove(below)
  @shares.swap(level, below)
  @shares[level].push(share)

  for edit row in @shares[level + 1..] {
    (upper, lower) = (row[level], row[below])
    row[level] =
      exact.quotient(@volumes[level + 1].mul(lower).sub(share.mul(upper)), @volumes[level])
    row[below] =
      exact.quotient(new_volume.mul(upper).add(share.mul(row[level])), @volumes[level + 1])
  }

  @volumes[level] = new_volume
}
