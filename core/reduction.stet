// Lenstra, Lenstra and Lovász's reduction, in whole numbers. Nearly parallel vectors have tiny
// orthogonal parts, which leave the search a huge number of counts to try. This replaces them with
// short vectors that reach the same points.

part of basis

// The search starts at the top level. Putting the shortest orthogonal parts lowest usually leaves
// it the fewest counts to try, but supposes that bounds won't keep those levels from doing their
// part.
pub type Order = shortest_lowest | bounded_on_top

// Subtracting one vector from another changes the count of the one that's subtracted, and no other.
// So only vectors without bounds are subtracted, and the bounded counts keep their meaning.
pub fn Basis.reduce(edit self, bounds: [Bounds], order: Order) {
  claim @size() == (old self).size()
  claim if (old self).recipes.mixed.size == 0 { @recipes.respects(bounds) }

  @lower_unbounded(bounds)

  var level = 1
  while level < @size() {
    for lower in reverse 0..level {
      if @is_open(lower, bounds) { @shorten(level, lower) }
    }

    may_swap =
      order is :shortest_lowest or @is_open(level, bounds) or not @is_open(level - 1, bounds)

    // Each swap takes at least 1% off a volume, which is a positive whole number, so this ends.
    volume = @volume_if_swapped(level)
    if may_swap and volume.mul_int(100).compare(@volumes[level].mul_int(99)) < 0 {
      @swap_down(level, volume)
      level = max(level - 1, 1)
    } else {
      level += 1
    }
  }
}

fn Basis.is_open(self, level: Int, bounds: [Bounds]) -> Bool {
  bounds[@recipes.origins[level]].is_open()
}

// Moves the vectors without bounds below the others, since only a lower vector is subtracted.
fn Basis.lower_unbounded(edit self, bounds: [Bounds]) {
  var lowered = 0
  for start in 0..@size() {
    if not @is_open(start, bounds) { continue }
    for level in reverse lowered + 1..start + 1 { @swap_down(level, @volume_if_swapped(level)) }
    lowered += 1
  }
}

// Subtracts the multiple of a lower vector that leaves the least of its orthogonal part.
fn Basis.shorten(edit self, level: Int, lower: Int) {
  times = exact.nearest(@shares[level][lower], @volumes[lower + 1]).neg()
  if times.is_zero() { return }

  @shares[level][lower] = @shares[level][lower].add(@volumes[lower + 1].mul(times))
  @shares.edit_two(
    level,
    lower,
    (row, other) => exact.add_multiple(edit row[..lower], other, times),
  )
  @recipes.add(level, lower, times)
}

// What volumes[level] would be if this level's vector changed places with the one below it.
fn Basis.volume_if_swapped(self, level: Int) -> Integer {
  share = @shares[level][level - 1]
  exact.quotient(
    @volumes[level - 1].mul(@volumes[level + 1]).add(share.mul(share)),
    @volumes[level],
  )
}

fn Basis.swap_down(edit self, level: Int, take new_volume: Integer) {
  below = level - 1
  @recipes.swap(level, below)

  // The two vectors trade their shares of the lower levels. The share between them stays the same.
  share = @shares[level].remove(below)
  @shares.swap(level, below)
  @shares[level].push(share)

  for edit row in @shares[level + 1..] {
    (upper, lower) = (row[level], row[below])
    row[level] =
      exact.quotient(@volumes[level + 1].mul(lower).sub(share.mul(upper)), @volumes[level])
    row[below] =
      exact.quotient(new_volume.mul(upper).add(share.mul(row[level])), @volumes[level + 1])
  }

  @volumes[level] = new_volume
}
