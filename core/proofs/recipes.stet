part of recipes

proof fn units_reach(rows: [List<Int>], origins: [Int], given: Combination) {
  require origins.size == rows.size,
    given.counts.size == rows.size,
    every i, origin in origins { origin == i }
  require every i, row in rows {
    every axis in 0..rows.size {
      item(row, axis) == if axis == i { 1 } else { 0 }
    }
  }

  claim has_way(rows, origins, [], given.counts)

  prove every axis, count in given.counts { coordinate(rows, given.counts, axis) == count } by {
    sum_differs_at(
      range_list(0, rows.size),
      axis,
      k => item(given.counts, k) * item(rows[k], axis),
      _ => 0,
    )
  }
}

proof fn swap_reaches(
  rows: [List<Int>],
  origins: [Int],
  new_rows: [List<Int>],
  new_origins: [Int],
  mixed: [Int],
  a: Int,
  b: Int,
  given: [Int],
) {
  require 0 <= a < rows.size, 0 <= b < rows.size, origins.size == rows.size
  require new_rows == rows.with_item_at(a, rows[b]).with_item_at(b, rows[a])
  require new_origins == origins.with_item_at(a, origins[b]).with_item_at(b, origins[a])
  require has_way(rows, origins, mixed, given)
  claim has_way(new_rows, new_origins, mixed, given)

  prove every way: Combination {
    if is_way(rows, origins, mixed, way.counts, given) {
      has_way(new_rows, new_origins, mixed, given)
    }
  } by {
    spec next = Combination {
      counts: way.counts.with_item_at(a, way.counts[b]).with_item_at(b, way.counts[a]),
    }

    same_point(rows, way.counts, new_rows, next.counts, a, b)
  }
}

proof fn sum_reaches(
  rows: [List<Int>],
  new_rows: [List<Int>],
  origins: [Int],
  mixed: [Int],
  level: Int,
  source: Int,
  times: Int,
  given: [Int],
) {
  require 0 <= source < level < rows.size, origins.size == rows.size, new_rows.size == rows.size
  require every i, row in rows { i == level or new_rows[i] == row }
  require every axis in 0..rows.size {
    item(new_rows[level], axis) == item(rows[level], axis) + times * item(rows[source], axis)
  }

  require has_way(rows, origins, mixed, given)
  claim has_way(new_rows, origins, mixed + [origins[source]], given)

  prove every way: Combination {
    if is_way(rows, origins, mixed, way.counts, given) {
      has_way(new_rows, origins, mixed + [origins[source]], given)
    }
  } by {
    spec next = Combination {
      counts: way.counts.with_item_at(source, way.counts[source] - times * way.counts[level]),
    }

    same_point(rows, way.counts, new_rows, next.counts, level, source)
  }
}

// If two levels change, and together still add the same, then the combination is the same.
proof fn same_point(
  rows: [List<Int>],
  counts: [Int],
  new_rows: [List<Int>],
  new_counts: [Int],
  a: Int,
  b: Int,
) {
  require 0 <= a < rows.size, 0 <= b < rows.size, new_rows.size == rows.size
  require every i, row in rows {
    i == a or i == b or (new_rows[i] == row and item(new_counts, i) == item(counts, i))
  }

  require every axis in 0..rows.size {
    item(counts, a) * item(rows[a], axis) + item(counts, b) * item(rows[b], axis)
      == item(new_counts, a) * item(new_rows[a], axis)
        + item(new_counts, b) * item(new_rows[b], axis)
  }

  claim linear.combined(new_rows, new_counts, rows.size) == linear.combined(rows, counts, rows.size)

  prove every axis in 0..rows.size {
    coordinate(rows, counts, axis) == coordinate(new_rows, new_counts, axis)
  } by {
    spec before = range_list(0, rows.size).map(k => item(counts, k) * item(rows[k], axis))
    spec after = range_list(0, rows.size).map(k => item(new_counts, k) * item(new_rows[k], axis))
    prove after == before.with_item_at(a, after[a]).with_item_at(b, after[b])
    prove after.sum() == before.sum()
  }
}
