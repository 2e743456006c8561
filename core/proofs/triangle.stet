part of triangle

pub spec data Stage { matrix: List<List<Int>> }

spec fn Stage.at(self, i: Int, j: Int) -> Int { item(@matrix.get(i) else [], j) }

spec fn is_half(half: [List<Integer>], size: Int) -> Bool {
  half.size == size and every i, row in half { row.size == i + 1 }
}

// The symmetric matrix that has this lower half.
spec fn stage_of(half: [List<Integer>]) -> Stage {
  opaque

  claim is_square(result, half.size)
  claim if is_half(half, half.size) {
    every i in 0..half.size {
      every j in 0..half.size { result.at(i, j) == half[max(i, j)][min(i, j)].value() }
    }
  }

  Stage {
    matrix: range_list(0, half.size)
      .map(i => range_list(0, half.size).map(j => item(values(half[max(i, j)]), min(i, j)))),
  }
}

spec fn is_square(stage: Stage, size: Int) -> Bool {
  stage.matrix.size == size and every row in stage.matrix { row.size == size }
}

// The rows and columns below this level are all zeros.
spec fn is_cleared(stage: Stage, level: Int) -> Bool {
  every i in 0..stage.matrix.size {
    every j in 0..stage.matrix.size {
      if i < level or j < level { stage.at(i, j) == 0 }
    }
  }
}

spec fn is_step(
  before: Stage,
  after: Stage,
  column: [Int],
  level: Int,
  below: Int,
  volume: Int,
) -> Bool {
  opaque

  size = before.matrix.size
  after.matrix.size == size
    and volume == item(column, level)
    and (every i in 0..level { item(column, i) == 0 })
    and every i in 0..size {
      every j in 0..size {
        after.at(i, j) * below == before.at(i, j) * volume - item(column, i) * item(column, j)
      }
    }
}

spec fn are_stages(
  stages: [Stage],
  matrix: [List<Int>],
  volumes: [Int],
  columns: [List<Int>],
) -> Bool {
  stages.size == columns.size + 1
    and volumes.size == stages.size
    and stages[0].matrix == matrix
    and volumes[0] == 1
    and (every volume in volumes { volume > 0 })
    and (every stage in stages { stage.matrix.size == matrix.size })
    and is_cleared(stages[columns.size], columns.size)
    and every level, column in columns {
      is_step(stages[level], stages[level + 1], column, level, volumes[level], volumes[level + 1])
    }
}

proof fn stages_grow(
  stages: [Stage],
  matrix: [List<Int>],
  volumes: [Int],
  columns: [List<Int>],
  next: Stage,
  column: [Int],
) {
  spec level = columns.size

  require are_stages(stages, matrix, volumes, columns),
    level < matrix.size,
    next.matrix.size == matrix.size
  require item(column, level) > 0, is_cleared(next, level + 1)
  require every i in 0..matrix.size {
    item(column, i) == stages[level].at(i, level) and item(column, i) == stages[level].at(level, i)
  }

  require every i in level + 1..matrix.size {
    every j in level + 1..matrix.size {
      next.at(i, j) * volumes[level]
        == stages[level].at(i, j) * item(column, level) - item(column, i) * item(column, j)
    }
  }

  claim are_stages(stages + [next], matrix, volumes + [item(column, level)], columns + [column])

  prove is_step(stages[level], next, column, level, volumes[level], item(column, level))
}

// Each stage leaves out one square.
proof fn step_takes_a_square(
  before: Stage,
  after: Stage,
  column: [Int],
  level: Int,
  below: Int,
  volume: Int,
  x: [Int],
) {
  spec size = before.matrix.size

  require is_step(before, after, column, level, below, volume)

  claim form(before.matrix, x, x) * volume
    == form(after.matrix, x, x) * below + squared(linear.dot(column, x, size))

  spec along = linear.dot(column, x, size)
  spec scaled = applied(before.matrix, x).map(product => product * volume)
  prove every i in 0..size {
    item(scaled, i) == below * item(applied(after.matrix, x), i) + along * item(column, i)
  } by {
    spec row = range_list(0, size).map(j => before.at(i, j) * volume)
    linear.dot_is_linear(row, below, after.matrix[i], item(column, i), column, x, size)
    linear.dot_is_linear(row, volume, before.matrix[i], 0, [], x, size)
  }

  linear.dot_is_linear(scaled, below, applied(after.matrix, x), along, column, x, size)
  linear.dot_is_linear(scaled, volume, applied(before.matrix, x), 0, [], x, size)
  linear.dot_commutes(x, applied(after.matrix, x), size)
}

// What's spent grows by one square from each level to the next one down.
pub proof fn Triangle.spent_grows(self, level: Int, counts: [Int]) {
  require 0 <= level < counts.size, counts.size == @gram.size()
  claim @spent(level, counts) * @volume(level + 1)
    == @spent(level + 1, counts) * @volume(level)
      + squared(counts[level] * @volume(level + 1) - @center_for(level, counts))

  spec column = values(@columns[level])
  spec x = lifted(counts, 1)
  step_takes_a_square(
    @stages[level],
    @stages[level + 1],
    column,
    level,
    @volume(level),
    @volume(level + 1),
    x,
  )
  dot_from(column, x, level, counts.size)
  prove range_list(level + 1, counts.size).sum(i => item(column, i) * item(x, i))
    == range_list(level + 1, counts.size).sum(i => item(column, i) * item(counts, i))
  prove linear.dot(column, x, counts.size + 1)
    == counts[level] * @volume(level + 1) - @center_for(level, counts)
}

proof fn dot_from(column: [Int], x: [Int], level: Int, size: Int) {
  require 0 <= level < size, every i in 0..level { item(column, i) == 0 }
  claim linear.dot(column, x, size)
    == item(column, level) * item(x, level)
      + range_list(level + 1, size).sum(i => item(column, i) * item(x, i))
  decreases size

  if size > level + 1 { dot_from(column, x, level, size - 1) }
}

// With every level open, only the leftover is spent.
pub proof fn Triangle.spent_at_top(self, counts: [Int], scale: Int) {
  require counts.size == @gram.size()
  claim @scaled_spent(counts.size, counts, scale) == @leftover.value() * squared(scale)

  spec last = @stages[counts.size].matrix
  spec x = lifted(counts, scale)
  prove every i, row in last { applied(last, x)[i] == item(row, counts.size) * -scale } by {
    linear.dot_with_one_term(row, x, last.size, counts.size)
  }

  linear.dot_with_one_term(applied(last, x), x, last.size, counts.size)
  linear.dot_commutes(applied(last, x), x, last.size)
}

// No lower level can take back what's spent.
pub proof fn Triangle.spent_is_floor(self, open: Int, counts: [Int]) {
  require 0 <= open <= counts.size, counts.size == @gram.size()
  claim @volume(open) > 0
    and @spent(open, counts) <= @gram.scaled_distance(counts, 1) * @volume(open)
  decreases open

  if open > 0 {
    @spent_is_floor(open - 1, counts)
    @spent_grows(open - 1, counts)
    mul_monotonic(
      @spent(open - 1, counts),
      @gram.scaled_distance(counts, 1) * @volume(open - 1),
      @volume(open),
    )
    prove @spent(open, counts) * @volume(open - 1)
      <= (@gram.scaled_distance(counts, 1) * @volume(open)) * @volume(open - 1)
  }
}

// Every volume is positive, so only counts of 0 land at the origin.
pub proof fn Triangle.only_zeros_are_idle(self, counts: [Int]) {
  require counts.size == @gram.size(), @gram.scaled_distance(counts, 0) == 0
  claim linear.is_zero(counts)

  @idle_from(0, counts)
}

proof fn Triangle.idle_from(self, level: Int, counts: [Int]) {
  spec left = @scaled_spent(level, counts, 0)

  require 0 <= level <= counts.size, counts.size == @gram.size()

  claim left >= 0
    and if left == 0 {
      every i in level..counts.size { counts[i] == 0 }
    }

  decreases counts.size - level

  if level == counts.size {
    @spent_at_top(counts, 0)
  } else {
    spec column = values(@columns[level])
    spec x = lifted(counts, 0)
    @idle_from(level + 1, counts)
    step_takes_a_square(
      @stages[level],
      @stages[level + 1],
      column,
      level,
      @volume(level),
      @volume(level + 1),
      x,
    )
    if left == 0 {
      prove @scaled_spent(level + 1, counts, 0) == 0 and linear.dot(column, x, x.size) == 0
      dot_from(column, x, level, x.size)
      prove range_list(level + 1, x.size).sum(i => item(column, i) * item(x, i)) == 0
    }
  }
}
