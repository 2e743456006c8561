// Splits the squared distance into one square for each level, which depends only on the counts from
// that level up. It's what lets the search drop a branch.
//
// The basis has the same numbers, and updates them as it reduces the vectors. They're worked out
// afresh here, and proved, so a slip in the reduction can make the search slow but not wrong.

part proofs/triangle

import big { Integer }
import ./exact { rows_of, values }
import ./gram { Gram, lifted }
import ./linear { applied, form }
import ./question { Combination, Question, item }

pub type Triangle {
  pub readonly gram: Gram,
  // volumes[k] is the squared volume that the lowest k vectors span.
  pub readonly volumes: List<Integer>,
  // For each level, how much each vector and the target hold of its orthogonal part, times
  // volumes[level + 1].
  columns: List<List<Integer>>,
  // The squared distance that no real combination can make up, times the last volume.
  pub readonly leftover: Integer,
  // What's left of the products once each number of levels has been taken out.
  stages: ProofOnly<List<Stage>>,
}
  claim @columns.size == @gram.size() and @volumes.size == @gram.size() + 1
  claim are_stages(@stages, @gram.matrix(), values(@volumes), rows_of(@columns))
  claim @leftover.value() == @stages[@gram.size()].at(@gram.size(), @gram.size())

// The vectors have to be independent. This is Bareiss's elimination, on the lower half alone.
pub fn Triangle.of(take gram: Gram) -> Triangle {
  claim result.gram == old gram

  size = gram.size()
  var half = List.filled_by(size + 1, i => copy gram.products[i][..=i])
  var volumes: List<Integer> = [exact.one()], columns = List<List<Integer>>()
  spec var stages: List<Stage> = [stage_of(half)]
  for level in 0..size {
    invariant is_half(half, size + 1) and columns.size == level and volumes.size == level + 1
    invariant are_stages(stages, gram.matrix(), values(volumes), rows_of(columns))
    invariant stages[level] == stage_of(half)

    column = List.filled_by(size + 1, i => half[max(i, level)][min(i, level)])
    if exact.sign(column[level]) <= 0 { panic("the vectors are independent") }

    next = without_level(half, column, level, volumes[level])
    proof stages_grow(
      stages,
      gram.matrix(),
      values(volumes),
      rows_of(columns),
      stage_of(next),
      values(column),
    )
    spec stages = stages + [stage_of(next)]
    half = next
    volumes.push(column[level])
    columns.push(column)
  }

  Triangle { gram, volumes, columns, leftover: half[size][size], stages: proof_only(stages) }
}

// Panics unless the vectors are independent.
pub fn check_independent(gram: Gram) {
  claim every asked: Question {
    if gram.measures(asked) { asked.is_independent() }
  }

  _triangle = Triangle.of(gram)
  prove every idle: Combination {
    if idle.counts.size == gram.size() and gram.scaled_distance(idle.counts, 0) == 0 {
      linear.is_zero(idle.counts)
    }
  } by {
    if idle.counts.size == gram.size() and gram.scaled_distance(idle.counts, 0) == 0 {
      _triangle.only_zeros_are_idle(idle.counts)
    }
  }
}

// Takes a level's orthogonal part out of every product, which leaves zeros in its own column.
fn without_level(
  half: [List<Integer>],
  column: [Integer],
  level: Size,
  volume_below: Integer,
) -> List<List<Integer>> {
  proved require is_half(half, column.size) and level < column.size
  claim is_half(result, column.size)
  claim every i, row in result {
    every j, cell in row {
      if j <= level {
        cell.value() == 0
      } else {
        cell.value() * volume_below.value()
          == half[i][j].value() * column[level].value() - column[i].value() * column[j].value()
      }
    }
  }

  List.filled_by(half.size, i => List.filled_by(i + 1, j => {
    if j <= level { return exact.zero() }
    exact.divide(half[i][j].mul(column[level]).sub(column[i].mul(column[j])), volume_below)
  }))
}

// The best real count for this level, given the counts above it, times volumes[level + 1].
pub fn Triangle.center(self, level: Size, counts: [Integer]) -> Integer {
  require level < counts.size, counts.size == @gram.size()
  claim every other: Combination {
    if agree_from(level + 1, other.counts, values(counts)) {
      result.value() == @center_for(level, other.counts)
    }
  }

  column = @columns[level]
  var center = copy column[counts.size]
  for above in level + 1..counts.size {
    invariant center.value()
      == item(values(column), counts.size)
        - range_list(level + 1, above).sum(i => item(values(column), i) * item(values(counts), i))

    center = center.sub(column[above].mul(counts[above]))
  }

  center
}

// What's spent for the levels below this one, once it has this count.
pub fn Triangle.spent_with(
  self,
  level: Size,
  count: Integer,
  center: Integer,
  spent: Integer,
) -> Integer {
  require level < @gram.size()
  claim result.value() * @volume(level + 1)
    == spent.value() * @volume(level) + squared(count.value() * @volume(level + 1) - center.value())

  miss = count.mul(@volumes[level + 1]).sub(center)
  exact.divide(spent.mul(@volumes[level]).add(miss.mul(miss)), @volumes[level + 1])
}

// The claims above are written in terms of these definitions.

pub spec fn squared(number: Int) -> Int { number * number }

pub spec fn agree_from(level: Int, a: [Int], b: [Int]) -> Bool {
  a.size == b.size and every i in level..a.size { item(a, i) == item(b, i) }
}

pub spec fn Triangle.volume(self, level: Int) -> Int { item(values(@volumes), level) }

pub spec fn Triangle.center_for(self, level: Int, counts: [Int]) -> Int {
  opaque

  column = rows_of(@columns).get(level) else []
  item(column, counts.size)
    - range_list(level + 1, counts.size).sum(i => item(column, i) * item(counts, i))
}

// The squared distance that the lowest `open` levels can't make up, times the volume that they
// span.
pub spec fn Triangle.spent(self, open: Int, counts: [Int]) -> Int { @scaled_spent(open, counts, 1) }

pub spec fn Triangle.scaled_spent(self, open: Int, counts: [Int], scale: Int) -> Int {
  opaque

  stage = @stages.get(open) else return 0
  form(stage.matrix, lifted(counts, scale), lifted(counts, scale))
}
