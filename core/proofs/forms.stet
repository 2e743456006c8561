part of forms

proof fn forms_give_back(moves: [List<Int>], rows: [List<Int>], chosen: [Int], counts: [Int]) {
  spec size = rows.size
  spec is_chosen = counts.size == size
    and every level, row in rows { item(chosen, level) == linear.dot(row, counts, size) }

  require are_inverse(moves, rows)

  claim if is_chosen { linear.combined(moves, chosen, size) == counts }

  if is_chosen {
    prove every i, count in counts { coordinate(moves, chosen, i) == count } by {
      spec changes = moves.map(move => item(move, i))
      prove gives_back(moves, rows, i)
      linear.dot_of_combined(rows, changes, counts, chosen, size)
      linear.dot_with_one_term(linear.combined(rows, changes, size), counts, size, i)
      prove linear.dot(changes, chosen, size) == coordinate(moves, chosen, i)
    }
  }
}
