// Other coordinates for the counts. Any counts are so many of each *move*, and the *form* at the
// same level says how many: it's the dot product of the counts with that level's row.

part proofs/forms

import big { Integer }
import ./basis { Basis }
import ./bounds { Bounds }
import ./exact { rows_of, values }
import ./gram { Gram }
import ./leeway { Leeway }
import ./linear
import ./problem { Problem }
import ./question { Combination, coordinate, item }
import ./region { Region }

// Forms are too coarse for this many times less slack than they were fitted to. Any value over 1 is
// correct.
const grazing = 64

pub type Forms {
  moves: List<List<Integer>>,
  pub readonly rows: List<List<Integer>>,
  // This many of the lowest levels were last fitted together.
  pub readonly fitted_levels: Size,
  // What they were fitted to, if they have been.
  pub readonly leeway: Leeway?,
  // A probe needs this weight to hold a form to its value.
  pub readonly weight: Integer,
}
  claim every move in @moves { move.size == @rows.size }
  claim are_inverse(rows_of(@moves), rows_of(@rows))

fn Forms.new(
  take moves: List<List<Integer>>,
  take rows: List<List<Integer>>,
  fitted_levels: Size,
  take leeway: Leeway?,
  region: Region,
) -> Forms {
  require moves.size == rows.size, moves.all(move => move.size == rows.size)

  for i in 0..rows.size {
    invariant every done in 0..i { gives_back(rows_of(moves), rows_of(rows), done) }

    made = exact.combine(rows, moves.map(move => move[i]), rows.size)
    if made != exact.unit(rows.size, i) { panic("the forms don't undo the moves") }
  }

  Forms { weight: region.heavy_weight(moves), moves, rows, fitted_levels, leeway }
}

// The counts themselves.
pub fn Forms.plain(region: Region) -> Forms {
  claim result.size() == region.problem.vectors.size

  units = exact.units(region.gram.size())
  Forms.new(units, units, 0, none, region)
}

pub fn Forms.size(self) -> Size { @rows.size }

// Reduces the lowest `open` moves until they're short beside the leeway, with the shortest lowest.
// The forms above them stay as they are.
pub fn Forms.fitted(self, open: Size, region: Region, leeway: Leeway) -> Forms {
  require region.problem.vectors.size == @size()
  claim result.size() == @size()
    and every level in open..@size() { result.rows[level] == @rows[level] }

  padded = Gram.of(leeway.added_to(region.problem))
  var basis = Basis.new(padded.recombined(@moves[..open])) catch _ {
    panic("each count has a coordinate of its own")
  }

  basis.reduce(List.filled(open, Bounds {}), :shortest_lowest)
  moves = basis.recipes.rows.map(recipe => exact.combine(@moves[..open], recipe, @size()))
    + @moves[open..]

  shares = exact.units(@size()).map(unit => moves_in(unit, moves))
  rows = List.filled_by(open, level => shares.map(share => share[level])) + @rows[open..]
  Forms.new(moves, rows, open, leeway, region)
}

// Whether the lowest `open` moves were fitted to far more slack than this. That doesn't matter if
// they all leave the landing point as it is.
pub fn Forms.are_too_coarse(self, open: Size, region: Region, slack: Integer) -> Bool {
  require region.problem.vectors.size == @size()

  fitted = @leeway else return false
  if slack.mul_int(grazing).compare(fitted.slack) >= 0 { return false }

  products = region.gram.recombined(@moves[..open]).products
  List.filled_by(open, i => i).any(i => not products[i][i].is_zero())
}

// How many of each move make these counts.
fn moves_in(counts: [Integer], moves: [List<Integer>]) -> List<Integer> {
  basis = Basis.new(Gram.of(Problem.new(moves, counts, [], []))) catch _ {
    panic("the moves reach every combination")
  }

  basis.real_answer().rounded()
}

// The counts whose forms have these values.
pub fn Forms.counts_for(self, chosen: [Integer]) -> List<Integer> {
  claim every given: Combination {
    if given.counts.size == @size()
        and every level, value in chosen { @value(level, given.counts) == value.value() } {
      values(result) == given.counts
    }
  } by {
    forms_give_back(rows_of(@moves), rows_of(@rows), values(chosen), given.counts)
  }

  exact.combine(@moves, chosen, @size())
}

// The claims above are written in terms of these definitions.

pub spec fn Forms.value(self, level: Int, counts: [Int]) -> Int {
  linear.dot(rows_of(@rows).get(level) else [], counts, counts.size)
}

spec fn are_inverse(moves: [List<Int>], rows: [List<Int>]) -> Bool {
  moves.size == rows.size and every i in 0..rows.size { gives_back(moves, rows, i) }
}

// The rows, each multiplied by how far its move changes count i, add up to the row for that count.
spec fn gives_back(moves: [List<Int>], rows: [List<Int>], i: Int) -> Bool {
  opaque

  every axis, x in linear.combined(rows, moves.map(move => item(move, i)), rows.size) {
    x == if axis == i { 1 } else { 0 }
  }
}
