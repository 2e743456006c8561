// Other coordinates for the counts. Any counts are so many of each *move*, and the *form* at the
// same level says how many: it's the dot product of the counts with that level's row.

import big { Integer }
import ./basis { Basis }
import ./bounds { Bounds }
import ./exact { rows_of, values }
import ./gram { Gram }
import ./leeway { Leeway }
import ./problem { Problem }
import ./region { Region }

pub type Forms {
  moves: List<List<Integer>>,
  pub readonly rows: List<List<Integer>>,
  // This many of the lowest levels were last fitted together.
  pub readonly fitted_levels: Size,
  // A probe needs this weight to hold a form to its value.
  pub readonly weight: Integer,
}

// The counts themselves.
pub fn Forms.plain(region: Region) -> Forms {
  units = exact.units(region.gram.size())
  Forms { moves: units, rows: units, fitted_levels: 0, weight: region.heavy_weight(units) }
}

pub fn Forms.size(self) -> Size { @rows.size }

// Reduces the lowest `open` moves until they're short beside the leeway, with the shortest lowest.
// The forms above them stay as they are.
pub fn Forms.fitted(self, open: Size, region: Region, leeway: Leeway) -> Forms {
  gram = Gram.of(leeway.added_to(region.problem)).recombined(@moves[..open])
  var basis = Basis.new(gram) catch _ { panic("each count has a coordinate of its own") }
  basis.reduce(List.filled(open, Bounds {}), :shortest_lowest)
  moves = basis.recipes.rows.map(recipe => exact.combine(@moves[..open], recipe, @size()))
    + @moves[open..]

  shares = exact.units(@size()).map(unit => moves_in(unit, moves))
  rows = List.filled_by(open, level => shares.map(share => share[level])) + @rows[open..]
  Forms { moves, rows, fitted_levels: open, weight: region.heavy_weight(moves) }
}

// How many of each move make these counts.
fn moves_in(counts: [Integer], moves: [List<Integer>]) -> List<Integer> {
  basis = Basis.new(Gram.of(Problem.new(moves, counts, [], []))) catch _ {
    panic("the moves reach every combination")
  }

  basis.real_answer().rounded()
}

// The counts whose forms have these values.
pub fn Forms.counts_for(self, chosen: [Integer]) -> List<Integer> {
  exact.combine(@moves, chosen, @size())
}
