// Finds every combination in a region, in the manner of Lenstra. It cuts the region into slices on
// which some linear form of the counts has a whole value, cuts those by the next form, and so on
// until only one combination is left. A slice with no real counts in it is dropped.
//
// The forms come from reducing the vectors to suit the region's shape, so that it's cut first where
// it's thinnest. That's why the time depends little on how large the counts are.

import big { Integer }
import ./basis { Basis }
import ./bounds { Bounds }
import ./exact { rows_of, values }
import ./gram { Gram }
import ./leeway { Leeway }
import ./linear
import ./outward { Outward }
import ./problem { Problem }
import ./question { Combination, item }
import ./region { Probe, Region, Side }
import ./shortlist { Shortlist }
import ./steps { Steps }

// Offers the shortlist every combination in the region, whose counts mustn't be able to run on.
// Returns false if it stopped because there were more than `most`.
pub fn run(region: Region, most: Int, edit shortlist: Shortlist, edit steps: Steps) -> Bool {
  claim shortlist.follows(old shortlist) and steps.limit == old steps.limit
  claim if succeeds and result { is_swept(region, shortlist) }
  claim succeeds or (fails :out_of_steps and steps.limit is not none)

  steps.spend()
  probe = region.probe(region.plain_weight())
  if region.is_emptied_by(probe) { return true }

  forms = Forms.new(reduced_moves(region, probe, edit steps))
  var sweep = Sweep {
    weight: region.heavy_weight(forms.moves),
    chosen: List.filled(forms.moves.size, exact.zero()),
    room: most,
  }

  sweep.explore(forms, forms.moves.size, region, probe, edit shortlist, edit steps)
}

// Changes to the counts that are short beside the region's size, with the shortest first.
fn reduced_moves(region: Region, probe: Probe, edit steps: Steps) -> List<List<Integer>> {
  padded = Leeway.within(region, probe, edit steps).added_to(region.problem)
  var basis = Basis.new(Gram.of(padded)) catch _ { panic("each count has a coordinate of its own") }
  basis.reduce(List.filled(basis.size(), Bounds {}), :shortest_lowest)
  basis.recipes.rows
}

// Any counts are so many of each move, and its row's dot product with them says how many.
type Forms { moves: List<List<Integer>>, rows: List<List<Integer>> }

fn Forms.new(take moves: List<List<Integer>>) -> Forms {
  size = moves.size
  shares = List.filled_by(size, i => real_answer(moves, exact.unit(size, i)))
  rows = List.filled_by(size, level => shares.map(share => share[level]))
  Forms { moves, rows }
}

fn real_answer(moves: [List<Integer>], target: [Integer]) -> List<Integer> {
  basis = Basis.new(Gram.of(Problem.new(moves, target, [], []))) catch _ {
    panic("the moves reach every combination")
  }

  basis.real_answer().rounded()
}

// `chosen` has the value of each level's form, and `room` is how many more combinations to offer.
type Sweep { weight: Integer, chosen: List<Integer>, room: Int }

// Sweeps a slice in which only the lowest `open` forms can vary. The probe is in the slice.
fn Sweep.explore(
  edit self,
  forms: Forms,
  open: Size,
  slice: Region,
  probe: Probe,
  edit shortlist: Shortlist,
  edit steps: Steps,
) -> Bool {
  decreases open

  if open == 0 {
    shortlist.offer(exact.combine(forms.moves, @chosen, @chosen.size))
    @room -= 1
    return @room >= 0
  }

  level = open - 1
  row = forms.rows[level]
  center = exact.dot(row, probe.counts.numerators)
  var walk = Outward.new(center, probe.counts.denominator, Bounds {})
  while walk.next() is some(value) {
    steps.spend()
    thinner = slice.limited(row, :exactly, value)
    inner = thinner.probe(@weight, probe.pins)

    // The slice is convex, so if this value is past its edge, so are all that lie beyond.
    is_above = exact.sign(inner.pulls[slice.limits.size]) < 0
    beyond = slice.limited(row, if is_above { :at_least } else { :at_most }, value)
    if beyond.is_emptied_by(inner) {
      walk.skip_uphill(if is_above { 1 } else { -1 })
    } else {
      @chosen[level] = value

      // allow(deep-input): It goes one call deeper for each vector.
      if not @explore(forms, level, thinner, inner, edit shortlist, edit steps) { return false }
    }
  }

  true
}

pub spec fn is_swept(region: Region, shortlist: Shortlist) -> Bool {
  every rival: Combination {
    if region.has(rival.counts) { shortlist.settles(rival.counts) }
  }
}
