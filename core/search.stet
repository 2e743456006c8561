// The sphere decoder, in the order of Schnorr and Euchner. It chooses a count for each level from
// the top down. Each choice adds to the distance a part that no lower level can take back, so a
// branch is dropped as soon as it leaves the shortlist's radius.
//
// That test is cheap, but it supposes that the lower levels can make up all the rest. If their
// bounds stop them, as when the target is out of reach, it drops almost nothing. So a branch that
// takes long is started again with a costly test that knows the bounds.

import big { Integer }
import ./basis { Basis }
import ./bounds { Bounds }
import ./exact
import ./gram { Gram }
import ./outward { Outward }
import ./real_counts { RealCounts }
import ./recipes { Recipes }
import ./relaxation { Relaxation }
import ./shortlist { Shortlist }
import ./steps { Steps }
import ./triangle { Triangle }

// Offers the shortlist every combination that could earn a place on it. The products and the basis
// are those of the shortlist's problem.
pub fn run(gram: Gram, take basis: Basis, edit shortlist: Shortlist, edit steps: Steps) {
  claim steps.limit == old steps.limit
  claim succeeds or (fails :out_of_steps and steps.limit is not none)

  basis.reduce(shortlist.problem.bounds)
  var search = Search {
    recipes: basis.recipes,
    triangle: Triangle.of(gram.recombined(basis.recipes.rows)),
    bounds: basis.recipes.origins.map(origin => shortlist.problem.bounds[origin]),
    counts: List.filled(basis.size(), exact.zero()),
    steps,
  }

  search.explore(basis.size(), search.triangle.leftover, edit shortlist)
  steps = search.steps
}

// The products, the bounds and the counts are in the order of the levels.
type Search {
  recipes: Recipes,
  triangle: Triangle,
  bounds: List<Bounds>,
  counts: List<Integer>,
  steps: Steps,
}
  claim every range in @bounds { not range.allows_nothing() }

// Tries the counts of the lowest `open` levels, with those above them as they are now. `spent` is
// the squared distance that the open levels can't make up, times the volume that they span.
fn Search.explore(edit self, open: Size, spent: Integer, edit shortlist: Shortlist) {
  decreases open
  claim @steps.limit == old @steps.limit
  claim succeeds or (fails :out_of_steps and @steps.limit is not none)

  if @explore_quickly(open, spent, @deadline(open), edit shortlist) { return }

  level = open - 1
  center = @triangle.center(level, @counts)
  best = @relaxation(open).counts
  var walk = Outward.new(best.numerators[level], best.denominator, @bounds[level])
  while walk.next() is some(count) {
    @steps.advance()
    @counts[level] = count

    // The floor is convex in this count, so it only rises from here on the side that it slopes up
    // to.
    if @slope_if_ruled_out(level, shortlist) is some(slope) {
      walk.skip_uphill(slope)
    } else {
      // allow(deep-input): It goes one call deeper for each vector.
      @explore(level, @triangle.spent_with(level, count, center, spent), edit shortlist)
    }
  }
}

// Does the same by the cheap test alone. Returns false if the steps reached the deadline first.
fn Search.explore_quickly(
  edit self,
  open: Size,
  spent: Integer,
  deadline: Int?,
  edit shortlist: Shortlist,
) -> Bool {
  decreases open
  claim @steps.limit == old @steps.limit
  claim succeeds or (fails :out_of_steps and @steps.limit is not none)

  if open == 0 {
    shortlist.offer(@recipes.given_counts(@counts))
    return true
  }

  level = open - 1
  center = @triangle.center(level, @counts)
  for count in Outward.new(center, @triangle.volumes[open], @bounds[level]) {
    if deadline is some(last) and @steps.taken >= last { return false }
    @steps.advance()

    // The remaining counts are at least as far from the center, so they're out of reach too.
    spent_below = @triangle.spent_with(level, count, center, spent)
    if shortlist.rules_out(spent_below, @triangle.volumes[level]) { break }

    @counts[level] = count

    // allow(deep-input): It goes one call deeper for each vector.
    if not @explore_quickly(level, spent_below, deadline, edit shortlist) { return false }
  }

  true
}

// The step at which to give up on the cheap test, which is when it has cost about as much as a few
// relaxations. There's none if no lower level has bounds, since the two tests then agree.
fn Search.deadline(self, open: Size) -> Int? {
  if @bounds.first_items(max(open - 1, 0)).all(range => range.is_open()) { return none }
  @steps.taken + open * open * open
}

// If this level's count leaves the levels below it no way to earn a place, returns the sign of the
// floor's slope there.
fn Search.slope_if_ruled_out(self, level: Size, shortlist: Shortlist) -> Int? {
  Relaxation { counts: best, leftover } = @relaxation(level)
  if not shortlist.rules_out(leftover, best.denominator) { return none }

  // The relaxation isn't proved, so no branch is dropped on its word alone.
  held = @counts[level..].map(count => count.mul(best.denominator))
  real = RealCounts { numerators: best.numerators + held, denominator: best.denominator }
  floor =
    @triangle.gram.floor_at(real, @bounds[..level]) else panic("the relaxation isn't the lowest")
  if not shortlist.rules_out(floor.distance, real.denominator.mul(real.denominator)) {
    panic("the relaxation's distance is wrong")
  }

  floor.slope
}

// The best that real counts can do at the open levels, within their bounds.
fn Search.relaxation(self, open: Size) -> Relaxation {
  fixed = List<Integer?>.filled_by(@counts.size, level => if level < open {
    none
  } else {
    @counts[level]
  })

  Relaxation.new(@triangle.gram.fixing(fixed), @bounds[..open])
}
