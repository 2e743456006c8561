// The sphere decoder, in the order of Schnorr and Euchner. It chooses a count for each level from
// the top down. Each choice adds to the distance a part that no lower level can take back, so a
// branch is dropped as soon as it leaves the shortlist's radius.
//
// That test is cheap, but it supposes that the lower levels can make up all the rest. If their
// bounds stop them, as when the target is out of reach, it drops almost nothing. So a branch that
// takes long is started again with a costly test that knows the bounds.

part proofs/search

import big { Integer }
import ./basis { Basis, Order }
import ./bounds { Bounds }
import ./exact { values }
import ./gram { Gram }
import ./linear
import ./outward { Outward }
import ./question { Combination, Question, item }
import ./real_counts { RealCounts }
import ./recipes { Recipes }
import ./relaxation { Relaxation }
import ./shortlist { Shortlist }
import ./steps { Steps, TurnEnded }
import ./triangle { Triangle, agree_from }

// Offers the shortlist every combination that could earn a place on it, or returns false if its
// turn ends first. The products and the basis are those of the shortlist's problem.
pub fn run(
  gram: Gram,
  take basis: Basis,
  order: Order,
  edit shortlist: Shortlist,
  edit steps: Steps,
) -> Bool {
  proved require gram.measures(shortlist.problem.question())
  proved require basis.size() == gram.size() and basis.recipes.mixed.size == 0
  claim shortlist.follows(old shortlist) and steps.max_steps == old steps.max_steps
  claim shortlist.problem.question().is_independent()
  claim if succeeds and result { shortlist.is_complete() }
  claim succeeds or (fails :out_of_steps and steps.max_steps is not none)

  basis.reduce(shortlist.problem.bounds, order)
  levels = Levels {
    recipes: basis.recipes,
    triangle: Triangle.of(gram.recombined(basis.recipes.rows)),
    bounds: basis.recipes.origins.map(origin => shortlist.problem.bounds[origin]),
  }

  var search = Search { counts: List.filled(basis.size(), exact.zero()), steps }
  spec start = values(search.counts)
  proof levels.show_independent(gram, shortlist.problem.question())
  proof levels.begins(gram, shortlist.problem.question(), start)
  spent = levels.triangle.leftover
  search.explore(levels, basis.size(), spent, edit shortlist) catch TurnEnded {} {
    steps = search.steps
    return false
  }

  proof levels.ends(start, shortlist)
  steps = search.steps
  true
}

// The problem as the search sees it, with a vector and its bounds for each level.
type Levels { recipes: Recipes, triangle: Triangle, bounds: List<Bounds> }
  claim @recipes.rows.size == @bounds.size and @triangle.gram.size() == @bounds.size
  claim every range in @bounds { not range.allows_nothing() }

// The counts are in the order of the levels.
type Search { counts: List<Integer>, steps: Steps }

// Tries the counts of the lowest `open` levels, with those above them as they are now. `spent` is
// the squared distance that the open levels can't make up, times the volume that they span.
fn Search.explore(
  edit self,
  levels: Levels,
  open: Size,
  spent: Integer,
  edit shortlist: Shortlist,
) {
  decreases open
  proved require levels.describe(shortlist.problem.question())
  proved require levels.has_spent(@branch(open), spent.value())
  claim @stays_in(old self, open) and shortlist.follows(old shortlist)
  claim if succeeds { levels.is_done((old self).branch(open), shortlist) }
  claim succeeds or fails TurnEnded or (fails :out_of_steps and @steps.max_steps is not none)

  spec branch = @branch(open)
  if @explore_quickly(levels, open, spent, @deadline(levels, open), edit shortlist) { return }

  level = open - 1
  center = levels.triangle.center(level, @counts)
  best = @relaxation(levels, open).counts
  var walk = Outward.new(best.numerators[level], best.denominator, levels.bounds[level])
  while walk.next() is some(count) {
    invariant @stays_in(old self, open) and shortlist.follows(old shortlist)
    invariant levels.is_done_but(branch, walk, shortlist)

    @steps.spend(shortlist.size() * @counts.size)
    @counts[level] = count

    // The floor is convex in this count, so it only rises from here on the side that it slopes up
    // to.
    if @slope_if_ruled_out(levels, level, shortlist) is some(slope) {
      walk.skip_uphill(slope)
    } else {
      spent_below = levels.triangle.spent_with(level, count, center, spent)
      proof levels.descends(
        branch,
        @branch(level),
        center.value(),
        spent.value(),
        spent_below.value(),
      )

      // allow(deep-input): It goes one call deeper for each vector.
      @explore(levels, level, spent_below, edit shortlist)
    }
  }
}

// Does the same by the cheap test alone. Returns false if the steps reached the deadline first.
fn Search.explore_quickly(
  edit self,
  levels: Levels,
  open: Size,
  spent: Integer,
  deadline: Int?,
  edit shortlist: Shortlist,
) -> Bool {
  decreases open
  proved require levels.describe(shortlist.problem.question())
  proved require levels.has_spent(@branch(open), spent.value())
  claim @stays_in(old self, open) and shortlist.follows(old shortlist)
  claim if succeeds and result { levels.is_done((old self).branch(open), shortlist) }
  claim succeeds or fails TurnEnded or (fails :out_of_steps and @steps.max_steps is not none)

  spec branch = @branch(open)
  if open == 0 {
    shortlist.offer(levels.recipes.given_counts(@counts))
    return true
  }

  level = open - 1
  center = levels.triangle.center(level, @counts)
  var walk = Outward.new(center, levels.triangle.volumes[open], levels.bounds[level])
  while walk.next() is some(count) {
    invariant @stays_in(old self, open) and shortlist.follows(old shortlist)
    invariant walk.is_around(center.value(), levels.triangle.volume(open))
    invariant levels.is_done_but(branch, walk, shortlist)

    if deadline is some(last) and @steps.taken >= last { return false }
    @steps.spend(shortlist.size() * @counts.size)

    // The remaining counts are at least as far from the center, so they're out of reach too.
    spent_below = levels.triangle.spent_with(level, count, center, spent)
    if shortlist.rules_out(spent_below, levels.triangle.volumes[level]) {
      prove every way: Combination {
        if levels.leads_to(branch, way.counts)
            and (way.counts[level] == count.value() or walk.is_pending(way.counts[level])) {
          levels.settles(way.counts, shortlist)
        }
      } by {
        levels.farther_is_worse(
          shortlist.problem.question(),
          branch,
          walk,
          center.value(),
          spent.value(),
          count.value(),
          spent_below.value(),
          way.counts,
        )
      }

      return true
    }

    @counts[level] = count
    proof levels.descends(
      branch,
      @branch(level),
      center.value(),
      spent.value(),
      spent_below.value(),
    )

    // allow(deep-input): It goes one call deeper for each vector.
    if not @explore_quickly(levels, level, spent_below, deadline, edit shortlist) { return false }
  }

  true
}

// The step at which to give up on the cheap test, which is when it has cost about as much as a few
// relaxations. There's none if no lower level has bounds, since the two tests then agree.
fn Search.deadline(self, levels: Levels, open: Size) -> Int? {
  if levels.bounds.first_items(max(open - 1, 0)).all(range => range.is_open()) { return none }
  @steps.taken + open * open * open
}

// If this level's count leaves the levels below it no way to earn a place, returns the sign of the
// floor's slope there.
fn Search.slope_if_ruled_out(self, levels: Levels, level: Size, shortlist: Shortlist) -> Int? {
  proved require levels.describe(shortlist.problem.question()) and level < @counts.size
  claim if result is some(slope) { levels.is_done_uphill(@branch(level + 1), slope, shortlist) }

  Relaxation { counts: best, leftover } = @relaxation(levels, level)
  if not shortlist.rules_out(leftover, best.denominator) { return none }

  // The relaxation isn't proved, so no branch is dropped on its word alone.
  held = @counts[level..].map(count => count.mul(best.denominator))
  real = RealCounts { numerators: best.numerators + held, denominator: best.denominator }
  floor = levels.triangle.gram.floor_at(real, levels.bounds[..level])
    else panic("the relaxation isn't the lowest")
  if not shortlist.rules_out(floor.distance, real.denominator.mul(real.denominator)) {
    panic("the relaxation's distance is wrong")
  }

  prove every way: Combination {
    if levels.leads_to(@branch(level + 1), way.counts)
        and is_uphill_of(way.counts[level], @counts[level].value(), floor.slope) {
      levels.settles(way.counts, shortlist)
    }
  } by {
    levels.uphill_in_fractions(@branch(level + 1), real.fractions(), floor.slope, way.counts)
  }

  floor.slope
}

// The best that real counts can do at the open levels, within their bounds.
fn Search.relaxation(self, levels: Levels, open: Size) -> Relaxation {
  held = List<Integer?>.filled_by(@counts.size, level => if level < open {
    none
  } else {
    @counts[level]
  })

  Relaxation.new(levels.triangle.gram.holding(held), levels.bounds[..open])
}
