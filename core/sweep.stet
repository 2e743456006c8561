// Finds every combination in a region, in the manner of Lenstra. It cuts the region into slices on
// which some linear form of the counts has a whole value, cuts those by the next form, and so on
// until only one combination is left. A slice with no real counts in it is dropped.
//
// The forms come from reducing the vectors to suit the region's shape, so that it's cut first where
// it's thinnest. That's why the time depends little on how large the counts are.

import big { Integer }
import ./bounds { Bounds }
import ./exact
import ./forms { Forms }
import ./leeway { Leeway }
import ./outward { Outward }
import ./question { Combination }
import ./region { Probe, Region }
import ./shortlist { Shortlist }
import ./steps { Steps, TurnEnded }

// A slice gets forms of its own once it has been cut this many times. Any value is correct.
const patience = 12

// Offers the shortlist every combination in the region, whose counts mustn't be able to run on.
// Returns false if it stopped because there were more than `most`.
pub fn run(region: Region, most: Int, edit shortlist: Shortlist, edit steps: Steps) -> Bool {
  claim shortlist.follows(old shortlist) and steps.max_steps == old steps.max_steps
  claim if succeeds and result { is_swept(region, shortlist) }
  claim succeeds
    or (fails TurnEnded and steps.turn_end is not none)
    or (fails :out_of_steps and steps.max_steps is not none)

  forms = Forms.plain(region)
  steps.spend()
  probe = region.probe(forms.weight)
  if region.is_emptied_by(probe) { return true }

  whole = Slice {
    region,
    probe,
    open: forms.size(),
    chosen: List.filled(forms.size(), exact.zero()),
  }

  var room = most
  explore_afresh(whole, forms, edit room, edit shortlist, edit steps)
}

// Only the lowest `open` forms can vary in the region, and the rest have their values in `chosen`.
// The probe is in the region.
data Slice { region: Region, probe: Probe, open: Size, chosen: List<Integer> }

// Fits the open forms to a slice's own shape, and then explores it.
fn explore_afresh(
  slice: Slice,
  forms: Forms,
  edit room: Int,
  edit shortlist: Shortlist,
  edit steps: Steps,
) -> Bool {
  proved require slice.is_cut_by(forms)
  claim shortlist.follows(old shortlist) and steps.max_steps == old steps.max_steps
  claim if succeeds and result { is_swept(slice.region, shortlist) }
  claim succeeds
    or (fails TurnEnded and steps.turn_end is not none)
    or (fails :out_of_steps and steps.max_steps is not none)

  leeway = Leeway.for_sweep(slice.region, slice.probe, forms.weight, forms.leeway, edit steps)
  fitted = forms.fitted(slice.open, slice.region, leeway)
  probe = slice.region.probe(fitted.weight, slice.probe.pins)
  slice.region.is_emptied_by(probe)
    or explore(Slice { ..slice, probe }, fitted, edit room, edit shortlist, edit steps)
}

// `room` is how many more combinations to offer before giving up.
fn explore(
  slice: Slice,
  forms: Forms,
  edit room: Int,
  edit shortlist: Shortlist,
  edit steps: Steps,
) -> Bool {
  proved require slice.is_cut_by(forms)
  claim shortlist.follows(old shortlist) and steps.max_steps == old steps.max_steps
  claim if succeeds and result { is_swept(slice.region, shortlist) }
  claim succeeds
    or (fails TurnEnded and steps.turn_end is not none)
    or (fails :out_of_steps and steps.max_steps is not none)

  if slice.open == 0 {
    shortlist.offer(forms.counts_for(slice.chosen))
    room -= 1
    return room >= 0
  }

  // The cuts so far may have used up nearly all of the radius, as when one ingredient can't be met.
  can_refit = 1 < slice.open < forms.fitted_levels
  if can_refit and forms.are_too_coarse(slice.open, slice.region, slice.region.slack(slice.probe)) {
    // allow(may-not-terminate): Forms that have just been fitted aren't fitted again.
    return explore_afresh(slice, forms, edit room, edit shortlist, edit steps)
  }

  level = slice.open - 1
  row = forms.rows[level]
  real = slice.probe.counts
  var walk = Outward.new(exact.dot(row, real.numerators), real.denominator, Bounds {}), tried = 0
  room_at_first = room
  while walk.next() is some(value) {
    invariant every rival: Combination {
      if slice.region.has(rival.counts) {
        walk.is_pending(forms.value(level, rival.counts)) or shortlist.settles(rival.counts)
      }
    }

    // A slice that only grazes the bounds or a constraint can have quite another shape too.
    if can_refit and tried == patience {
      room = room_at_first

      // allow(may-not-terminate): Forms that have just been fitted aren't fitted again.
      return explore_afresh(slice, forms, edit room, edit shortlist, edit steps)
    }

    tried += 1
    steps.spend()
    thinner = slice.region.constrained(row, :exactly, value)
    probe = thinner.probe(forms.weight, slice.probe.pins)

    // The slice is convex, so if this value is past its edge, so are all that lie beyond.
    is_above = exact.sign(probe.pulls[slice.region.constraints.size]) < 0
    beyond = slice.region.constrained(row, if is_above { :at_least } else { :at_most }, value)
    if beyond.is_emptied_by(probe) {
      walk.skip_uphill(if is_above { 1 } else { -1 })
    } else {
      var inner = Slice { region: thinner, probe, open: level, chosen: slice.chosen }
      inner.chosen[level] = value

      // allow(deep-input): It goes one call deeper for each vector.
      if not explore(inner, forms, edit room, edit shortlist, edit steps) { return false }
    }
  }

  true
}

// The claims above are written in terms of these definitions.

spec fn Slice.is_cut_by(self, forms: Forms) -> Bool {
  @open <= @chosen.size and @chosen.size == forms.size() and every rival: Combination {
    if @region.has(rival.counts) {
      rival.counts.size == @chosen.size and every level in @open..@chosen.size {
        forms.value(level, rival.counts) == @chosen[level].value()
      }
    }
  }
}

pub spec fn is_swept(region: Region, shortlist: Shortlist) -> Bool {
  every rival: Combination {
    if region.has(rival.counts) { shortlist.settles(rival.counts) }
  }
}
