// Finds every combination in a region, in the manner of Lenstra. It cuts the region into slices on
// which some linear form of the counts has a whole value, cuts those by the next form, and so on
// until only one combination is left. A slice with no real counts in it is dropped.
//
// The forms come from reducing the vectors to suit the region's shape, so that it's cut first where
// it's thinnest. That's why the time depends little on how large the counts are.

import big { Integer }
import ./bounds { Bounds }
import ./exact { rows_of, values }
import ./forms { Forms }
import ./leeway { Leeway }
import ./linear
import ./outward { Outward }
import ./question { Combination, item }
import ./region { Probe, Region, Side }
import ./shortlist { Shortlist }
import ./steps { Steps }

// A slice gets forms of its own once it has been cut this many times. Any value is correct.
const patience = 12

// Offers the shortlist every combination in the region, whose counts mustn't be able to run on.
// Returns false if it stopped because there were more than `most`.
pub fn run(region: Region, most: Int, edit shortlist: Shortlist, edit steps: Steps) -> Bool {
  claim shortlist.follows(old shortlist) and steps.limit == old steps.limit
  claim if succeeds and result { is_swept(region, shortlist) }
  claim succeeds or (fails :out_of_steps and steps.limit is not none)

  forms = Forms.plain(region)
  steps.spend()
  probe = region.probe(forms.weight)
  if region.is_emptied_by(probe) { return true }

  var sweep = Sweep { chosen: List.filled(forms.size(), exact.zero()), room: most }
  sweep.explore_afresh(forms, forms.size(), region, probe, edit shortlist, edit steps)
}

// `chosen` has the value of each level's form, and `room` is how many more combinations to offer.
type Sweep { chosen: List<Integer>, room: Int }

// Fits the open forms to a slice's own shape, and then explores it.
fn Sweep.explore_afresh(
  edit self,
  forms: Forms,
  open: Size,
  slice: Region,
  probe: Probe,
  edit shortlist: Shortlist,
  edit steps: Steps,
) -> Bool {
  fitted = forms.fitted(open, slice, Leeway.within(slice, probe, forms.weight, edit steps))
  inner = slice.probe(fitted.weight, probe.pins)
  slice.is_emptied_by(inner) or @explore(fitted, open, slice, inner, edit shortlist, edit steps)
}

// Sweeps a slice in which only the lowest `open` forms can vary. The probe is in the slice.
fn Sweep.explore(
  edit self,
  forms: Forms,
  open: Size,
  slice: Region,
  probe: Probe,
  edit shortlist: Shortlist,
  edit steps: Steps,
) -> Bool {
  if open == 0 {
    shortlist.offer(forms.counts_for(@chosen))
    @room -= 1
    return @room >= 0
  }

  level = open - 1
  row = forms.rows[level]
  center = exact.dot(row, probe.counts.numerators)
  var walk = Outward.new(center, probe.counts.denominator, Bounds {})
  var tried = 0
  room = @room
  while walk.next() is some(value) {
    // A slice that only grazes the region can have quite another shape.
    if tried == patience and 1 < open < forms.fitted_levels {
      @room = room

      // allow(may-not-terminate): Forms that have just been fitted aren't fitted again.
      return @explore_afresh(forms, open, slice, probe, edit shortlist, edit steps)
    }

    tried += 1
    steps.spend()
    thinner = slice.limited(row, :exactly, value)
    inner = thinner.probe(forms.weight, probe.pins)

    // The slice is convex, so if this value is past its edge, so are all that lie beyond.
    is_above = exact.sign(inner.pulls[slice.limits.size]) < 0
    beyond = slice.limited(row, if is_above { :at_least } else { :at_most }, value)
    if beyond.is_emptied_by(inner) {
      walk.skip_uphill(if is_above { 1 } else { -1 })
    } else {
      @chosen[level] = value

      // allow(deep-input): It goes one call deeper for each vector.
      if not @explore(forms, level, thinner, inner, edit shortlist, edit steps) { return false }
    }
  }

  true
}

pub spec fn is_swept(region: Region, shortlist: Shortlist) -> Bool {
  every rival: Combination {
    if region.has(rival.counts) { shortlist.settles(rival.counts) }
  }
}
