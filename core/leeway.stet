// Measures how far each count can move before its bounds or the radius stop it. A short vector is
// no use to the search if it moves a count farther than that, so the reduction has to know. All of
// this only affects speed.
//
// Two searches need it, and each measures it in its own way, by trying moves of 2 to some power:
//
// - `for_twins` has independent vectors and just a radius, so it can hold a count still and solve
//   for the rest. It measures only the counts that get a twin, and takes no steps.
// - `for_sweep` has a region, with constraints and perhaps dependent vectors, so it has to probe.
//   It measures every count, and each probe is a step.
//
// The first raises the power by 2, since each try starts from nothing and the measure is used only
// once. The second raises it by 1, since each try starts from the slice's own probe, and smaller
// slices inherit the measure. Either stride is correct for both and about as quick, but a change
// alters how many steps a call needs.

import big { Integer }
import ./exact
import ./gram { Gram }
import ./problem { Problem }
import ./region { Probe, Region }
import ./relaxation { Relaxation }
import ./shortlist { Shortlist }
import ./steps { Steps, TurnEnded }

pub type Leeway {
  // How much farther the radius is than the best real counts, in squared distance.
  pub readonly slack: Integer,
  // For each count that's measured, it can move by less than 2 to this power.
  bits: List<Size?>,
}

// Measures each count that has wide bounds, within the shortlist's radius.
pub fn Leeway.for_twins(gram: Gram, shortlist: Shortlist) -> Leeway {
  problem = shortlist.problem
  radius = shortlist.radius() else shortlist.last().squared_distance
  best = Relaxation.new(gram, problem.bounds)
  centers = best.counts.rounded()
  bits = List<Size?>.filled_by(gram.size(), at => {
    if problem.bounds[at].width() is not :wide { return none }

    var power = 0
    while can_move_in_radius(gram, problem, radius, at, centers[at], exact.one().shl(power)) {
      power += 2
    }

    power
  })

  // A limit can be nearer than even real counts come, which leaves no slack.
  slack = radius.sub(exact.quotient(best.leftover, best.counts.denominator))
  Leeway { slack: if exact.sign(slack) < 0 { exact.zero() } else { slack }, bits }
}

// Whether a count can move this far, one way or the other, and real counts for the rest can still
// come within the radius.
fn can_move_in_radius(
  gram: Gram,
  problem: Problem,
  radius: Integer,
  at: Int,
  center: Integer,
  move: Integer,
) -> Bool {
  [center.sub(move), center.add(move)].any(count => {
    if not problem.bounds[at].has(count) { return false }

    held = List<Integer?>.filled_by(gram.size(), i => if i == at { count } else { none })
    best = Relaxation.new(gram.holding(held), problem.bounds[..at] + problem.bounds[at + 1..])
    best.leftover.compare(radius.mul(best.counts.denominator)) <= 0
  })
}

// Measures every count, within a region and from a probe that's in it and has this weight. `outer`
// is the leeway in a region that holds this one, if that has been measured.
pub fn Leeway.for_sweep(
  region: Region,
  probe: Probe,
  weight: Integer,
  outer: Leeway?,
  edit steps: Steps,
) -> Leeway {
  claim steps.max_steps == old steps.max_steps
  claim succeeds
    or (fails TurnEnded and steps.turn_end is not none)
    or (fails :out_of_steps and steps.max_steps is not none)

  var bits = List<Size?>()
  for at in 0..region.gram.size() {
    // A count that can still move a quarter as far isn't worth measuring again.
    if outer is some(leeway)
        and leeway.bits[at] is some(power)
        and power >= 2
        and (can_move_in_region(region, probe, weight, at, 1, power - 2, edit steps)
          or can_move_in_region(region, probe, weight, at, -1, power - 2, edit steps)) {
      bits.push(power)
      continue
    }

    var power = 0
    for sign in [1, -1] {
      while can_move_in_region(region, probe, weight, at, sign, power, edit steps) { power += 1 }
    }

    bits.push(power)
  }

  Leeway { slack: region.slack(probe), bits }
}

// Whether real counts in the region can have this one 2^power from the probe's, on this side.
fn can_move_in_region(
  region: Region,
  probe: Probe,
  weight: Integer,
  at: Int,
  sign: Int,
  power: Size,
  edit steps: Steps,
) -> Bool {
  claim steps.max_steps == old steps.max_steps
  claim succeeds
    or (fails TurnEnded and steps.turn_end is not none)
    or (fails :out_of_steps and steps.max_steps is not none)

  steps.spend()
  center = exact.nearest(probe.counts.numerators[at], probe.counts.denominator)
  far = region.constrained(
    exact.unit(region.gram.size(), at),
    if sign > 0 { :at_least } else { :at_most },
    center.add(Integer.from_int(sign).shl(power)),
  )

  not far.is_emptied_by(far.probe(weight, probe.pins))
}

// Gives each measured count a coordinate of its own, in which using up its leeway costs as much as
// the slack. The weights are scaled up to keep those costs whole. Any twins at the end of the
// problem's vectors are left alone.
pub fn Leeway.added_to(self, problem: Problem) -> Problem {
  most = @bits.filter_map(power => power).max() else 0
  costs = @bits.map(bits => bits.map(power => @slack.shl(2 * (most - power))) else exact.zero())
  Problem.new(
    List.filled_by(problem.vectors.size, i => problem.vectors[i] + exact.unit(costs.size, i)),
    problem.target + costs.map(_ => exact.zero()),
    problem.weights.map(weight => weight.shl(2 * most)) + costs,
    problem.bounds,
  ) catch _ {
    panic("the parts still fit together")
  }
}
