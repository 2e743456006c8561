// Measures how far each count can move before its bounds or the radius stop it. A short vector is
// no use to the search if it moves a count farther than that, so the reduction has to know. All of
// this only affects speed.

import big { Integer }
import ./exact
import ./gram { Gram }
import ./problem { Problem }
import ./region { Probe, Region, Side }
import ./relaxation { Relaxation }
import ./shortlist { Shortlist }
import ./steps { Steps }

pub type Leeway {
  // How much farther the radius is than the best real counts, in squared distance.
  slack: Integer,
  // For each count that's measured, it can move by less than 2 to this power.
  bits: List<Size?>,
}

pub fn Leeway.of(gram: Gram, shortlist: Shortlist) -> Leeway {
  problem = shortlist.problem
  radius = shortlist.radius() else shortlist.entries[shortlist.entries.size - 1].squared_distance
  best = Relaxation.new(gram, problem.bounds)
  centers = best.counts.rounded()
  bits = List<Size?>.filled_by(gram.size(), at => {
    if problem.bounds[at].width() is not :wide { return none }

    var power = 0
    while can_move(gram, problem, radius, at, centers[at], exact.one().shl(power)) { power += 2 }
    power
  })

  // A limit can be nearer than even real counts come, which leaves no slack.
  slack = radius.sub(exact.quotient(best.leftover, best.counts.denominator))
  Leeway { slack: if exact.sign(slack) < 0 { exact.zero() } else { slack }, bits }
}

// Whether a count can move this far, one way or the other, and real counts for the rest can still
// come within the radius.
fn can_move(
  gram: Gram,
  problem: Problem,
  radius: Integer,
  at: Int,
  center: Integer,
  move: Integer,
) -> Bool {
  [center.sub(move), center.add(move)].any(count => {
    if not problem.bounds[at].has(count) { return false }

    fixed = List<Integer?>.filled_by(gram.size(), i => if i == at { count } else { none })
    best = Relaxation.new(gram.fixing(fixed), problem.bounds[..at] + problem.bounds[at + 1..])
    best.leftover.compare(radius.mul(best.counts.denominator)) <= 0
  })
}

// Measures every count, within a region and from a probe that's in it and has this weight.
pub fn Leeway.within(region: Region, probe: Probe, weight: Integer, edit steps: Steps) -> Leeway {
  claim steps.limit == old steps.limit
  claim succeeds or (fails :out_of_steps and steps.limit is not none)

  var bits = List<Size?>()
  for at, center in probe.counts.rounded() {
    row = exact.unit(region.gram.size(), at)
    var power = 0
    for (side, sign) in [(Side.at_least, 1), (Side.at_most, -1)] {
      loop {
        steps.spend()
        far = region.limited(row, side, center.add(Integer.from_int(sign).shl(power)))
        if far.is_emptied_by(far.probe(weight, probe.pins)) { break }
        power += 1
      }
    }

    bits.push(power)
  }

  Leeway { slack: region.radius.sub(probe.floor).add_int(1), bits }
}

// Gives each measured count a coordinate of its own, in which using up its leeway costs as much as
// the slack. The weights are scaled up to keep those costs whole. Any twins at the end of the
// problem's vectors are left alone.
pub fn Leeway.added_to(self, problem: Problem) -> Problem {
  most = @bits.filter_map(power => power).max() else 0
  costs = @bits.map(bits => bits.map(power => @slack.shl(2 * (most - power))) else exact.zero())
  Problem.new(
    List.filled_by(problem.vectors.size, i => problem.vectors[i] + exact.unit(costs.size, i)),
    problem.target + costs.map(_ => exact.zero()),
    problem.weights.map(weight => weight.shl(2 * most)) + costs,
    problem.bounds,
  ) catch _ {
    panic("the parts still fit together")
  }
}
