// A convex part of the allowed combinations, and a check that there's nothing in it. It's what
// drops a branch when the vectors are dependent, since the distance alone then says little about
// the counts.

part probe

import big { Integer }
import ./bounds { Bounds }
import ./exact { values }
import ./gram { Gram }
import ./linear
import ./problem { Problem }
import ./question { Combination, item }
import ./real_counts { RealCounts }
import ./relaxation { Relaxation }

pub type Side = at_most | exactly | at_least

// A rule about the sum of the counts, each multiplied by its item of the row.
pub data Limit { row: List<Integer>, side: Side, value: Integer }

// The allowed combinations whose squared distance is at most `radius`, whose cost is at most
// `budget`, and that keep to every limit.
pub type Region {
  pub readonly problem: Problem,
  pub readonly gram: Gram,
  pub radius: Integer,
  pub budget: Integer?,
  pub limits: List<Limit>,
}
  claim @gram.measures(@problem.question())

pub fn Region.new(take problem: Problem, take radius: Integer) -> Region {
  Region { gram: Gram.of(problem), problem, radius, budget: none, limits: [] }
}

pub fn Region.limited(self, row: [Integer], side: Side, value: Integer) -> Region {
  var part = copy self
  part.limits.push(Limit { row, side, value })
  part
}

// Whether the probe shows that there's nothing in the region. Any probe at all is safe to try.
//
// The distance lies above its tangent at the probe's counts, which gives one linear rule that all
// the region keeps. So it also keeps the sum of that and the limits, each multiplied by its pull.
// The region is empty if nothing within the bounds does.
pub fn Region.is_emptied_by(self, probe: Probe) -> Bool {
  claim if result {
    every rival: Combination { not @has(rival.counts) }
  }

  var (row, most) = @gram.tangent(probe.counts, @radius)
  for k, limit in @limits {
    pull = probe.pulls[k]
    if not limit.side.takes(pull) { return false }

    exact.add_multiple(edit row, limit.row, pull)
    most = most.add(pull.mul(limit.value))
  }

  var price = exact.zero()
  if @budget is some(budget) and exact.sign(probe.price) > 0 {
    price = probe.price
    most = most.add(price.mul(budget))
  }

  var least = exact.zero()
  for i, range in @problem.bounds {
    term = least_term(row[i], price.mul_int(@problem.costs[i]), range) else return false
    least = least.add(term)
  }

  least.compare(most) > 0
}

// Whether a limit on this side turns into an upper one when it's multiplied by this.
fn Side.takes(self, pull: Integer) -> Bool {
  match self {
    :at_most => exact.sign(pull) >= 0
    :exactly => true
    :at_least => exact.sign(pull) <= 0
  }
}

// The least that `slope` times a count, plus `price` times its size, can be within these bounds.
// It's none if there's no least.
fn least_term(slope: Integer, price: Integer, range: Bounds) -> Integer? {
  count = if exact.sign(slope.add(price)) < 0 {
    Integer.from_int(try range.high)
  } else if slope.compare(price) > 0 {
    Integer.from_int(try range.low)
  } else {
    range.clamp(exact.zero())
  }

  slope.mul(count).add(price.mul(count.abs()))
}

// The claims above are written in terms of these definitions.

pub spec fn Region.has(self, counts: [Int]) -> Bool {
  asked = @problem.question()
  asked.allows(counts)
    and asked.distance(counts) <= @radius.value()
    and (if @budget is some(budget) { asked.cost(counts) <= budget.value() })
    and every limit in @limits { limit.allows(counts) }
}

pub spec fn Limit.allows(self, counts: [Int]) -> Bool {
  @side.holds(linear.dot(values(@row), counts, counts.size), @value.value())
}

pub spec fn Side.holds(self, sum: Int, value: Int) -> Bool {
  match self {
    :at_most => sum <= value
    :exactly => sum == value
    :at_least => sum >= value
  }
}
