// A convex part of the allowed combinations, and a check that there's nothing in it. It's what
// drops a branch in narrowing, where the distance alone says little about the counts. That's so for
// dependent vectors, and for independent ones that stall the other searches.

part probe, proofs/region

import big { Integer }
import ./bounds { Bounds }
import ./exact { values }
import ./gram { Gram }
import ./linear
import ./outward { Whole }
import ./problem { Problem }
import ./question { Combination, Question, item }
import ./real_counts { RealCounts }
import ./relaxation { Relaxation }

pub type Side = at_most | exactly | at_least

// A rule about the sum of the counts, each multiplied by its item of the row.
pub data Constraint { row: List<Integer>, side: Side, value: Integer }

// The allowed combinations whose squared distance is at most `radius`, whose cost is at most
// `budget`, and that keep to every constraint.
pub type Region {
  pub readonly problem: Problem,
  pub readonly gram: Gram,
  pub radius: Integer,
  pub budget: Integer?,
  pub constraints: List<Constraint>,
}
  claim @gram.measures(@problem.question())

pub fn Region.new(take problem: Problem, take radius: Integer) -> Region {
  Region { gram: Gram.of(problem), problem, radius, budget: none, constraints: [] }
}

pub fn Region.with_radius(self, take radius: Integer) -> Region { Region { ..copy self, radius } }

pub fn Region.with_budget(self, take budget: Integer) -> Region { Region { ..copy self, budget } }

pub fn Region.constrained(self, row: [Integer], side: Side, value: Integer) -> Region {
  claim result.problem == @problem and every rival: Combination {
    result.has(rival.counts)
      == (@has(rival.counts)
        and side.holds(linear.dot(values(row), rival.counts, rival.counts.size), value.value()))
  }

  var part = copy self
  part.constraints.push(Constraint { row, side, value })
  part
}

// Whether the probe shows that there's nothing in the region. Any probe at all is safe to try.
//
// The distance lies above its tangent at the probe's counts, which gives one linear rule that all
// the region keeps. So it also keeps the sum of that and the constraints, each multiplied by its
// pull. The region is empty if nothing within the bounds does.
pub fn Region.is_emptied_by(self, probe: Probe) -> Bool {
  claim if result {
    every rival: Combination { not @has(rival.counts) }
  }

  var (row, most) = @gram.tangent(probe.counts, @radius)
  spec size = @gram.size()
  for k, constraint in @constraints {
    invariant row.size == size and every rival: Combination {
      if @has(rival.counts) { linear.dot(values(row), rival.counts, size) <= most.value() }
    }

    pull = probe.pulls[k]
    if not constraint.side.takes(pull) { return false }

    spec before = values(row)
    exact.add_multiple(edit row, constraint.row, pull)
    most = most.add(pull.mul(constraint.value))
    prove every rival: Combination {
      if @has(rival.counts) { linear.dot(values(row), rival.counts, size) <= most.value() }
    } by {
      linear.dot_is_linear(
        values(row),
        1,
        before,
        pull.value(),
        values(constraint.row),
        rival.counts,
        size,
      )
      prove constraint.allows(rival.counts)
      prove pull.value() * linear.dot(values(constraint.row), rival.counts, size)
        <= pull.value() * constraint.value.value()
    }
  }

  var price = exact.zero()
  if @budget is some(budget) and exact.sign(probe.price) > 0 {
    price = probe.price
    most = most.add(price.mul(budget))
  }

  prove every rival: Combination {
    if @has(rival.counts) {
      linear.dot(values(row), rival.counts, size)
          + price.value() * @problem.question().cost(rival.counts)
        <= most.value()
    }
  }

  least_sum(@problem, row, price) is some(least) and least.compare(most) > 0
}

// The least that the row's dot product with allowed counts, plus `price` times their cost, can be.
// It's none if there's no least.
fn least_sum(problem: Problem, row: [Integer], price: Integer) -> Integer? {
  proved require row.size == problem.bounds.size and price.value() >= 0
  spec asked = problem.question()
  claim every rival: Combination {
    if result is some(least) and asked.allows(rival.counts) {
      least.value()
        <= linear.dot(values(row), rival.counts, row.size)
          + price.value() * asked.cost(rival.counts)
    }
  }

  var least = exact.zero()
  for i, range in problem.bounds {
    invariant every rival: Combination {
      if asked.allows(rival.counts) {
        least.value() <= priced_sum(asked, values(row), price.value(), rival.counts, i)
      }
    }

    least = least.add(try least_term(row[i], price.mul_int(problem.costs[i]), range))
    prove every rival: Combination {
      if asked.allows(rival.counts) {
        least.value() <= priced_sum(asked, values(row), price.value(), rival.counts, i + 1)
      }
    } by {
      priced_sum_grows(asked, values(row), price.value(), rival.counts, i)
    }
  }

  least
}

// Whether a constraint on this side turns into :at_most when it's multiplied by this.
fn Side.takes(self, pull: Integer) -> Bool {
  match self {
    :at_most => exact.sign(pull) >= 0
    :exactly => true
    :at_least => exact.sign(pull) <= 0
  }
}

// The same for one count.
fn least_term(slope: Integer, price: Integer, range: Bounds) -> Integer? {
  proved require price.value() >= 0
  claim every count: Whole {
    if result is some(least) and range.allows(count.value) {
      least.value() <= term(slope.value(), price.value(), count.value)
    }
  }

  best = if exact.sign(slope.add(price)) < 0 {
    Integer.from_int(try range.high)
  } else if slope.compare(price) > 0 {
    Integer.from_int(try range.low)
  } else {
    range.clamp(exact.zero())
  }

  prove every count: Whole {
    if range.allows(count.value) {
      term(slope.value(), price.value(), best.value())
        <= term(slope.value(), price.value(), count.value)
    }
  } by {
    term_rises(slope.value(), price.value(), best.value(), count.value)
  }

  slope.mul(best).add(price.mul(best.abs()))
}

// The claims above are written in terms of these definitions.

pub spec fn Region.has(self, counts: [Int]) -> Bool {
  asked = @problem.question()
  asked.allows(counts)
    and asked.distance(counts) <= @radius.value()
    and (if @budget is some(budget) { asked.cost(counts) <= budget.value() })
    and every constraint in @constraints { constraint.allows(counts) }
}

pub spec fn Constraint.allows(self, counts: [Int]) -> Bool {
  @side.holds(linear.dot(values(@row), counts, counts.size), @value.value())
}

pub spec fn Side.holds(self, sum: Int, value: Int) -> Bool {
  match self {
    :at_most => sum <= value
    :exactly => sum == value
    :at_least => sum >= value
  }
}
