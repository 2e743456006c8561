// Walks through the counts within some bounds, in order of their distance from a center.

import big { Integer }
import ./bounds { Bounds }
import ./exact

pub type Outward {
  bounds: Bounds,
  // Twice the center, rounded down. That's enough to tell which of two counts is nearer.
  doubled_center: Integer,
  // The next count on each side of the center, or none if that side is finished.
  below: Integer?,
  above: Integer?,
}
  claim if @below is some(below) {
    @bounds.allows(below.value())
      and (2 * below.value() <= @doubled_center.value() or not @bounds.allows(below.value() - 1))
  }
  claim if @above is some(above) {
    @bounds.allows(above.value()) and 2 * above.value() > @doubled_center.value()
  }
  claim if @below is some(below) and @above is some(above) { below.value() < above.value() }

// The center is a fraction with a positive denominator, and may be outside the bounds.
pub fn Outward.new(numerator: Integer, denominator: Integer, bounds: Bounds) -> Outward {
  proved require not bounds.allows_nothing()
  claim every count: Whole { result.is_pending(count.value) == bounds.allows(count.value) }
  claim if denominator.value() > 0 { result.is_around(numerator.value(), denominator.value()) }

  doubled_center = exact.quotient(numerator.shl(1), denominator)
  below = bounds.clamp(doubled_center.shr(1))
  Outward { bounds, doubled_center, above: bounds.only(below.add_int(1)), below }
}

pub Outward is Iterator {
  fn next(edit self) -> Integer? {
    claim @doubled_center == old @doubled_center
    claim every other: Whole {
      if (old self).is_pending(other.value) {
        result is some(count) and (other.value == count.value() or @is_pending(other.value))
      }
    }

    claim if result is some(count) {
      @is_on_both_sides_of(count.value()) and every other: Whole {
        if @is_pending(other.value) { @is_no_farther(count.value(), other.value) }
      }
    }

    if @is_below_nearer() {
      count = try @below.take()
      @below = @bounds.only(count.sub_int(1))
      return count
    }

    count = try @above.take()
    @above = @bounds.only(count.add_int(1))
    count
  }
}

// Skips the counts that are left on the side where something with this slope is higher. If it's
// level, that's both sides.
pub fn Outward.skip_uphill(edit self, slope: Int) {
  claim every last: Whole {
    every other: Whole {
      if (old self).is_on_both_sides_of(last.value) and (old self).is_pending(other.value) {
        @is_pending(other.value)
          or (slope >= 0 and other.value > last.value)
          or (slope <= 0 and other.value < last.value)
      }
    }
  }

  if slope <= 0 { @below = none }
  if slope >= 0 { @above = none }
}

fn Outward.is_below_nearer(self) -> Bool {
  below = @below else return false
  above = @above else return true
  @doubled_center.compare(below.add(above)) < 0
}

// The claims above are written in terms of these definitions.

// Any whole number, even one that doesn't fit in an Int.
pub spec data Whole { value: Int }

// The walk has yet to give this count.
pub spec fn Outward.is_pending(self, count: Int) -> Bool {
  @bounds.allows(count)
    and ((@below is some(below) and count <= below.value())
      or (@above is some(above) and count >= above.value()))
}

pub spec fn Outward.is_on_both_sides_of(self, count: Int) -> Bool {
  (if @below is some(below) { below.value() < count })
    and (if @above is some(above) { count < above.value() })
}

pub spec fn Outward.is_around(self, numerator: Int, denominator: Int) -> Bool {
  @doubled_center.value() * denominator
    <= 2 * numerator
    < (@doubled_center.value() + 1) * denominator
}

// The center is on a's side of the point halfway between the two.
pub spec fn Outward.is_no_farther(self, a: Int, b: Int) -> Bool {
  if a < b { @doubled_center.value() < a + b } else { @doubled_center.value() >= a + b }
}

pub proof fn Outward.nearer_misses_less(self, numerator: Int, denominator: Int, a: Int, b: Int) {
  require denominator > 0, @is_around(numerator, denominator), @is_no_farther(a, b)
  claim (a * denominator - numerator) * (a * denominator - numerator)
    <= (b * denominator - numerator) * (b * denominator - numerator)

  prove (b - a) * ((a + b) * denominator - 2 * numerator) >= 0
}
