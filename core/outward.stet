// Walks through the counts within some bounds, in order of their distance from a center.

import big { Integer }
import ./bounds { Bounds }
import ./exact

pub type Outward {
  bounds: Bounds,
  // Twice the center, rounded down. That's enough to tell which of two counts is nearer.
  doubled_center: Integer,
  // The next count on each side of the center, or none if that side is finished.
  below: Integer?,
  above: Integer?,
}

// The center is a fraction with a positive denominator, and may be outside the bounds.
pub fn Outward.new(numerator: Integer, denominator: Integer, bounds: Bounds) -> Outward {
  doubled_center = exact.quotient(numerator.shl(1), denominator)
  below = bounds.clamp(doubled_center.shr(1))
  Outward { bounds, doubled_center, above: bounds.only(below.add_int(1)), below }
}

pub Outward is Iterator {
  fn next(edit self) -> Integer? {
    if @is_below_nearer() {
      count = try @below.take()
      @below = @bounds.only(count.sub_int(1))
      return count
    }

    count = try @above.take()
    @above = @bounds.only(count.add_int(1))
    count
  }
}

// Skips the counts that are farther out than this one, on its side of the center.
pub fn Outward.stop_at(edit self, count: Integer) {
  if count.shl(1).compare(@doubled_center) <= 0 { @below = none } else { @above = none }
}

fn Outward.is_below_nearer(self) -> Bool {
  below = @below else return false
  above = @above else return true
  @doubled_center.compare(below.add(above)) < 0
}
