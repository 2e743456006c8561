// The whole numbers that one count may be.

import big { Integer }
import ./exact

// Both ends are included, and an end that's left out is open.
pub data Bounds { low: Int? = none, high: Int? = none }

internal type Width = narrow | wide | open

pub spec fn Bounds.allows(self, count: Int) -> Bool {
  (if @low is some(low) { low <= count }) and (if @high is some(high) { count <= high })
}

pub spec fn Bounds.allows_nothing(self) -> Bool {
  @low is some(low) and @high is some(high) and high < low
}

pub spec fn Bounds.nearest_to(self, count: Int) -> Int {
  if @low is some(low) and count < low { return low }
  if @high is some(high) and count > high { return high }
  count
}

pub fn Bounds.is_empty(self) -> Bool { @low is some(low) and @high is some(high) and low > high }

pub fn Bounds.is_open(self) -> Bool { @low is none and @high is none }

// The one count that's allowed, if there's just one.
internal fn Bounds.fixed_count(self) -> Int? {
  if @low == @high { @low } else { none }
}

// Narrow bounds allow too few counts for a twin to be worth its cost. Where the line is drawn only
// affects speed.
internal fn Bounds.width(self) -> Width {
  if @is_open() { return :open }
  if @low is some(low) and @high is some(high) and i128(high) - low < 16 { :narrow } else { :wide }
}

pub fn Bounds.has(self, count: Integer) -> Bool {
  claim result == @allows(count.value())

  if @low is some(low) and exact.sign(count.sub_int(low)) < 0 { return false }
  if @high is some(high) and exact.sign(count.sub_int(high)) > 0 { return false }
  true
}

// Returns the allowed count that's nearest to this one.
pub fn Bounds.clamp(self, take count: Integer) -> Integer {
  claim @is_empty() or @allows(result.value())
  claim result.value() == @nearest_to((old count).value())

  if @low is some(low) and exact.sign(count.sub_int(low)) < 0 { return Integer.from_int(low) }
  if @high is some(high) and exact.sign(count.sub_int(high)) > 0 { return Integer.from_int(high) }
  count
}

// Returns the count if it's allowed.
pub fn Bounds.only(self, take count: Integer) -> Integer? {
  if @has(count) { count } else { none }
}
