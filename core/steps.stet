// Counts the work that's been done, against the caller's limit. A step is one count tried.

import ./error { Error }

pub type Steps { pub readonly taken: Int, pub readonly limit: Int? }

pub fn Steps.new(limit: Int?) -> Steps { Steps { taken: 0, limit } }

pub fn Steps.advance(edit self) fails Error {
  if @limit is some(most) and @taken >= most { fail :out_of_steps }
  @taken += 1
}
