part of region

// What `least_sum` bounds, for the first few counts.
spec fn priced_sum(asked: Question, row: [Int], price: Int, counts: [Int], size: Int) -> Int {
  opaque

  linear.dot(row, counts, size)
    + price * range_list(0, size).sum(i => item(asked.costs, i) * item(counts, i).abs())
}

proof fn priced_sum_grows(asked: Question, row: [Int], price: Int, counts: [Int], at: Int) {
  require at >= 0
  claim priced_sum(asked, row, price, counts, at + 1)
    == priced_sum(asked, row, price, counts, at)
      + item(row, at) * item(counts, at)
      + price * item(asked.costs, at) * item(counts, at).abs()
}

spec fn term(slope: Int, price: Int, count: Int) -> Int { slope * count + price * count.abs() }

// A term is straight on each side of 0, and steeper above it than below.
proof fn term_rises(slope: Int, price: Int, best: Int, count: Int) {
  require price >= 0
  require if count > best { slope + price >= 0 and (best >= 0 or slope >= price) }
  require if count < best { slope <= price and (best <= 0 or slope + price <= 0) }
  claim term(slope, price, best) <= term(slope, price, count)
}
