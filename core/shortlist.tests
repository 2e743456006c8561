import ./bounds { Bounds }
import ./helpers { problem_of, whole }

type Count = Int where -6 <= it <= 6
type Capacity = Int where 1 <= it <= 5

// Steps of 2 toward a target of 1, so that the counts 0 and 1 tie, as do -1 and 2.
fn shortlist_of(capacity: Capacity) -> Shortlist {
  Shortlist.new(problem_of([[2]], [1], bounds: [Bounds { low: -4, high: 4 }]), capacity, whole([3]))
}

test "it holds the nearest of the allowed offers, each once" (
  capacity: Capacity,
  offers: List<Count>,
) {
  var shortlist = shortlist_of(capacity)
  for count in offers { shortlist.offer(whole([count])) }

  nearest_first = [0, 1, -1, 2, -2, 3, -3, 4, -4]
  expected = nearest_first.filter(count => count == 3 or offers.has(count))
  held = shortlist.listed().map(entry => entry.counts)
  expect held == expected.first_items(capacity).map(count => whole([count]))
}

fn rules_out_half_of(shortlist: Shortlist, doubled: Int) -> Bool {
  shortlist.rules_out(Integer.from_int(doubled), Integer.from_int(2))
}

test "the radius is open until the list is full, and then shrinks" {
  var shortlist = shortlist_of(2)
  expect not rules_out_half_of(shortlist, Int.max_value())
  shortlist.offer(whole([2]))
  expect not rules_out_half_of(shortlist, 2 * 25) and rules_out_half_of(shortlist, 2 * 25 + 1)
  shortlist.offer(whole([1]))
  expect not rules_out_half_of(shortlist, 2 * 9) and rules_out_half_of(shortlist, 2 * 9 + 1)
}

fn limited_to(limit: Int, capacity: Capacity) -> Shortlist {
  Shortlist.new(problem_of([[2]], [1]), capacity, whole([3]), Integer.from_int(limit))
}

test "nothing beyond the limit gets on the list, even as its first entry" {
  var shortlist = limited_to(9, 5)
  expect shortlist.listed().is_empty() and shortlist.baseline.counts == whole([3])
  for count in -3..=3 { shortlist.offer(whole([count])) }
  expect shortlist.listed().map(entry => entry.counts) == [0, 1, -1, 2].map(count => whole([count]))
  expect limited_to(25, 5).size() == 1
}

test "the radius is the limit until the list is full" {
  var shortlist = limited_to(10, 1)
  expect not rules_out_half_of(shortlist, 2 * 10) and rules_out_half_of(shortlist, 2 * 10 + 1)
  shortlist.offer(whole([2]))
  expect not rules_out_half_of(shortlist, 2 * 9) and rules_out_half_of(shortlist, 2 * 9 + 1)
}
