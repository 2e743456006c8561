import ./bounds { Bounds }
import ./helpers { problem_of, whole }

fn bits_for(bounds: [Bounds]) -> List<Size?> {
  // Both vectors are 1 long, and the radius is 100.
  problem = problem_of([[1, 0], [0, 1]], [0, 0], bounds: bounds)
  Leeway.for_twins(Gram.of(problem), Shortlist.new(problem, 1, whole([0, 100]))).bits
}

test "a count's leeway ends at the radius or at its bounds, whichever is nearer" {
  expect bits_for([Bounds { low: 0 }, Bounds { high: 100 }]) == [some(8), some(8)]
  expect bits_for([Bounds { low: 0, high: 20 }, Bounds {}]) == [some(6), none]
}

test "a count can't move at all if the others use up the radius" {
  expect bits_for([Bounds { low: 0 }, Bounds { low: 100, high: 100 }]) == [some(0), none]
}

test "the radius is the limit until the list is full, even one that nothing can meet" {
  problem = problem_of([[1, 0]], [0, 5], bounds: [Bounds { low: 0 }])
  wide =
    Leeway.for_twins(Gram.of(problem), Shortlist.new(problem, 2, whole([0]), Integer.from_int(125)))
  expect wide.bits == [some(4)] and wide.slack.to_int() == 100

  unmet =
    Leeway.for_twins(Gram.of(problem), Shortlist.new(problem, 2, whole([0]), Integer.from_int(24)))
  expect unmet.bits == [some(0)] and unmet.slack.is_zero()
}

test "within a smaller region, a count is only measured again if it has lost most of its leeway" {
  problem = problem_of([[1, 0], [0, 1]], [0, 0])
  var region = Region.new(problem, Integer.from_int(10_000)), steps = Steps.new(none)
  weight = region.heavy_weight(exact.units(2))
  outer = Leeway.for_sweep(region, region.probe(weight), weight, none, edit steps)
  expect outer.bits == [some(7), some(7)]

  region.radius = Integer.from_int(2500)
  slice = region.constrained(whole([0, 1]), :exactly, exact.zero())
  inner = Leeway.for_sweep(slice, slice.probe(weight), weight, outer, edit steps)
  expect inner.bits == [some(7), some(0)] and inner.slack.to_int() == 2501
}
