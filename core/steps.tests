test "a turn ends after its steps, or later for a search with a long list" {
  var steps = Steps.new(none)
  steps.spend()
  steps.start_turn(2)
  for _ in 0..2 { steps.spend() }
  expect steps.spend() fails TurnEnded {}

  for _ in 0..steps_per_count { steps.spend(listed_counts: 1) }
  expect steps.spend(listed_counts: 1) fails TurnEnded {}
  expect steps.taken == 3 + steps_per_count
}

test "the caller's steps run out in whichever turn uses the last of them" {
  var steps = Steps.new(3)
  steps.start_turn(2)
  for _ in 0..2 { steps.spend() }

  steps.start_turn(each(none, some(2)))
  steps.spend()
  expect steps.spend() fails :out_of_steps
}
