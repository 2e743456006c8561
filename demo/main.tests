import system { FakeLog, FakeStdout }

test "the best mix is seven times closer than the rounded one" {
  var stdout = FakeStdout.new()
  code = with Console = edit stdout, Log = FakeLog.new() { main() }
  expect code == 0
  expect stdout.out.utf8_lossy().lines() == [
    "1. 2 all-purpose, 5 bloom, 3 tomato: off by 1.12 g",
    "2. 3 all-purpose, 4 bloom, 3 tomato: off by 1.22 g",
    "3. 4 all-purpose, 4 bloom, 2 tomato: off by 2.83 g",
    "The winner's squared error is 0.25 less than the runner-up's.",
    "Rounding gives 2 all-purpose, 4 bloom, 3 tomato: off by 7.83 g",
  ]
}
