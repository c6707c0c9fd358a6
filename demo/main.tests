import system { FakeLog, FakeStdout }

test "the weakest headline gets its turn when the storm expires" {
  var stdout = FakeStdout.new()
  code = with Console = edit stdout, Log = FakeLog.new() { main() }
  expect code == 0
  expect stdout.out.utf8_lossy().lines().last_items(5) == [
    "  news: light rain tomorrow",
    "20 minutes later",
    "    weather: #2 leaves",
    "    weather: #2 is now \"light rain tomorrow\"",
    "    travel: #1 leaves",
  ]
}
