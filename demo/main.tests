import system { FakeLog, FakeStdout }

test "the forecast comes back whole, with its last correction" {
  var stdout = FakeStdout.new()
  code = with Console = edit stdout, Log = FakeLog.new() { main() }
  expect code == 0
  expect stdout.out.utf8_lossy().lines().last_items(6) == [
    "Recovered 5 lines, with 2 corrections:",
    "  Good evening.",
    "  Here is the weather.",
    "  Rain will clear by midnight.",
    "  Tomorrow starts cold,",
    "  with sunshine by noon.",
  ]
}
