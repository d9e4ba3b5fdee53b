import system { FakeLog, FakeStdout }

test "gravity draws the water to the bottom in fewer steps" {
  var stdout = FakeStdout.new()
  code = with Console = edit stdout, Log = FakeLog.new() { main() }
  expect code == 0

  printed = stdout.out.utf8_lossy()
  expect printed.lines().filter(line => line.starts_with("Breakthrough")) == [
    "Breakthrough after 277 steps, in column 33.",
    "Breakthrough after 197 steps, in column 24.",
  ]
}
