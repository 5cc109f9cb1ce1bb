import system { FakeLog, FakeStdout }

test "the signpost and the castle overtake the mountains, and nothing is late" {
  var stdout = FakeStdout.new()
  code = with Console = edit stdout, Log = FakeLog.new() { main() }
  expect code == 0

  printed = stdout.out.utf8_lossy()
  expect not printed.contains("late:")
  expect printed.lines().filter(line => line.contains("ready:")) == [
    "frame 02  ready: signpost",
    "frame 05  ready: castle",
    "frame 09  ready: mountains",
    "frame 12  ready: forest",
  ]
}
