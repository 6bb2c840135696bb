import system { FakeLog, FakeStdout }

test "the demo finds its loop, its gap and its bypass" {
  var stdout = FakeStdout.new()
  code = with Console = edit stdout, Log = FakeLog.new() { main() }
  expect code == 0

  printed = stdout.out.utf8_lossy()
  expect printed.contains("intake[0] -> road[2] -> air[1] -> back to intake[0]\n")
  expect printed.contains("grams is 25001..=30000 and zone is eu: intake[0] -> road, where no row")
  (_, bypasses) = printed.cut_text("miss customs:")
  expect bypasses is some(text) and text.contains("intake[1] -> air[0] -> flown\n")
}
