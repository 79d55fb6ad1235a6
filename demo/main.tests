import system { FakeLog, FakeStdout }

test "the demo answers for both calendars, and says why it refuses" {
  var stdout = FakeStdout.new()
  with Console = edit stdout, Log = FakeLog.new() { main() }
  printed = stdout.out.utf8_lossy()
  expect printed.contains("Q3 FY2024 (2024-01-01 to 2024-03-31, 91 days)")
  expect printed.contains("Q3 FY2024 (2024-08-04 to 2024-11-02, 91 days)")
  expect printed.contains("refused: only a fiscal year of whole weeks has weeks")
}
