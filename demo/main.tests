import system { FakeLog, FakeStdout }

test "the taxi starts, and logs the loose plug and the final stall" {
  var stdout = FakeStdout.new()
  code = with Console = edit stdout, Log = FakeLog.new() { main() }
  report = stdout.out.utf8_lossy()
  expect code == 0 and report.count("lost sync") == 2
  expect report.contains("640 rpm  synced")
  expect report.ends_with("The longest charge was 6648 us, of 9000 allowed.\n")
}
