import system { FakeLog, FakeStdout }

test "the demo draws marks, shows shapes and refutes the doubtful spread" {
  var stdout = FakeStdout.new()
  code = with Console = edit stdout, Log = FakeLog.new() { main() }
  expect code == 0

  printed = stdout.out.utf8_lossy()
  expect printed.count("  [") == 3
  expect printed.contains("The most extreme of 200 datasets")
  expect printed.ends_with("the standard deviation is at most 2.8779…, which can't be 2.95.\n")
}
