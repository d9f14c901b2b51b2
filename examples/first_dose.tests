import system { FakeLog, FakeStdout }

test "it prints what the README says" {
  var stdout = FakeStdout.new()
  code = with Console = edit stdout, Log = FakeLog.new() { main() }
  expect code == 0
  expect stdout.out.utf8_lossy().lines()
    == ["dose 0: completed", "dose 1: cancelled(in_flight)", "dose 2: cancelled(unsent)"]
}
