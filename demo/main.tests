import system { FakeLog, FakeStdout }

test "the titration survives its accident, and overshoots by less than its last dose" {
  var stdout = FakeStdout.new()
  code = with Console = edit stdout, Log = FakeLog.new() { main() }
  output = stdout.out.utf8_lossy()
  expect code == 0 and output.contains("transfer 3 to device 3 at address 3: cancelled(in_flight)")
  expect output.contains("refused device 5 at address 3: the description's checksum is wrong")
  expect output.contains("a dose for device 3 at address 3: the device has been removed")
  expect output.ends_with("The acid measures 0.0575 M, and is really 0.0573 M.\n")
}
