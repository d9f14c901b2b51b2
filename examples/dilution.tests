import system { FakeLog, FakeStdout }

test "each vial gets half the dye of the one before" {
  var stdout = FakeStdout.new()
  code = with Console = edit stdout, Log = FakeLog.new() { main() }
  output = stdout.out.utf8_lossy()
  expect code == 0 and output.lines().size == vial_count
  for index, dye in [800, 400, 200, 100, 50, 25] {
    expect output.contains("vial {index + 1}: {dye} uL of dye in {1600 - dye} uL of water")
  }
}
