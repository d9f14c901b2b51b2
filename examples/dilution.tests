import system { FakeLog, FakeStdout }

test "each vial gets half the dye of the one before" {
  var stdout = FakeStdout.new()
  code = with Console = edit stdout, Log = FakeLog.new() { main() }
  output = stdout.out.utf8_lossy()
  expect code == 0 and output.lines().size == vial_count
  for index, dye in [800, 400, 200, 100, 50, 25] {
    expect output.contains("vial {index + 1}: {dye} uL of dye in {1600 - dye} uL of water")
  }
}

test "nothing is dosed through a jammed valve" with Console = FakeStdout.new() {
  var lab = Lab()
  lab.runner.bench().set_jammed(lab.valve, true)
  expect lab.fill_vials() fails Spoiled { outcome: :failed(_, :jammed) }
  expect lab.dispensed(lab.dye) == 0 and lab.dispensed(lab.water) == 0
}
