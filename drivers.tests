import ./catalog

const syringe_model = Model { vendor: plunger_vendor, product: syringe_product }

fn syringe() -> Description { catalog.syringe_pump(1, 0).description }

fn with_table(matches: [Match]) -> Driver {
  Driver { name: "test", matches, translate: translate_standard }
}

fn decline(_device: Description) -> Bool { false }

test "a more specific match wins, wherever it's listed" {
  rows: List<Match> = [
    :kind(:pump),
    :vendor(plunger_vendor, :pump),
    :model(syringe_model),
    :revisions(syringe_model, 1, 1),
  ]

  for better in 0..rows.size {
    for worse in 0..better {
      expect best([with_table([rows[worse]]), with_table([rows[better]])], syringe()) == 1
      expect best([with_table([rows[better]]), with_table([rows[worse]])], syringe()) == 0
    }
  }
}

test "a driver is judged by its best row, and a tie goes to the earlier driver" {
  by_vendor = with_table([:vendor(plunger_vendor, :pump)])
  mixed = with_table([:kind(:valve), :model(syringe_model), :kind(:pump)])
  expect best([by_vendor, mixed, mixed], syringe()) == 1
}

test "a row that differs in any part doesn't match" {
  misses = with_table([
    :kind(:valve),
    :vendor(plunger_vendor, :valve),
    :vendor(7, :pump),
    :model(Model { ..syringe_model, vendor: 7 }),
    :model(Model { ..syringe_model, product: 7 }),
    :revisions(Model { ..syringe_model, product: 7 }, 0, 9),
    :revisions(syringe_model, 0, 0),
    :revisions(syringe_model, 2, 9),
    :revisions(syringe_model, 9, 0),
  ])

  expect best([misses, with_table([])], syringe()) is none and best([], syringe()) is none
}

test "a driver whose probe declines leaves the device to the next best" {
  picky = Driver { ..with_table([:model(syringe_model)]), probe: decline }
  expect best([picky, with_table([:kind(:pump)])], syringe()) == 1
  expect best([picky], syringe()) is none
}

test "standard drivers pass on what a device can do, and nothing else" {
  pump = catalog.pump(1, 0).description
  valve = catalog.valve(1, 6).description
  stirrer = catalog.stirrer(1).description

  expect translate_standard(pump, :dose(100_000)) == Command { opcode: :dose, argument: 100_000 }
  expect translate_standard(valve, :switch(6)) == Command { opcode: :turn, argument: 6 }
  expect translate_standard(stirrer, :stir(1500)) == Command { opcode: :spin, argument: 1500 }
  expect translate_standard(pump, :dose(100_001)) fails :out_of_range
  expect translate_standard(valve, :switch(7)) fails :out_of_range
  expect translate_standard(stirrer, :stir(1501)) fails :out_of_range
  expect translate_standard(valve, :dose(1)) fails :wrong_kind
}

test "the syringe pump gets its own driver, which doses in whole steps" {
  drivers = standard()
  driver = drivers[best(drivers, syringe()) else panic("it has a driver")]
  expect driver.translate(syringe(), :dose(10_000)) == Command { opcode: :push, argument: 2000 }
  expect driver.translate(syringe(), :dose(10_005)) fails :out_of_range
  expect driver.translate(syringe(), :dose(12)) fails :inexact
  expect driver.translate(syringe(), :stir(5)) fails :wrong_kind
}

fn check_shortcuts(device: Description, request: Request) {
  for driver in standard() {
    plain: Command? = driver.translate(device, request) catch _ { none }
    expect driver.shortcut(device).translate(request) == plain
  }
}

test "a standard driver's shortcut gives just the commands that it would" (
  device: Description,
  request: Request,
) {
  check_shortcuts(device, request)
}

test "a shortcut agrees with its driver around a pump's limit" {
  max_microliters: u32 = each(1, 4, 5, 9999, 10_000, 0xffff_fffe, 0xffff_ffff)
  limits = description.PumpLimits { microliters_per_tick: 1, max_microliters }
  for near in [0, Int(max_microliters), 0xffff_ffff] {
    for amount in near - 11..=near + 11 {
      microliters = u32.of(amount) else continue
      check_shortcuts(Description { ..syringe(), function: :pump(limits) }, :dose(microliters))
    }
  }
}

fn translate_nothing(_device: Description, _request: Request) -> Command fails Rejection {
  fail :inexact
}

test "any other driver is asked every time" (request: Request) {
  other = Driver { ..with_table([]), translate: translate_nothing }
  expect other.shortcut(syringe()).translate(request) is none
}
