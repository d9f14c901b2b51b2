// A dilution series. A selector valve leads to one vial after another, and two pumps fill each at
// the same time. The dye comes from a syringe pump, so its doses go through that vendor's driver.

import benchbus { Bus, Outcome }
import benchbus/bench { Bench, root }
import benchbus/catalog

const vial_count = 6
const vial_microliters: u32 = 1600

data Spoiled { outcome: Outcome }

// Devices work side by side, so a step that depends on another has to wait for it and check it.
fn finish(edit bus: Bus<Bench>) fails Spoiled {
  bus.run_until_idle()
  while bus.next_event() is some(event) {
    if event is :ended(_, _, outcome) and outcome != :completed { fail Spoiled { outcome } }
  }
}

fn main() {
  var parts = Bench(3)
  _ = parts.plug_new(catalog.valve(1, vial_count), root, 0)
  dye_part = parts.plug_new(catalog.syringe_pump(2, 5000), root, 1)
  water_part = parts.plug_new(catalog.pump(3, 50_000), root, 2)

  var bus = Bus.new(parts)
  valve = bus.find(device => device.serial == 1)
  dye = bus.find(device => device.serial == 2)
  water = bus.find(device => device.serial == 3)

  for vial in 1..=vial_count {
    _ = bus.submit(valve, :switch(u8(vial)))
    finish(edit bus)

    dye_before = bus.bench.reading(dye_part).dispensed_microliters
    water_before = bus.bench.reading(water_part).dispensed_microliters
    share = vial_microliters >> vial
    _ = bus.submit(dye, :dose(share))
    _ = bus.submit(water, :dose(vial_microliters - share))
    finish(edit bus)

    dye_given = bus.bench.reading(dye_part).dispensed_microliters - dye_before
    water_given = bus.bench.reading(water_part).dispensed_microliters - water_before
    bar = "#".repeat(dye_given / 25)
    Console.print("vial {vial}: {dye_given} uL of dye in {water_given} uL of water  {bar}")
  }

  _ = bus.submit(valve, :switch(0))
  finish(edit bus)
}
