// Random parts for the comparisons, with odd limits as well as those in the catalog.

import random
import ../catalog { Blueprint, Firmware }
import ../description { Description, Function, Positive16, Positive32, Positive8, PumpLimits }

// Returns a number from 0 to `most`, favoring small ones and those at the top.
pub fn any_number(edit rng: random.Rng, most: Int) -> Int {
  match rng.below(8) {
    0 => most - rng.below(min(most, 2) + 1)
    1 => rng.between(0, most)
    2 | 3 => rng.between(0, min(most, 3000))
    else => rng.between(0, min(most, 12))
  }
}

fn any_positive(edit rng: random.Rng, most: Int) -> Int { 1 + any_number(edit rng, most - 1) }

fn any_function(edit rng: random.Rng) -> Function {
  match rng.below(5) {
    0 => :hub(Positive8(any_positive(edit rng, 255)))
    1 => :valve(Positive8(any_positive(edit rng, 255)))
    2 => :stirrer(Positive16(any_positive(edit rng, 0xffff)))
    else => :pump(PumpLimits {
      microliters_per_tick: Positive16(any_positive(edit rng, 0xffff)),
      max_microliters: Positive32(0x1_0000_0000 - any_positive(edit rng, 0xffff_ffff)),
    })
  }
}

fn odd_blueprint(edit rng: random.Rng, serial: u32, supply_microliters: u32) -> Blueprint {
  description = Description {
    vendor: if rng.chance(0.5) { catalog.plunger_vendor } else { u16(rng.below(3)) },
    product: u16(rng.below(3)),
    revision: u16(rng.below(3)),
    serial,
    name: "n".repeat(any_positive(edit rng, 255)),
    function: any_function(edit rng),
  }

  step = Positive16(any_positive(edit rng, 0xffff))
  firmware: Firmware = if rng.chance(0.3) { :stepping(step) } else { :standard }
  Blueprint { description, firmware, supply_microliters }
}

fn honest_blueprint(edit rng: random.Rng) -> Blueprint {
  serial = u32(any_number(edit rng, 0xffff_ffff))
  supply = u32(if rng.chance(0.5) { 0xffff_ffff } else { any_number(edit rng, 0xffff_ffff) })
  match rng.below(10) {
    0..=2 => catalog.hub(serial, Positive8(2 + rng.below(3)))
    3 => catalog.pump(serial, supply)
    4 => catalog.syringe_pump(serial, supply)
    5 => catalog.valve(serial, 6)
    6 => catalog.stirrer(serial)
    else => odd_blueprint(edit rng, serial, supply)
  }
}

// Some are corrupt, some report noise, some describe another part, and some overstate their limits.
pub fn any_blueprint(edit rng: random.Rng) -> Blueprint {
  honest = honest_blueprint(edit rng)
  match rng.below(20) {
    0 => catalog.corrupted(honest)
    1 => Blueprint { ..honest, false_description: rng.bytes(rng.below(60)) }
    2 => Blueprint { ..honest, false_description: honest_blueprint(edit rng).description.encode() }
    3 => Blueprint {
      ..catalog.valve(1, 2),
      false_description: catalog.valve(1, 9).description.encode(),
    }
    else => honest
  }
}
