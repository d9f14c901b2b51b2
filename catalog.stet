// The parts that a bench is built from. Make a Blueprint of your own for any other.

pub module

import ./description { Description, Function, Name, Positive8, PumpLimits }
import ./simulation/instrument

pub type Firmware = instrument.Firmware

pub data Blueprint {
  description: Description,
  firmware: Firmware = :standard,
  supply_microliters: u32 = 0,

  // Bytes that the part reports in place of its true description, to simulate a corrupt or lying
  // one.
  false_description: List<u8>? = none,
}

pub const benchworks_vendor: u16 = 0xbe01
pub const plunger_vendor: u16 = 0x5e02
pub const syringe_product: u16 = 1
pub const syringe_step_microliters = 5

pub fn hub(serial: u32, ports: Positive8) -> Blueprint {
  Blueprint { description: benchworks(1, serial, "Hub", :hub(ports)) }
}

pub fn pump(serial: u32, supply_microliters: u32) -> Blueprint {
  limits = PumpLimits { microliters_per_tick: 50, max_microliters: 100_000 }
  Blueprint {
    description: benchworks(2, serial, "Peristaltic pump", :pump(limits)),
    supply_microliters,
  }
}

pub fn valve(serial: u32, positions: Positive8) -> Blueprint {
  Blueprint { description: benchworks(3, serial, "Selector valve", :valve(positions)) }
}

pub fn stirrer(serial: u32) -> Blueprint {
  Blueprint { description: benchworks(4, serial, "Magnetic stirrer", :stirrer(1500)) }
}

// This pump doesn't know the standard `dose` command, so it needs its vendor's driver.
pub fn syringe_pump(serial: u32, supply_microliters: u32) -> Blueprint {
  description = Description {
    vendor: plunger_vendor,
    product: syringe_product,
    revision: 1,
    serial,
    name: "Syringe pump",
    function: :pump(PumpLimits { microliters_per_tick: 10, max_microliters: 10_000 }),
  }

  Blueprint { description, firmware: :stepping(syringe_step_microliters), supply_microliters }
}

// Returns the same part with the last byte of its description flipped, which breaks the checksum.
pub fn corrupted(blueprint: Blueprint) -> Blueprint {
  var bytes = blueprint.description.encode()
  bytes[bytes.size - 1] ^= 0xff
  Blueprint { ..blueprint, false_description: bytes }
}

fn benchworks(product: u16, serial: u32, name: Name, function: Function) -> Description {
  Description { vendor: benchworks_vendor, product, revision: 1, serial, name, function }
}
