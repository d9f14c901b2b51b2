// What parts of one design have in common is kept once, so that a part is only a few numbers.

import ../catalog { Blueprint }
import ../description { Description }
import ./instrument { Firmware, Instrument }

// A false description is kept as its difference from the true one, so that parts which are corrupt
// in the same way share a design too. The serial number here is always 0.
type Design { description: Description, firmware: Firmware, damage: List<u8>? }

// The first part that was made to a design, as it was when new.
type Prototype { instrument: Instrument, supply_microliters: u32 }

// All that it takes to get a blueprint back. The supply is kept as the bits in which it differs
// from the prototype's, which are usually none.
pub data Make { design: u32, serial: u32, supply_bits: u32 }

pub type Designs { prototypes: Map<Design, Prototype> = Map() }

pub fn Designs.new() -> Designs { Designs {} }

pub fn Designs.file(edit self, blueprint: Blueprint) -> Make {
  design = Design {
    description: Description { ..blueprint.description, serial: 0 },
    firmware: blueprint.firmware,
    damage: blueprint.false_description.map(bytes => xor(bytes, blueprint.description.encode())),
  }

  supply_microliters = blueprint.supply_microliters
  position = @prototypes.position(design) else {
    instrument = Instrument(design.description.function, design.firmware, supply_microliters)
    @prototypes.position_or_insert(design, Prototype { instrument, supply_microliters })
  }

  Make {
    design: u32(position),
    serial: blueprint.description.serial,
    supply_bits: supply_microliters ^ @prototypes.value_at(position).supply_microliters,
  }
}

// Returns the bytes in which a part describes itself.
pub fn Designs.describe(self, make: Make) -> List<u8> {
  design = @prototypes.key_at(make.design)
  truth = design.description.encode_with_serial(make.serial)
  if design.damage is some(damage) { xor(damage, truth) } else { truth }
}

// Returns a part's instrument, at rest.
pub inline fn Designs.instrument(self, make: Make, dispensed: u32, is_jammed: Bool) -> Instrument {
  prototype = @prototypes.value_at(make.design)
  prototype.instrument.at_rest(
    prototype.supply_microliters ^ make.supply_bits,
    dispensed,
    is_jammed,
  )
}

// The result is as long as `bytes`, so doing this twice with one mask gives them back.
fn xor(bytes: [u8], mask: [u8]) -> List<u8> {
  var mixed = copy bytes
  for at in 0..min(bytes.size, mask.size) { mixed[at] ^= mask[at] }
  mixed
}
