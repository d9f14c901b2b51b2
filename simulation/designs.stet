// What parts of one design have in common is kept once, so that a part is only a few numbers.

import ../catalog { Blueprint }
import ../description { Function, flip_serial }
import ./instrument { Firmware, Instrument }

// The bytes are what the part reports, true or false, with its serial number's bits flipped out of
// them. So parts that are corrupt in the same way share a design too.
type Design { bytes: List<u8>, function: Function, firmware: Firmware }

// The first part that was made to a design, as it was when new.
type Prototype { instrument: Instrument, supply_microliters: u32 }

// All that it takes to get a blueprint back. The supply is kept as the bits in which it differs
// from the prototype's, which are usually none.
pub data Make { design: u32, serial: u32, supply_bits: u32 }

// The two are in the same order.
pub type Designs { designs: Set<Design> = Set(), prototypes: List<Prototype> = [] }

pub fn Designs.new() -> Designs { Designs {} }

pub fn Designs.file(edit self, blueprint: Blueprint) -> Make {
  var bytes = blueprint.false_description else blueprint.description.encode()
  flip_serial(edit bytes, blueprint.description.serial)
  design = Design { bytes, function: blueprint.description.function, firmware: blueprint.firmware }

  supply_microliters = blueprint.supply_microliters
  position = @designs.position(design) else {
    instrument = Instrument(design.function, design.firmware, supply_microliters)
    @prototypes.push(Prototype { instrument, supply_microliters })
    @designs.put(design)
    @designs.size - 1
  }

  Make {
    design: u32(position),
    serial: blueprint.description.serial,
    supply_bits: supply_microliters ^ @prototypes[position].supply_microliters,
  }
}

// Returns the bytes in which a part describes itself.
pub fn Designs.describe(self, make: Make) -> List<u8> {
  var bytes = copy @designs.key_at(make.design).bytes
  flip_serial(edit bytes, make.serial)
  bytes
}

// Replaces an instrument with a part's own, at rest.
pub inline fn Designs.set_up(
  self,
  edit instrument: Instrument,
  make: Make,
  dispensed: u32,
  is_jammed: Bool,
) {
  instrument = @prototypes[make.design].instrument
  supply_microliters = @prototypes[make.design].supply_microliters ^ make.supply_bits
  instrument.restore(supply_microliters, dispensed, is_jammed)
}
