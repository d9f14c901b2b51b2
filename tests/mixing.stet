// The bench and the procedure that most tests of procedures use. It isn't a .tests file, since
// test/procedure_load.stet imports it too.

import benchbus { Bus, DeviceId }
import ../bench { Bench, PartId, root }
import ../catalog
import ../procedure { Procedure }

pub data Kit<T: Plain> { valve: T, water: T, dye: T, stirrer: T }

pub fn mixing_bus(
  number: u16 = 0,
  water_microliters: u32 = 1_000_000,
) -> (Bus<Bench>, Kit<PartId>, Kit<DeviceId>) {
  var bench = Bench(4, number: number)
  parts = Kit {
    valve: bench.plug_new(catalog.valve(1, 6), root, 0),
    water: bench.plug_new(catalog.pump(2, water_microliters), root, 1),
    dye: bench.plug_new(catalog.syringe_pump(3, 1_000_000), root, 2),
    stirrer: bench.plug_new(catalog.stirrer(4), root, 3),
  }

  bus = Bus.new(bench)
  ids = kit_of(bus.attached().sorted_by(id => bus.description(id)?.serial else 0))
  (bus, parts, ids)
}

pub fn kit_of(ids: [DeviceId]) -> Kit<DeviceId> {
  [valve, water, dye, stirrer] = ids else panic("a kit has four devices")
  Kit { valve, water, dye, stirrer }
}

pub fn mix(
  ids: Kit<DeviceId>,
  dye_microliters: u32 = 50,
  retries: u8 = 0,
  pause: Int = 10,
) -> Procedure {
  Procedure {
    stages: [
      :requests([(ids.valve, :switch(2))]),
      :requests([(ids.water, :dose(500)), (ids.dye, :dose(dye_microliters))]),
      :requests([(ids.stirrer, :stir(300))]),
      :pause(pause),
    ],
    closing: [(ids.stirrer, :stir(0)), (ids.valve, :switch(0))],
    retries,
  }
}
