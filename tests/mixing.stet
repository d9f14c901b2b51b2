// The bench and the procedure that most tests of procedures use. It isn't a .tests file, since
// test/procedure_load.stet imports it too.

import benchbus { Bus, DeviceId }
import ../bench { Bench, PartId, root }
import ../catalog { Blueprint }
import ../procedure { Procedure }

pub data Kit<T: Plain> { valve: T, water: T, dye: T, stirrer: T }

// These are in the order of a Kit's fields, which is that of their ports and serial numbers too.
pub fn kit_blueprints(water: Blueprint = catalog.pump(2, 1_000_000)) -> List<Blueprint> {
  [catalog.valve(1, 6), water, catalog.syringe_pump(3, 1_000_000), catalog.stirrer(4)]
}

pub fn mixing_bus(number: u16 = 0) -> (Bus<Bench>, Kit<PartId>, Kit<DeviceId>) {
  var bench = Bench(4, number: number), parts = List<PartId>()
  for port, blueprint in kit_blueprints() { parts.push(bench.plug_new(blueprint, root, u8(port))) }
  bus = Bus.new(bench)
  ids = kit_of(bus.attached())
  (bus, kit_of(parts), ids)
}

pub fn kit_of<T: Plain>(items: [T]) -> Kit<T> {
  [valve, water, dye, stirrer] = items else panic("a kit has four devices")
  Kit { valve, water, dye, stirrer }
}

pub fn mix(
  ids: Kit<DeviceId>,
  dye_microliters: u32 = 50,
  retries: u8 = 0,
  pause: Int = 10,
) -> Procedure {
  Procedure {
    stages: [
      :requests([(ids.valve, :switch(2))]),
      :requests([(ids.water, :dose(500)), (ids.dye, :dose(dye_microliters))]),
      :requests([(ids.stirrer, :stir(300))]),
      :pause(pause),
    ],
    closing: [(ids.stirrer, :stir(0)), (ids.valve, :switch(0))],
    retries,
  }
}
