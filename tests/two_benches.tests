// Runs two benches in one program, and gives each one's bus the other's ids.

import benchbus { Bus, DeviceId, Event }
import ../bench { Bench, PartId, root }
import ../catalog
import ./helpers { by_serial, drain }

// A bench with one pump, and its bus.
type Station { bus: Bus<Bench>, part: PartId, pump: DeviceId }

fn Station.new(take bench: Bench) -> Station {
  part = bench.plug_new(catalog.pump(1, 50_000), root, 0)
  var bus = Bus.new(bench)
  _ = drain(edit bus)
  Station { pump: by_serial(bus, 1), part, bus }
}

fn Station.dispensed(self) -> Int { @bus.bench.reading(@part).dispensed_microliters }

test "the water pump's id doesn't dose the acid pump on another bench" {
  var water = Station(Bench(1, number: 1)), acid = Station(Bench(1, number: 2))
  expect acid.bus.submit(water.pump, :dose(500)) fails _
  expect acid.bus.accepted_count == 0
  water.bus.run_until_idle()
  acid.bus.run_until_idle()
  expect water.dispensed() == 0 and acid.dispensed() == 0

  dose = water.bus.submit(water.pump, :dose(500))
  water.bus.run_until_idle()
  acid.bus.run_until_idle()
  expect drain(edit water.bus) == [Event.ended(water.pump, dose, :completed)]
  expect water.dispensed() == 500 and acid.dispensed() == 0
}
