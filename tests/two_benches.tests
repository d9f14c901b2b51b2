// Runs two benches in one program, and gives each one's bus the other's ids.

import benchbus { Bus, DeviceId, Event, Unavailable }
import random
import ../bench { Bench, PartId, root }
import ../catalog
import ../drivers { Request }
import ./helpers { Relay, by_serial, drain }
import ./samples { any_blueprint }

// A bench with one pump, and its bus.
type Station { bus: Bus<Bench>, part: PartId, pump: DeviceId }

fn Station.new(take bench: Bench) -> Station {
  part = bench.plug_new(catalog.pump(1, 50_000), root, 0)
  var bus = Bus.new(bench)
  _ = drain(edit bus)
  Station { pump: by_serial(bus, 1), part, bus }
}

fn Station.dispensed(self) -> Int { @bus.bench.reading(@part).dispensed_microliters }

test "the water pump's id doesn't dose the acid pump on another bench" {
  var water = Station(Bench(1, number: 1)), acid = Station(Bench(1, number: 2))
  expect acid.bus.submit(water.pump, :dose(500)) fails Unavailable.other_bench
  expect acid.bus.accepted_count == 0
  water.bus.run_until_idle()
  acid.bus.run_until_idle()
  expect water.dispensed() == 0 and acid.dispensed() == 0

  dose = water.bus.submit(water.pump, :dose(500))
  water.bus.run_until_idle()
  acid.bus.run_until_idle()
  expect drain(edit water.bus) == [Event.ended(water.pump, dose, :completed)]
  expect water.dispensed() == 500 and acid.dispensed() == 0
}

test "two benches' ids differ, and one describes nothing on the other" {
  water = Station(Bench(1, number: 1)).pump
  var acid = Station(Bench(1, number: 2))
  expect water != acid.pump and water.bench_number == 1 and acid.pump.bench_number == 2
  expect "{water}" == "device 1 at address 1 on bench 1"
  expect "{acid.pump}" == "device 1 at address 1 on bench 2"

  expect acid.bus.description(water) is none
  expect acid.bus.driver_name(water) is none and acid.bus.socket(water) is none
  expect acid.bus.submit(water, :stir(300)) fails Unavailable.other_bench
}

test "a pump that's pulled out has only departed from its own bench" {
  var water = Station(Bench(1, number: 1)), acid = Station(Bench(1, number: 2))
  water.bus.bench.unplug(water.part)
  water.bus.step()
  expect water.bus.submit(water.pump, :dose(500)) fails Unavailable.departed
  expect acid.bus.submit(water.pump, :dose(500)) fails Unavailable.other_bench
}

test "a bench keeps its number under a new bus, behind a wire that wraps it" {
  water = Station(Bench(1, number: 1))
  acid = Station(Bench(1, number: 2))
  var bus = Bus.new(Relay { bench: take acid.bus.bench })
  expect bus.submit(acid.pump, :dose(500)) fails Unavailable.departed
  expect bus.submit(water.pump, :dose(500)) fails Unavailable.other_bench

  pump = by_serial(bus, 1)
  dose = bus.submit(pump, :dose(500))
  bus.run_until_idle()
  expect pump.bench_number == 2
  expect drain(edit bus) == [:attached(pump), :ended(pump, dose, :completed)]
}

test "the lowest and highest numbers are told apart, also after a power cut" {
  var low = Station(Bench(1)), high = Station(Bench(1, number: 65_535))
  expect "{low.pump}" == "device 1 at address 1"
  expect "{high.pump}" == "device 1 at address 1 on bench 65535"
  expect low.bus.submit(high.pump, :dose(500)) fails Unavailable.other_bench
  expect high.bus.submit(low.pump, :dose(500)) fails Unavailable.other_bench

  _ = low.bus.bench.reset()
  _ = high.bus.bench.reset()
  low.bus.step()
  high.bus.step()
  for id in [high.pump, by_serial(high.bus, 1)] {
    expect low.bus.submit(id, :dose(500)) fails Unavailable.other_bench
  }

  for id in [low.pump, by_serial(low.bus, 1)] {
    expect high.bus.submit(id, :dose(500)) fails Unavailable.other_bench
  }
}

// Plugs in and pulls out parts of every sort, cuts the power and changes the bus. Returns the last
// bus, and every id that was reported on the way.
fn used_bus(number: u16, seed: Int) -> (Bus<Bench>, List<DeviceId>) {
  var bus = Bus.new(Bench(3, number)), rng = random.new(seed)
  var parts: List<PartId> = [root], ids = List<DeviceId>()
  for _ in 0..40 {
    part = if rng.chance(0.4) { root } else { parts[rng.below(parts.size)] }
    match rng.below(12) {
      0 => bus = Bus.new(take bus.bench)
      1 => _ = bus.bench.reset()
      2..=4 => bus.bench.unplug(part) catch _ { continue }
      else => {
        blueprint = any_blueprint(edit rng)
        parts.push(bus.bench.plug_new(blueprint, part, u8(rng.below(3))) catch _ { continue })
      }
    }

    bus.step()
    for event in drain(edit bus) {
      if event is :attached(id) | :refused(id, _) { ids.push(id) }
    }
  }

  (bus, ids)
}

test "no id from another bench moves or describes anything" (
  here: u16,
  there: u16,
  seed: u32,
  request: Request,
) {
  if here == there { return }

  // With the same past, the benches differ in nothing but their numbers.
  (_, strangers) = used_bus(there, Int(seed) + each(0, 1))
  var (bus, own) = used_bus(here, seed)
  for id in strangers {
    expect not own.has(id)
    expect bus.description(id) is none and bus.driver_name(id) is none and bus.socket(id) is none
    answer = "accepted as {Int(bus.submit(id, request))}" catch why { "{why}" }
    expect answer == "the device is on another bench"
  }

  bus.run_until_idle()
  expect bus.accepted_count == 0 and drain(edit bus).is_empty()
  expect Set.of(own + strangers).size == own.size + strangers.size
}
