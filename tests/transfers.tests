import benchbus { Bus, DeviceId, Event, Unavailable }
import crc
import ../bench { Bench, PartId, root }
import ../catalog { Blueprint }
import ../description { PumpLimits }
import ../drivers { Driver, Rejection }
import ./helpers { Relay, by_serial, drain }

// Plugs a part in and lets the bus find it, leaving no events to read.
fn attach(edit bus: Bus<Bench>, blueprint: Blueprint, hub: PartId, port: u8) -> (PartId, DeviceId) {
  part = bus.bench.plug_new(blueprint, hub, port)
  bus.step()
  _ = drain(edit bus)
  (part, by_serial(bus, blueprint.description.serial))
}

test "devices dose, switch and stir side by side" {
  var bus = Bus.new(Bench(3))
  (pump_part, pump) = attach(edit bus, catalog.syringe_pump(1, 1000), root, 0)
  (valve_part, valve) = attach(edit bus, catalog.valve(2, 6), root, 1)
  (stirrer_part, stirrer) = attach(edit bus, catalog.stirrer(3), root, 2)

  began = bus.now()
  first = bus.submit(pump, :dose(50))
  second = bus.submit(pump, :dose(50))
  switch = bus.submit(valve, :switch(4))
  stir = bus.submit(stirrer, :stir(300))
  bus.run_until_idle()

  expect drain(edit bus) == [
    :ended(stirrer, stir, :completed),
    :ended(pump, first, :completed),
    :ended(valve, switch, :completed),
    :ended(pump, second, :completed),
  ]

  expect bus.now() - began == 1 + 5 + 5
  expect bus.bench.reading(pump_part).dispensed_microliters == 100
  expect bus.bench.reading(valve_part).position == 4 and bus.bench.reading(stirrer_part).rpm == 300
}

test "pulling a hub cancels the work beneath it, and no other" {
  var bus = Bus.new(Bench(2))
  (hub_part, hub) = attach(edit bus, catalog.hub(1, 1), root, 0)
  (pump_part, pump) = attach(edit bus, catalog.pump(2, 9000), hub_part, 0)
  (_, bystander) = attach(edit bus, catalog.pump(3, 9000), root, 1)
  running = bus.submit(pump, :dose(1000))
  unharmed = bus.submit(bystander, :dose(1000))
  for _ in 0..4 { bus.step() }

  bus.bench.unplug(hub_part)
  late = bus.submit(pump, :dose(1000))  // The bus hasn't noticed yet.
  bus.run_until_idle()
  expect drain(edit bus) == [
    :ended(pump, running, :cancelled(:in_flight)),
    :ended(pump, late, :cancelled(:unsent)),
    :removed(pump),
    :removed(hub),
    :ended(bystander, unharmed, :completed),
  ]

  expect bus.bench.reading(pump_part).dispensed_microliters == 150
}

test "a newcomer gets none of a departed pump's commands, nor its turn" {
  var bus = Bus.new(Bench(1))
  (departed_part, departed) = attach(edit bus, catalog.pump(1, 9000), root, 0)
  for _ in 0..2 { _ = bus.submit(departed, :dose(500)) }
  bus.step()

  bus.bench.unplug(departed_part)
  (part, newcomer) = attach(edit bus, catalog.pump(2, 9000), root, 0)
  expect newcomer.address == departed.address
  expect bus.submit(departed, :dose(500)) fails Unavailable.departed

  // This is still running when the departed pump's result would have been due.
  own = bus.submit(newcomer, :dose(1234))
  bus.run_until_idle()
  expect drain(edit bus) == [Event.ended(newcomer, own, :completed)]
  expect bus.bench.reading(part).dispensed_microliters == 1234
}

test "a transfer fails if its pump runs dry or jams, and the next is still tried" {
  var bus = Bus.new(Bench(1))
  (part, pump) = attach(edit bus, catalog.pump(1, 1000), root, 0)
  too_much = bus.submit(pump, :dose(1001))
  jammed = bus.submit(pump, :dose(500))
  last = bus.submit(pump, :dose(10))
  for _ in 0..3 { bus.step() }
  bus.bench.set_jammed(part, true)
  bus.bench.set_jammed(part, false)
  bus.run_until_idle()

  expect drain(edit bus) == [
    :ended(pump, too_much, :failed(:empty)),
    :ended(pump, jammed, :failed(:jammed)),
    :ended(pump, last, :completed),
  ]

  expect bus.bench.reading(part).dispensed_microliters == 60
}

test "a request that isn't accepted leaves no trace" {
  var bus = Bus.new(Bench(3))
  (_, hub) = attach(edit bus, catalog.hub(1, 1), root, 0)
  (_, valve) = attach(edit bus, catalog.valve(2, 6), root, 1)
  _ = bus.bench.plug_new(catalog.corrupted(catalog.pump(3, 1000)), root, 2)
  bus.step()
  [:refused(refused, _)] = drain(edit bus) else panic("the corrupt pump is refused")

  expect bus.submit(hub, :dose(1)) fails Unavailable.no_driver
  expect bus.submit(refused, :dose(1)) fails Unavailable.no_driver
  expect bus.submit(valve, :dose(1)) fails Rejection.wrong_kind
  bus.run_until_idle()
  expect bus.accepted_count == 0 and drain(edit bus).is_empty()
}

test "a malformed newcomer with a right checksum gets nothing, while its neighbor carries on" {
  var bus = Bus.new(Bench(2))
  (departed_part, departed) = attach(edit bus, catalog.pump(1, 9000), root, 0)
  (_, neighbor) = attach(edit bus, catalog.pump(2, 9000), root, 1)
  lost = bus.submit(departed, :dose(500))
  unharmed = bus.submit(neighbor, :dose(500))
  bus.step()

  // The last four bytes before the checksum are the largest dose, which may not be zero.
  var bytes = catalog.pump(3, 9000).description.encode()
  end = bytes.size - 4
  bytes.store_le32(end - 4, 0)
  bytes.store_le32(end, crc.crc32(0, bytes[..end]))
  bus.bench.unplug(departed_part)
  part =
    bus.bench.plug_new(Blueprint { ..catalog.pump(3, 9000), false_description: bytes }, root, 0)
  bus.step()

  [cancelled, removed, :refused(newcomer, why)] = drain(edit bus) else panic("it's refused")
  expect cancelled == :ended(departed, lost, :cancelled(:in_flight))
    and removed == :removed(departed)
  expect why is :malformed(:invalid_record(_)) and newcomer.address == departed.address
  expect bus.submit(newcomer, :dose(500)) fails Unavailable.no_driver

  bus.run_until_idle()
  expect drain(edit bus) == [Event.ended(neighbor, unharmed, :completed)]
  expect bus.bench.reading(part).dispensed_microliters == 0
}

test "a syringe pump that's left to the generic driver fails its doses" {
  generic = Driver { name: "pump", matches: [:kind(:pump)], translate: drivers.translate_standard }
  var bus = Bus.new(Bench(1), [generic])
  (_, pump) = attach(edit bus, catalog.syringe_pump(1, 1000), root, 0)
  dose = bus.submit(pump, :dose(50))
  bus.run_until_idle()
  expect drain(edit bus) == [Event.ended(pump, dose, :failed(:unsupported))]
}

test "after a start that fails, the next has its turn a tick later" {
  var bus = Bus.new(Bench(1))
  (_, pump) = attach(edit bus, catalog.pump(1, 0), root, 0)
  for dose in List.filled_by(2, _ => bus.submit(pump, :dose(50))) {
    bus.step()
    expect drain(edit bus) == [Event.ended(pump, dose, :failed(:empty))]
  }
}

test "a departed pump's id is still refused after a new bus takes the bench over" {
  var first = Bus.new(Bench(1))
  (departed_part, departed) = attach(edit first, catalog.pump(1, 9000), root, 0)
  first.bench.unplug(departed_part)
  (part, _) = attach(edit first, catalog.pump(2, 9000), root, 0)

  var second = Bus.new(take first.bench)
  expect by_serial(second, 2).address == departed.address
  expect second.submit(departed, :dose(500)) fails Unavailable.departed
  second.run_until_idle()
  expect second.bench.reading(part).dispensed_microliters == 0
}

test "after a power cut, the work is cancelled and the pump is found again" {
  var bus = Bus.new(Bench(1))
  (_, before) = attach(edit bus, catalog.pump(1, 9000), root, 0)
  dose = bus.submit(before, :dose(500))
  bus.step()

  _ = bus.bench.reset()
  bus.run_until_idle()
  expect drain(edit bus) == [
    :ended(before, dose, :cancelled(:in_flight)),
    :removed(before),
    :attached(by_serial(bus, 1)),
  ]
}

test "a dose far beyond the catalog's completes, on a pump that's built for it" {
  var large = catalog.pump(1, 1_000_000), bus = Bus.new(Bench(1))
  large.description.function =
    :pump(PumpLimits { microliters_per_tick: 1000, max_microliters: 1_000_000 })
  (part, pump) = attach(edit bus, large, root, 0)
  dose = bus.submit(pump, :dose(200_000))
  for _ in 0..200 { bus.step() }
  expect drain(edit bus).is_empty()

  bus.step()
  expect drain(edit bus) == [Event.ended(pump, dose, :completed)]
  expect bus.bench.reading(part).dispensed_microliters == 200_000
}

test "no call that's given a departed pump's id puts a command on the wire" {
  var bus = Bus.new(Relay { bench: Bench(1) })
  departed_part = bus.bench.bench.plug_new(catalog.pump(1, 9000), root, 0)
  bus.step()
  departed = by_serial(bus, 1)
  bus.bench.bench.unplug(departed_part)
  part = bus.bench.bench.plug_new(catalog.pump(2, 9000), root, 0)
  bus.step()
  expect by_serial(bus, 2).address == departed.address

  expect bus.submit(departed, each(:dose(50), :switch(1), :stir(300))) fails Unavailable.departed
  expect bus.description(departed) is none
  expect bus.driver_name(departed) is none and bus.socket(departed) is none
  for _ in 0..3 { bus.run_until_idle() }
  expect bus.bench.commands.is_empty() and bus.bench.bench.reading(part).dispensed_microliters == 0
}
