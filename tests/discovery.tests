import benchbus { Bus, Unavailable }
import ../bench { Bench, root }
import ../catalog { Blueprint }
import ../drivers { Driver }
import ../procedure { BadRequest, Procedure }
import ../protocol { Socket }
import ./helpers { by_serial, drain }
import ./lab { Lab, valve_and_pump }

test "the walk finds every device, depth first, and binds its driver" {
  var bench = Bench(3)
  hub = bench.plug_new(catalog.hub(1, 4), root, 0)
  _ = bench.plug_new(catalog.stirrer(5), root, 2)
  _ = bench.plug_new(catalog.valve(4, 6), hub, 3)
  _ = bench.plug_new(catalog.pump(2, 0), hub, 0)
  _ = bench.plug_new(catalog.syringe_pump(3, 0), hub, 1)

  var bus = Bus.new(bench)
  ids = bus.attached()
  expect drain(edit bus) == ids.map(id => benchbus.Event.attached(id))
  expect ids.all(id => bus.description(id)?.serial == id.address)
  expect ids.map(id => bus.driver_name(id) else "-") == ["-", "pump", "syringe", "valve", "stirrer"]
  expect bus.socket(ids[3]) == Socket { hub: 1, port: 3 }
}

test "pulling a hub removes its branch, deepest first, and nothing else" {
  var bench = Bench(2)
  outer = bench.plug_new(catalog.hub(1, 2), root, 0)
  inner = bench.plug_new(catalog.hub(2, 2), outer, 1)
  _ = bench.plug_new(catalog.pump(3, 0), inner, 0)
  _ = bench.plug_new(catalog.pump(4, 0), root, 1)
  var bus = Bus.new(bench)
  ids = bus.attached()
  _ = drain(edit bus)

  bus.bench.unplug(outer)
  bus.step()
  expect drain(edit bus) == [:removed(ids[2]), :removed(ids[1]), :removed(ids[0])]
  expect bus.attached() == [ids[3]] and bus.description(ids[2]) is none

  bus.bench.plug(outer, root, 0)
  bus.step()
  expect bus.attached().size == 4 and by_serial(bus, 3) != ids[2] and by_serial(bus, 4) == ids[3]
}

test "a device that's swapped between two steps is noticed" {
  var bench = Bench(1)
  first = bench.plug_new(catalog.pump(1, 0), root, 0)
  var bus = Bus.new(bench)
  departed = by_serial(bus, 1)

  bus.bench.unplug(first)
  _ = bus.bench.plug_new(catalog.pump(1, 0), root, 0)
  bus.step()
  newcomer = by_serial(bus, 1)
  expect drain(edit bus) == [:attached(departed), :removed(departed), :attached(newcomer)]
  expect newcomer != departed and newcomer.address == departed.address
}

test "a malformed hub is refused and hides its branch, while the rest carries on" {
  var bench = Bench(2)
  hub = bench.plug_new(catalog.corrupted(catalog.hub(1, 2)), root, 0)
  _ = bench.plug_new(catalog.pump(2, 0), hub, 0)
  _ = bench.plug_new(catalog.pump(3, 0), root, 1)
  var bus = Bus.new(bench)
  [:refused(refused, why), :attached(pump)] = drain(edit bus) else panic("two devices are seen")
  expect why == :malformed(:wrong_checksum) and bus.attached() == [pump]
  expect bus.socket(refused) == Socket { hub: 0, port: 0 }

  _ = bus.bench.plug_new(catalog.pump(4, 0), hub, 1)
  bus.step()
  expect drain(edit bus).is_empty()

  bus.bench.unplug(hub)
  bus.step()
  expect drain(edit bus) == [:removed(refused)]
}

test "a hub that lies about its ports is used as far as they're both real and described" {
  described: u8 = each(1, 2, 255)
  lie = catalog.hub(1, described).description.encode()
  var bus = Bus.new(Bench(1))
  hub = bus.bench.plug_new(Blueprint { ..catalog.hub(1, 2), false_description: lie }, root, 0)
  bus.step()

  for port in 0..2 { _ = bus.bench.plug_new(catalog.pump(2, 0), hub, u8(port)) }
  bus.step()
  expect bus.attached().size == 1 + min(described, 2)
}

test "a device that no driver wants is attached without one, and so is every hub" {
  var bench = Bench(2)
  _ = bench.plug_new(catalog.stirrer(1), root, 0)
  _ = bench.plug_new(catalog.hub(2, 1), root, 1)
  for_hubs = Driver { name: "hub", matches: [:kind(:hub)], translate: drivers.translate_standard }
  bus = Bus.new(bench, [for_hubs])
  expect bus.attached().size == 2 and bus.attached().all(id => bus.driver_name(id) is none)
}

test "find doesn't guess" {
  var bench = Bench(2)
  for port in 0..2 { _ = bench.plug_new(catalog.pump(7, 0), root, u8(port)) }
  bus = Bus.new(bench)
  expect bus.find(device => device.serial == 7) fails :ambiguous
  expect bus.find(device => device.serial == 8) fails :missing
}

test "of two parts that swap ports, one is attached before its old stay has ended" {
  var lab = Lab(valve_and_pump())
  _ = lab.runner.submit(lab.id(:water), :dose(500))
  lab.run_to(3)
  lab.unplug(:valve)
  lab.unplug(:water)
  lab.plug(:valve, 1)
  lab.plug(:water, 0)
  lab.step()
  expect lab.events_on(4) == [
    "removed(device 1 at address 1)",
    "attached(device 3 at address 1)",
    "ended(device 2 at address 2, 0, cancelled(in_flight))",
    "removed(device 2 at address 2)",
    "attached(device 4 at address 2)",
  ]
  expect "{lab.runner.find(device => device.serial == 2)}" == "device 3 at address 1"
  expect lab.given(:water) == 100
}

test "a pump that doesn't describe itself is refused, gets no work, and is reported as removed" {
  var lab = Lab(valve_and_pump(), undescribed: 2)
  pump = lab.id(:water)
  expect lab.events_on(0)[1] == "refused(device 2 at address 2, the device didn't describe itself)"
  expect lab.runner.submit(pump, :dose(500)) fails Unavailable(why)
    and "{why}" == "the device has no driver"
  expect lab.runner.start(Procedure {
    ..lab.visit(),
    closing: [(pump, :dose(500))],
  }) fails BadRequest(bad) and "{bad}" == "closing request 1: the device has no driver"

  lab.unplug(:water)
  expect lab.run_to(1) == ["1: water removed"]
}
