const first_socket = Socket { hub: root_address, port: 0 }
const small_dose = Command { opcode: :dose, argument: 100 }

test "parts only fit together as a tree" {
  var bench = Bench(2)
  outer = bench.add(catalog.hub(1, 2))
  inner = bench.plug_new(catalog.hub(2, 2), outer, 0)
  pump = bench.plug_new(catalog.pump(3, 0), root, 0)

  expect bench.plug(outer, inner, 0) fails :would_loop
  expect bench.plug(outer, outer, 1) fails :would_loop
  expect bench.plug(outer, root, 0) fails :port_in_use
  expect bench.plug(outer, root, 2) fails :no_such_port
  expect bench.plug(outer, pump, 0) fails :no_such_port
  expect bench.plug(inner, root, 1) fails :already_plugged
  expect bench.plug(root, outer, 1) fails :built_in
  expect bench.unplug(root) fails :built_in
  expect bench.unplug(outer) fails :not_plugged
  expect bench.plug(outer, root, 1) succeeds
}

test "a socket's changes are reported once, even if it ends up as it was" {
  var bench = Bench(1)
  pump = bench.plug_new(catalog.pump(1, 0), root, 0)
  expect bench.next_change() == first_socket and bench.next_change() is none

  bench.unplug(pump)
  bench.plug(pump, root, 0)
  expect bench.next_change() == first_socket and bench.next_change() is none
}

test "a hub that was pulled out doesn't report under its old address" {
  var bench = Bench(1)
  hub = bench.plug_new(catalog.hub(1, 2), root, 0)
  expect bench.assign(first_socket, 1)
  _ = bench.plug_new(catalog.pump(2, 0), hub, 1)
  bench.unplug(hub)
  expect bench.next_change() == first_socket and bench.next_change() is none
}

test "everything beneath a pulled hub stops and forgets its address" {
  var bench = Bench(1)
  hub = bench.plug_new(catalog.hub(1, 2), root, 0)
  pump = bench.plug_new(catalog.pump(2, 1000), hub, 1)
  expect bench.assign(first_socket, 1) and bench.assign(Socket { hub: 1, port: 1 }, 2)
  expect bench.describe(2) == catalog.pump(2, 1000).description.encode()
  expect bench.start(2, small_dose) == :working(2)

  bench.tick()
  bench.unplug(hub)
  bench.plug(hub, root, 0)
  bench.tick()
  expect bench.describe(1) is none and bench.collect(2) is none
  expect bench.reading(pump).dispensed_microliters == 50
}

// This is the danger that the stack has to guard against.
test "a command goes to whichever part has the address" {
  var bench = Bench(1)
  departed = bench.plug_new(catalog.pump(1, 1000), root, 0)
  expect bench.assign(first_socket, 1)
  bench.unplug(departed)
  newcomer = bench.plug_new(catalog.pump(2, 1000), root, 0)
  expect bench.start(1, small_dose) is none

  expect bench.assign(first_socket, 1) and bench.start(1, small_dose) == :working(2)
  bench.tick()
  expect bench.reading(newcomer).dispensed_microliters == 50
}

test "a reset takes back every address but the root's" {
  var bench = Bench(3)
  _ = bench.plug_new(catalog.stirrer(1), root, 0)
  expect bench.assign(first_socket, 1)
  expect bench.reset() == RootHub { port_count: 3, assigned_count: 1 }
  expect bench.describe(1) is none and bench.assign(first_socket, 1)
}

type Hub = Int where 0 <= it < 12

test "a plugging is refused as a loop just when it would make one" (joins: List<(Hub, Hub)>) {
  var bench = Bench(1), above = List<Int?>.filled(12, none)
  hubs = List.filled_by(12, _ => bench.add(catalog.hub(0, 12)))
  for (part, hub) in joins {
    if above[part] is not none { continue }
    var top: Int = hub
    while above[top] is some(next) { top = next }

    if top == part {
      expect bench.plug(hubs[part], hubs[hub], u8(part)) fails :would_loop
    } else {
      bench.plug(hubs[part], hubs[hub], u8(part))
      above[part] = hub
    }
  }
}

test "a bench reports its number after every power cut, and it's 0 unless one was given" {
  var plain = Bench(1), numbered = Bench(1, number: 65_535)
  for _ in 0..2 {
    expect plain.reset().bench_number == 0 and numbered.reset().bench_number == 65_535
  }
}
