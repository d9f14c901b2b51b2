// The doses of examples/first_dose.stet, on a Wire that prints a trace.

import benchbus { Bus }
import benchbus/bench { Bench, root }
import benchbus/catalog
import ./wires { Traced }

fn main() {
  var bus = Bus.new(Traced { bench: Bench(4) })
  hub = bus.bench.bench.plug_new(catalog.hub(serial: 1, ports: 4), root, port: 0)
  _ = bus.bench.bench.plug_new(catalog.pump(serial: 2, supply_microliters: 50_000), hub, port: 0)
  bus.step()

  pump = bus.find(device => device.serial == 2)
  for _ in 0..3 { _ = bus.submit(pump, :dose(500)) }
  for _ in 0..15 { bus.step() }
  bus.bench.bench.unplug(hub)
  bus.run_until_idle()

  while bus.next_event() is some(event) {
    if event is :ended(_, transfer, outcome) { Console.print("dose {Int(transfer)}: {outcome}") }
  }
}
