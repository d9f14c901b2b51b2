// A release only proves the claims of the code that it reaches, so this makes every public call of
// a bus and a runner, and brings a driver of its own.

import benchbus { Bus }
import benchbus/bench { Bench, root }
import benchbus/catalog
import benchbus/description { Description }
import benchbus/drivers { Driver, Rejection, Request }
import benchbus/procedure { Procedure }
import benchbus/protocol { Command, Wire }
import benchbus/runner { Runner }

fn prime(device: Description, request: Request) -> Command fails Rejection {
  if request is :switch(_) { return Command { opcode: :dose, argument: 500 } }
  drivers.translate_standard(device, request)
}

pub fn one_pump() -> Bench {
  var parts = Bench(1)
  _ = parts.plug_new(catalog.pump(1, 50_000), root, 0)
  parts
}

pub fn make_every_call<W: Wire + Owned>(take wire: W) {
  own = Driver { name: "priming", matches: [:kind(:pump)], translate: prime }
  var bus = Bus.new(wire, [own])

  pump = bus.find(device => device.serial == 1)
  _ = bus.submit(pump, :dose(100))
  bus.step()
  bus.run_until_idle()
  while bus.next_event() is some(event) {
    if event is :ended(_, _, outcome) { Console.print("bus: {outcome} on tick {bus.now()}") }
  }

  known = (bus.attached(), bus.description(pump)?.serial, bus.socket(pump))
  Console.print("bus: {bus.driver_name(pump) else "no"} driver")

  var lab = Runner.new(bus)
  _ = lab.submit(lab.find(device => device.serial == 1), :dose(100))
  priming = Procedure { stages: [:requests([(pump, :switch(1))])], retries: 2 }
  _ = lab.start(priming)
  lab.abort(lab.start(priming))
  lab.step()
  lab.run_until_idle()
  while lab.next_event() is some(event) {
    if event is :procedure_ended(report) { Console.print("runner: {report.id} {report.outcome}") }
  }

  is_same = known == (lab.attached(), lab.description(pump)?.serial, lab.socket(pump))
  Console.print("runner: {lab.driver_name(pump) else "no"} driver, same devices: {is_same}")
  counts = (lab.accepted_count(), lab.pending_count(), lab.procedure_count())
  Console.print("runner: {counts} on tick {lab.now()}")
  _ = lab.bench().reset()
  _ = lab.into_bench()
}
