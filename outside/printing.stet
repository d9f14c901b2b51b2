// Five cases of printing a runner's events and reports. test/printing.sh runs it inside the package
// and outside, and slow/release.sh releases it. Each time, it has to print what's in printing.txt.

import benchbus { Bus, DeviceId }
import benchbus/bench { Bench, PartId, root }
import benchbus/catalog { Blueprint }
import benchbus/procedure { Procedure }
import benchbus/runner { Event, ProcedureId, Report, Runner }

type Rig { bus: Bus<Bench>, valve: PartId, stirrer: PartId }

// A bus with a valve and a stirrer, whose arrivals have been read.
fn Rig.new(number: u16 = 0) -> Rig {
  var parts = Bench(4, number: number)
  valve = parts.plug_new(catalog.valve(1, 6), root, 0)
  stirrer = parts.plug_new(catalog.stirrer(2), root, 1)
  var bus = Bus.new(parts)
  for _ in 0..2 { _ = bus.next_event() }
  Rig { bus, valve, stirrer }
}

fn by_serial(lab: Runner<Bench>, serial: u32) -> DeviceId {
  lab.find(device => device.serial == serial)
}

fn start(edit lab: Runner<Bench>) -> ProcedureId {
  (valve, stirrer) = (by_serial(lab, 1), by_serial(lab, 2))
  lab.start(Procedure {
    stages: [:requests([(valve, :switch(2))])],
    closing: [(stirrer, :stir(0)), (valve, :switch(0))],
  })
}

fn finish(edit lab: Runner<Bench>) -> List<Event> {
  lab.run_until_idle()
  var events = List<Event>()
  while lab.next_event() is some(event) { events.push(event) }
  events
}

fn undisturbed() {
  Console.print("# Undisturbed")
  var lab = Runner.new(Rig().bus)
  _ = start(edit lab)
  for event in finish(edit lab) { Console.print("{event}") }
}

fn jammed() {
  Console.print("# Both parts jam: the report, and a list of reports")
  Rig { bus, valve, stirrer } = Rig()
  var lab = Runner.new(bus), reports = List<Report>()
  _ = start(edit lab)
  while lab.now() < 6 { lab.step() }
  for part in [valve, stirrer] { lab.bench().set_jammed(part, true) }

  for event in finish(edit lab) {
    :procedure_ended(report) = event else continue
    Console.print("{report}")
    reports.push(report)
  }

  Console.print("{reports}")
}

fn pulled_out() {
  Console.print("# The valve is pulled out of bench 2")
  Rig { bus, valve, .. } = Rig(number: 2)
  var lab = Runner.new(bus)
  removal = Event.removed(by_serial(lab, 1))
  _ = start(edit lab)
  while lab.now() < 3 { lab.step() }
  lab.bench().unplug(valve)

  events = finish(edit lab)
  for event in events { Console.print("{event}") }
  removals = events.count(event => event == removal)
  Console.print("{Set.of(events).size} different events, and {removals} is the valve's removal")
}

fn aborted() {
  Console.print("# Aborted at once: a list of events")
  var lab = Runner.new(Rig().bus)
  id = start(edit lab)
  lab.abort(id)
  Console.print("{finish(edit lab)}")
}

fn plug_pumps(edit parts: Bench) {
  _ = parts.plug_new(catalog.pump(3, 1_000), root, 2)
  blank = Blueprint { ..catalog.pump(4, 1_000), false_description: some([]) }
  _ = parts.plug_new(blank, root, 3)
}

fn newcomers() {
  Console.print("# Newcomers, from a runner")
  var lab = Runner.new(Rig().bus)
  plug_pumps(edit lab.bench())
  for event in finish(edit lab) { Console.print("{event}") }

  Console.print("# Newcomers, from a plain bus")
  var bus = Rig().bus
  plug_pumps(edit bus.bench)
  bus.run_until_idle()
  while bus.next_event() is some(event) { Console.print("{event}") }
}

fn main() {
  undisturbed()
  jammed()
  pulled_out()
  aborted()
  newcomers()
}
