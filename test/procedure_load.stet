// Runs a day's worth of procedures, checks what procedures cost, and prints the times.

import benchbus { Bus, DeviceId }
import benchbus/bench { Bench, PartId, root }
import benchbus/catalog
import benchbus/procedure { Action, Procedure }
import benchbus/runner { Runner }
import ../tests/mixing { kit_of, mix }
import ./helpers { insist }

const kits_per_hub = 50
const chain_port = 4 * kits_per_hub

// A kit is a valve, a water pump, a dye pump and a stirrer, in that order in both lists.
type Lab { runner: Runner<Bench>, parts: List<PartId>, ids: List<DeviceId>, first_hub: PartId }

fn Lab.new(hub_count: Int) -> Lab {
  var made = Bench(1), parts = List<PartId>(), hubs = List<PartId>()
  for _ in 0..hub_count {
    (above, port) = if hubs.last() is some(last) { (last, chain_port) } else { (root, 0) }
    hub = made.plug_new(catalog.hub(0, chain_port + 1), above, u8(port))
    hubs.push(hub)
    for n in 0..chain_port {
      blueprint = match n % 4 {
        0 => catalog.valve(0, 6)
        1 => catalog.pump(0, 1_000_000)
        2 => catalog.syringe_pump(0, 1_000_000)
        else => catalog.stirrer(0)
      }

      parts.push(made.plug_new(blueprint, hub, u8(n)))
    }
  }

  bus = Bus.new(made)
  ids = bus.attached().filter(id => bus.driver_name(id) is not none)
  Lab { runner: Runner.new(bus), parts, ids, first_hub: hubs[0] }
}

// Runs until idle, and returns how many procedures completed.
fn Lab.finish(edit self) -> Int {
  @runner.run_until_idle()
  var completed = 0
  while @runner.next_event() is some(event) {
    if event is :procedure_ended(report) and report.outcome is :completed { completed += 1 }
  }

  completed
}

fn whole_day() {
  var best = 1h
  for _ in 0..3 {
    var lab = Lab(2)
    started = Clock.monotonic()
    for _ in 0..1000 {
      for kit in lab.ids.chunks(4) { _ = lab.runner.start(mix(kit_of(kit))) }
    }

    insist(lab.finish() == 100_000, "every procedure completes")
    best = min(best, Clock.monotonic() - started)
    insist(lab.runner.now() == 35_001, "each begins on the tick that the one before ends")
    for kit in lab.parts.chunks(4) {
      given = lab.runner.bench().reading(kit[1]).dispensed_microliters
      insist(given == 500_000, "each dose is given once")
    }
  }

  Console.print("100000 procedures on 100 kits: {best}")
  insist(best <= 2s, "a day's worth takes about a second or less")
}

// Returns the best time for some steps that each replug a valve and so end its procedure. Each of
// some other kits has a procedure that's pausing, and 99 that wait behind it.
fn step_time(other_kits: Int) -> Duration {
  var lab = Lab(21)
  for kit in lab.ids[4..4 + 4 * other_kits].chunks(4) {
    for _ in 0..100 { _ = lab.runner.start(mix(kit_of(kit), pause: 1_000_000)) }
  }

  for _ in 0..30 { lab.runner.step() }
  while lab.runner.next_event() is not none {}

  var best = 1h
  for _ in 0..15 {
    started = Clock.monotonic()
    for _ in 0..200 {
      _ = lab.runner.start(mix(kit_of(lab.ids[..4])))
      lab.runner.bench().unplug(lab.parts[0])
      lab.runner.bench().plug(lab.parts[0], lab.first_hub, 0)
      lab.runner.step()
      while lab.runner.next_event() is some(event) {
        if event is :attached(id) { lab.ids[0] = id }
      }
    }

    best = min(best, Clock.monotonic() - started)
  }

  insist(lab.runner.procedure_count() == 100 * other_kits, "a removal ends only its own")
  best
}

// Any pass over the other procedures, or just those that are pausing, would show. The margin is
// only for noise.
fn bystander_cost() {
  few = step_time(1)
  many = step_time(1000)
  Console.print("200 steps with a removal: {few} beside 100 procedures, {many} beside 100000")
  insist(many <= few * 3, "procedures that wait or pause slow neither a step nor a removal")
}

// Returns the best time for each stirrer to be freed in turn, while a procedure waits for some.
fn gathering_time(waited_for: Int) -> Duration {
  var best = 1h
  for _ in 0..3 {
    var lab = Lab(200)
    stirs: List<Action> = lab.ids.chunks(4).map(kit => (kit[3], :stir(0)))
    for n, stir in stirs {
      _ = lab.runner.start(Procedure { stages: [:requests([stir]), :pause(n + 1)] })
    }

    started = Clock.monotonic()
    _ = lab.runner.start(Procedure { stages: [:requests(stirs[..waited_for])] })
    insist(lab.finish() == stirs.size + 1, "every procedure completes")
    best = min(best, Clock.monotonic() - started)
  }

  best
}

// If it looked at all its devices each time that one was freed, it would take 100 times as long.
fn width_cost() {
  narrow = gathering_time(1)
  wide = gathering_time(10_000)
  Console.print("10000 devices freed in turn: {narrow} if one is waited for, {wide} if all are")
  insist(wide <= narrow * 10, "a wide procedure doesn't slow the steps that it waits through")
}

// Returns the best time for each request, when all those in a stage and a closing use 255 retries.
fn retrying_time(width: Int) -> Duration {
  var best = 1h
  for _ in 0..3 {
    var lab = Lab(200)
    for part in lab.parts { lab.runner.bench().set_jammed(part, true) }
    doses: List<Action> = lab.ids.chunks(4).map(kit => (kit[1], :dose(500)))
    stage = copy doses[..width]

    started = Clock.monotonic()
    _ = lab.runner.start(Procedure { stages: [:requests(stage)], closing: stage, retries: 255 })
    while lab.runner.procedure_count() > 0 {
      lab.runner.step()
      while lab.runner.next_event() is some(event) {
        if event is :procedure_ended(report) {
          insist(report.unclosed == stage.map(dose => dose.0), "each jammed pump is listed")
        }
      }
    }

    best = min(best, Clock.monotonic() - started)
    insist(lab.runner.accepted_count() == 2 * 256 * width, "each request gets just its retries")
  }

  best / width
}

// If each retry looked through the stage's other requests, it would take 100 times as long.
fn retry_cost() {
  narrow = retrying_time(100)
  wide = retrying_time(10_000)
  Console.print("512 tries on a jammed pump: {narrow} as one of 100, {wide} as one of 10000")
  insist(wide <= narrow * 10, "a wide stage doesn't slow its retries")
}

fn long_report() {
  var lab = Lab(200)
  for part in lab.parts { lab.runner.bench().set_jammed(part, true) }
  closing: List<Action> = lab.ids.chunks(4).map(kit => (kit[0], :switch(0)))
  _ = lab.runner.start(Procedure { stages: [:requests([closing[0]])], closing })
  lab.runner.run_until_idle()

  var last = ""
  while lab.runner.next_event() is some(event) { last = "{event}" }
  valves = closing.map(action => "{action.0}").join(", ")
  insist(
    last.ends_with("unclosed: [{valves}] })") and not last.contains("\n"),
    "a report prints 10,000 unclosed valves on one line",
  )
}

fn main() {
  whole_day()
  bystander_cost()
  width_cost()
  retry_cost()
  long_report()
}
