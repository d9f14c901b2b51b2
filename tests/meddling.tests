// Pulls the bench apart in the middle of the bus's steps, between any two calls on the wire, and
// watches which device each command really reaches.

import benchbus { Bus, DeviceId, Outcome }
import random
import ../bench { Bench, PartId, root }
import ../catalog
import ../description { Positive32 }
import ../protocol { Address, Command, FinalReply, RootHub, Socket, StartReply, Wire }
import ./helpers { drain }

const hub_count = 4
const pump_count = 7

// Arrivals are counted here from the wire's side, so that they don't rely on the bus's ids.
type Meddler {
  bench: Bench,
  rng: random.Rng,
  chance: F64,
  parts: List<PartId>,  // By serial number: the root, the hubs, the pumps, and last a corrupt pump.
  hubs_above: List<Int?>,
  arrivals: Int = 0,
  arrival_at: Map<Address, Int> = Map(),
  receivers: Map<u32, Int> = Map(),  // Which arrival got the dose of each volume.
  finished: Set<u32> = Set(),        // The volumes whose pumps said that they were done.
  latest_at: Map<Address, u32> = Map(),

  offers_start_next: Bool,
  quick_turns: Int = 0,   // How often `start_next` has worked on this tick.
  quick_losses: Int = 0,  // How often a pump was pulled out after such a turn, just before its own.
}

fn Meddler.new(seed: Int, chance: F64, offers_start_next: Bool) -> Meddler {
  var bench = Bench(3), parts: List<PartId> = [root]
  for _ in 0..hub_count { parts.push(bench.add(catalog.hub(u32(parts.size), 3))) }
  for _ in 0..pump_count {
    parts.push(bench.add(catalog.pump(u32(parts.size), 9_000_000)))
  }

  parts.push(bench.add(catalog.corrupted(catalog.pump(u32(parts.size), 0))))
  hubs_above = List<Int?>.filled(parts.size, none)
  Meddler { bench, rng: random.new(seed), chance, hubs_above, parts, offers_start_next }
}

// Maybe pulls a part out, and then tries some parts in some ports. Many of those won't fit.
fn Meddler.meddle(edit self) {
  if not @rng.chance(@chance) { return }

  pulled = 1 + @rng.below(@parts.size - 1)
  if @hubs_above[pulled].take() is not none {
    @bench.unplug(@parts[pulled]) catch _ { panic("it's plugged in") }
  }

  for _ in 0..4 {
    part = 1 + @rng.below(@parts.size - 1)
    hub = @rng.below(1 + hub_count)
    port = u8(@rng.below(3))
    @bench.plug(@parts[part], @parts[hub], port) catch _ { continue }
    @hubs_above[part] = hub
  }
}

fn Meddler.is_connected(self, serial: Int) -> Bool {
  serial == 0 or (@hubs_above[serial] is some(hub) and @is_connected(hub))
}

fn Meddler.note_received(edit self, address: Address, command: Command) {
  if @receivers.has(command.argument) { panic("a dose was sent twice") }
  @receivers[command.argument] = @arrival_at.get(address) else panic("it was assigned")
  @latest_at[address] = command.argument
}

fn Meddler.note_done(edit self, address: Address) {
  @finished.add(@latest_at.get(address) else panic("it was given a dose"))
}

Meddler is Wire {
  fn reset(edit self) -> RootHub { @bench.reset() }

  fn tick(edit self) {
    @quick_turns = 0
    @bench.tick()
  }

  fn next_change(edit self) -> Socket? {
    @meddle()
    @bench.next_change()
  }

  fn assign(edit self, socket: Socket, address: Address) -> Bool {
    @meddle()
    if not @bench.assign(socket, address) { return false }
    @arrival_at[address] = @arrivals
    @arrivals += 1
    true
  }

  fn describe(edit self, address: Address) -> List<u8>? {
    @meddle()
    @bench.describe(address)
  }

  fn start(edit self, address: Address, command: Command) -> StartReply? {
    @meddle()
    reply = try @bench.start(address, command)
    @note_received(address, command)
    reply
  }

  fn collect(edit self, address: Address) -> FinalReply? {
    @meddle()
    reply = try @bench.collect(address)
    if reply is :done { @note_done(address) }
    reply
  }

  fn start_next(edit self, address: Address, command: Command) -> Positive32? {
    if not @offers_start_next { return none }
    was_there = @bench.describe(address) is not none
    @meddle()
    if @quick_turns > 0 and was_there and @bench.describe(address) is none { @quick_losses += 1 }

    ticks = try @bench.start_next(address, command)
    @note_done(address)
    @note_received(address, command)
    @quick_turns += 1
    ticks
  }
}

type Dose { device: DeviceId, serial: u32, microliters: u32, outcome: Outcome? = none }

// What a program learns from the events. Doses are in the order of their transfers' ids.
type Journal {
  arrivals: List<DeviceId> = [],
  present: Set<DeviceId> = Set(),
  doses: List<Dose> = [],
}

fn Journal.read_events(edit self, edit bus: Bus<Meddler>) {
  for event in drain(edit bus) {
    match event {
      :attached(id) | :refused(id, _) => {
        expect not @arrivals.has(id) and @present.all(other => other.address != id.address)
        @arrivals.push(id)
        @present.add(id)
      }
      :removed(id) => expect @present.swap_remove(id)
      :ended(id, transfer, outcome) => {
        edit dose = @doses[Int(transfer)]
        expect @present.has(id) and dose.device == id and dose.outcome is none
        dose.outcome = outcome
      }
    }
  }
}

// Doses one of the latest arrivals, which may well have left. Each dose has a volume of its own.
fn Journal.try_dose(edit self, edit bus: Bus<Meddler>) {
  device = bus.bench.rng.choice(@arrivals.last_items(12)) else return
  microliters = u32(1 + @doses.size)
  transfer = bus.submit(device, :dose(microliters)) catch _ { return }
  expect @present.has(device) and Int(transfer) == @doses.size
  serial = bus.description(device)?.serial else panic("it took a transfer")
  @doses.push(Dose { device, serial, microliters })
}

fn Journal.check_doses(self, meddler: Meddler) {
  for dose in @doses {
    receiver = meddler.receivers.get(dose.microliters).map(arrival => @arrivals[arrival])
    expect meddler.finished.has(dose.microliters) == (dose.outcome == :completed)
    match dose.outcome else panic("a transfer never ended") {
      :completed => expect receiver == dose.device
      :cancelled(:in_flight) => expect receiver == dose.device or receiver is none
      :cancelled(:unsent) => expect receiver is none
      :failed(fault) => panic("no pump here fails, but one said: {fault}")
    }
  }

  for serial, part in meddler.parts {
    own = @doses.filter(dose => dose.serial == serial)
    certain = own.filter(dose => dose.outcome == :completed).sum(dose => Int(dose.microliters))
    unsure =
      own.filter(dose => dose.outcome == :cancelled(:in_flight)).sum(dose => Int(dose.microliters))
    expect certain <= meddler.bench.reading(part).dispensed_microliters <= certain + unsure
  }
}

fn meddled_session(take meddler: Meddler, ticks: Int, doses_per_tick: Int) -> (Journal, Meddler) {
  var bus = Bus.new(meddler), journal = Journal {}
  for _ in 0..ticks {
    bus.step()
    journal.read_events(edit bus)
    for _ in 0..doses_per_tick { journal.try_dose(edit bus) }
  }

  // Once the bench is left alone, the bus has to end up seeing it as it is.
  bus.bench.chance = 0.0
  bus.run_until_idle()
  journal.read_events(edit bus)
  journal.check_doses(bus.bench)
  for serial in 1..=hub_count + pump_count {
    seen = bus.attached().count(id => bus.description(id)?.serial == u32(serial))
    expect seen == Int(bus.bench.is_connected(serial))
  }

  (journal, take bus.bench)
}

test "each transfer ends once and reaches only its own device, whenever parts move" (seed: u32) {
  _ = meddled_session(Meddler(seed, each(0.05, 0.3), offers_start_next: false), 150, 1)
}

// Several doses a tick keep the queues deep, so that most turns go through `start_next`.
test "the same holds when parts move between turns that use start_next" (seed: u32) {
  _ = meddled_session(Meddler(seed, each(0.05, 0.3), offers_start_next: true), 60, 6)
}

test "a long session meets every kind of interruption" {
  (journal, _) = meddled_session(Meddler(each(0..4), 0.1, offers_start_next: false), 3000, 1)
  outcomes: List<Outcome> = [:completed, :cancelled(:in_flight), :cancelled(:unsent)]
  for outcome in outcomes {
    expect journal.doses.count(dose => dose.outcome == outcome) >= 10
  }

  expect journal.arrivals.size >= 100
}

test "pumps are pulled out in the middle of ticks on which others use start_next" {
  var losses = 0
  for seed in 0..200 {
    (_, meddler) = meddled_session(Meddler(seed, 0.2, offers_start_next: true), 40, 6)
    losses += meddler.quick_losses
  }

  expect losses >= 10
}
