// Pulls the bench apart in the middle of the bus's steps, between any two calls on the wire, and
// watches which device each command really reaches.

import benchbus { Bus, DeviceId, Outcome }
import random
import ../bench { Bench, PartId, root }
import ../catalog
import ../protocol { Address, Command, FinalReply, Socket, StartReply, Wire }
import ./helpers { drain }

const hub_count = 4
const pump_count = 7

// Arrivals are counted here from the wire's side, so that they don't rely on the bus's ids.
type Meddler {
  bench: Bench,
  rng: random.Rng,
  chance: F64,
  parts: List<PartId>,  // By serial number: the root, the hubs, the pumps, and last a corrupt pump.
  hubs_above: List<Int?>,
  arrivals: Int = 0,
  arrival_at: Map<Address, Int> = Map(),
  receivers: Map<u32, Int> = Map(),  // Which arrival got the dose of each volume.
}

fn Meddler.new(seed: Int, chance: F64) -> Meddler {
  var bench = Bench(3), parts: List<PartId> = [root]
  for _ in 0..hub_count { parts.push(bench.add(catalog.hub(u32(parts.size), 3))) }
  for _ in 0..pump_count {
    parts.push(bench.add(catalog.pump(u32(parts.size), 9_000_000)))
  }

  parts.push(bench.add(catalog.corrupted(catalog.pump(u32(parts.size), 0))))
  Meddler { bench, rng: random.new(seed), chance, hubs_above: List.filled(parts.size, none), parts }
}

// Maybe pulls a part out, and then tries some parts in some ports. Many of those won't fit.
fn Meddler.meddle(edit self) {
  if not @rng.chance(@chance) { return }

  pulled = 1 + @rng.below(@parts.size - 1)
  if @hubs_above[pulled].take() is not none {
    @bench.unplug(@parts[pulled]) catch _ { panic("it's plugged in") }
  }

  for _ in 0..4 {
    part = 1 + @rng.below(@parts.size - 1)
    hub = @rng.below(1 + hub_count)
    port = u8(@rng.below(3))
    @bench.plug(@parts[part], @parts[hub], port) catch _ { continue }
    @hubs_above[part] = hub
  }
}

fn Meddler.is_connected(self, serial: Int) -> Bool {
  serial == 0 or (@hubs_above[serial] is some(hub) and @is_connected(hub))
}

Meddler is Wire {
  fn reset(edit self) -> u8 { @bench.reset() }
  fn tick(edit self) { @bench.tick() }

  fn next_change(edit self) -> Socket? {
    @meddle()
    @bench.next_change()
  }

  fn assign(edit self, socket: Socket, address: Address) -> Bool {
    @meddle()
    if not @bench.assign(socket, address) { return false }
    @arrival_at[address] = @arrivals
    @arrivals += 1
    true
  }

  fn describe(edit self, address: Address) -> List<u8>? {
    @meddle()
    @bench.describe(address)
  }

  fn start(edit self, address: Address, command: Command) -> StartReply? {
    @meddle()
    reply = try @bench.start(address, command)
    if @receivers.has(command.argument) { panic("a dose was sent twice") }
    @receivers[command.argument] = @arrival_at.get(address) else panic("it was assigned")
    reply
  }

  fn collect(edit self, address: Address) -> FinalReply? {
    @meddle()
    @bench.collect(address)
  }
}

type Dose { device: DeviceId, serial: u32, microliters: u32, outcome: Outcome? = none }

// What a program learns from the events. Doses are in the order of their transfers' ids.
type Journal {
  arrivals: List<DeviceId> = [],
  present: Set<DeviceId> = Set(),
  doses: List<Dose> = [],
}

fn Journal.read_events(edit self, edit bus: Bus<Meddler>) {
  for event in drain(edit bus) {
    match event {
      :attached(id) | :refused(id, _) => {
        expect not @arrivals.has(id) and @present.all(other => other.address != id.address)
        @arrivals.push(id)
        @present.add(id)
      }
      :removed(id) => expect @present.swap_remove(id)
      :ended(id, transfer, outcome) => {
        edit dose = @doses[Int(transfer)]
        expect @present.has(id) and dose.device == id and dose.outcome is none
        dose.outcome = outcome
      }
    }
  }
}

// Doses one of the latest arrivals, which may well have left. Each dose has a volume of its own.
fn Journal.try_dose(edit self, edit bus: Bus<Meddler>) {
  device = bus.bench.rng.choice(@arrivals.last_items(12)) else return
  microliters = u32(1 + @doses.size)
  transfer = bus.submit(device, :dose(microliters)) catch _ { return }
  expect @present.has(device) and Int(transfer) == @doses.size
  serial = bus.description(device)?.serial else panic("it took a transfer")
  @doses.push(Dose { device, serial, microliters })
}

fn Journal.check_doses(self, meddler: Meddler) {
  for dose in @doses {
    receiver = meddler.receivers.get(dose.microliters).map(arrival => @arrivals[arrival])
    match dose.outcome else panic("a transfer never ended") {
      :completed => expect receiver == dose.device
      :cancelled(:in_flight) => expect receiver == dose.device or receiver is none
      :cancelled(:unsent) => expect receiver is none
      :failed(fault) => panic("no pump here fails, but one said: {fault}")
    }
  }

  for serial, part in meddler.parts {
    own = @doses.filter(dose => dose.serial == serial)
    certain = own.filter(dose => dose.outcome == :completed).sum(dose => Int(dose.microliters))
    unsure =
      own.filter(dose => dose.outcome == :cancelled(:in_flight)).sum(dose => Int(dose.microliters))
    expect certain <= meddler.bench.reading(part).dispensed_microliters <= certain + unsure
  }
}

fn meddled_session(seed: Int, chance: F64, ticks: Int) -> Journal {
  var bus = Bus.new(Meddler(seed, chance)), journal = Journal {}
  for _ in 0..ticks {
    bus.step()
    journal.read_events(edit bus)
    journal.try_dose(edit bus)
  }

  // Once the bench is left alone, the bus has to end up seeing it as it is.
  bus.bench.chance = 0.0
  bus.run_until_idle()
  journal.read_events(edit bus)
  journal.check_doses(bus.bench)
  for serial in 1..=hub_count + pump_count {
    seen = bus.attached().count(id => bus.description(id)?.serial == u32(serial))
    expect seen == Int(bus.bench.is_connected(serial))
  }

  journal
}

test "each transfer ends once and reaches only its own device, whenever parts move" (seed: u32) {
  _ = meddled_session(seed, each(0.05, 0.3), 150)
}

test "a long session meets every kind of interruption" {
  journal = meddled_session(each(0..4), 0.1, 3000)
  outcomes: List<Outcome> = [:completed, :cancelled(:in_flight), :cancelled(:unsent)]
  for outcome in outcomes {
    expect journal.doses.count(dose => dose.outcome == outcome) >= 10
  }

  expect journal.arrivals.size >= 100
}
