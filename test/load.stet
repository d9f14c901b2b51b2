// Runs the bus at the sizes that SPEC.md speaks of and beyond, checks the results and prints the
// times.

import benchbus { Bus, DeviceId }
import random
import benchbus/bench { Bench, PartId, root }
import benchbus/catalog
import benchbus/drivers { Request }
import ./helpers { insist }

const transfer_count = 5_000_000
const transfers_per_replug = 500
const queue_depth = 4
const instruments_per_hub = 15
const timed_replugs = 20  // One is too quick for the clock.

// Adds a loose hub with pumps, valves and stirrers on it, and one port to spare.
fn add_rack(edit parts: Bench) -> PartId {
  hub = parts.add(catalog.hub(0, instruments_per_hub + 1))
  for port in 0..instruments_per_hub {
    blueprint = match port % 4 {
      0 => catalog.pump(0, 4_000_000_000)
      1 => catalog.syringe_pump(0, 4_000_000_000)
      2 => catalog.valve(0, 6)
      else => catalog.stirrer(0)
    }

    _ = parts.plug_new(blueprint, hub, u8(port))
  }

  hub
}

// Plugs racks into the root, each with more chained beneath it, and returns those at the top.
fn add_racks(edit parts: Bench, chains: Int, depth: Int) -> List<PartId> {
  var tops = List<PartId>()
  for port in 0..chains {
    var hub = add_rack(edit parts)
    parts.plug(hub, root, u8(port))
    tops.push(hub)
    for _ in 1..depth {
      below = add_rack(edit parts)
      parts.plug(below, hub, instruments_per_hub)
      hub = below
    }
  }

  tops
}

// Queues a transfer that suits the device, unless it's a hub or has gone.
fn feed(edit bus: Bus<Bench>, id: DeviceId, edit rng: random.Rng) {
  kind = bus.description(id)?.kind() else return
  request: Request = match kind {
    :hub => return
    :pump => :dose(u32(5 * rng.below(40)))
    :valve => :switch(u8(rng.below(7)))
    :stirrer => :stir(u16(rng.below(1501)))
  }

  _ = bus.submit(id, request)
}

// Keeps every instrument busy, while chains of two racks are pulled out and put back.
fn busy_bench() {
  var parts = Bench(12), rng = random.new(1)
  tops = add_racks(edit parts, 12, 2)
  var bus = Bus.new(parts), has_ended = List<Bool>(), cancelled = 0, replugs = 0

  started = Clock.monotonic()
  while bus.accepted_count < transfer_count or bus.pending_count > 0 {
    if bus.accepted_count >= (replugs + 1) * transfers_per_replug {
      port = rng.below(tops.size)
      bus.bench.unplug(tops[port])
      bus.bench.plug(tops[port], root, u8(port))
      replugs += 1
    }

    bus.step()
    has_ended.grow_to(bus.accepted_count, false)
    while bus.next_event() is some(event) {
      wants_more = bus.accepted_count < transfer_count
      match event {
        :attached(id) => if wants_more {
          for _ in 0..queue_depth { feed(edit bus, id, edit rng) }
        }
        :ended(id, transfer, outcome) => {
          insist(not replace(edit has_ended[Int(transfer)], true), "no transfer ends twice")
          insist(outcome is not :failed(_), "no transfer fails on a sound bench")
          if outcome is :cancelled(_) { cancelled += 1 }
          if wants_more { feed(edit bus, id, edit rng) }
        }
        :refused(_, _) => insist(false, "no sound device is refused")
        :removed(_) => {}
      }
    }
  }

  elapsed = Clock.monotonic() - started
  insist(has_ended.size == bus.accepted_count and not has_ended.has(false), "every transfer ends")
  insist(bus.attached().size == 384, "every device comes back")
  Console.print("384 devices: {bus.accepted_count} transfers, {cancelled} of them cancelled by")
  Console.print("  {replugs} removals and pluggings of 32 devices each, in {elapsed}")
}

// Returns the best time for a round of pulling one rack out and putting it back, beside a chain of
// other racks whose pumps are all in the middle of long doses.
fn replug_time(other_racks: Int) -> Duration {
  var parts = Bench(2)
  _ = add_racks(edit parts, 1, other_racks)
  var bus = Bus.new(parts)
  for id in bus.attached() {
    if bus.description(id)?.kind() == :pump {
      for _ in 0..queue_depth { _ = bus.submit(id, :dose(10_000)) }
    }
  }

  rack = add_rack(edit bus.bench)
  bus.bench.plug(rack, root, 1)
  bus.step()

  var best = 1h
  for _ in 0..15 {
    while bus.next_event() is not none {}
    started = Clock.monotonic()
    for _ in 0..timed_replugs {
      bus.bench.unplug(rack)
      bus.step()
      bus.bench.plug(rack, root, 1)
      bus.step()
    }

    best = min(best, Clock.monotonic() - started)
  }

  best
}

// The larger bench is 500 times the size, so any pass over all of it would show. The margin is only
// for noise.
fn removal_cost() {
  small = replug_time(20)
  large = replug_time(10_000)
  Console.print(
    "{timed_replugs} replugs of 16 devices: {small} beside 320 others, {large} beside 160000"
  )
  insist(large <= small * 5, "removal costs only as much as the branch")
}

fn deep_chain() {
  var parts = Bench(1), hub = root, hubs = List<PartId>()
  for serial in 0..200_000 {
    hub = parts.plug_new(catalog.hub(u32(serial), 1), hub, 0)
    hubs.push(hub)
  }

  started = Clock.monotonic()
  var bus = Bus.new(parts)
  insist(bus.attached().size == hubs.size, "the whole chain is found")
  bus.bench.unplug(hubs[0])
  bus.step()
  insist(bus.attached().is_empty(), "the whole chain is removed")
  Console.print("a chain of {hubs.size} hubs: found and removed in {Clock.monotonic() - started}")
}

// Returns the best time for plugging each of some loose hubs into the next, in the order given.
fn joining_time(order: [Int]) -> Duration {
  var best = 1h
  for _ in 0..3 {
    var parts = Bench(1)
    hubs = List.filled_by(2 * order.size, _ => parts.add(catalog.hub(0, 1)))
    started = Clock.monotonic()
    for n in order { parts.plug(hubs[n], hubs[n + 1], 0) }
    best = min(best, Clock.monotonic() - started)
  }

  best
}

// Separate pairs have no chain to walk. If each join walked one, it would take a thousand times as
// long.
fn assembly_cost() {
  upward = List.filled_by(10_000, n => n)
  var shuffled = copy upward, rng = random.new(1)
  rng.shuffle(edit shuffled)

  pairs = joining_time(upward.map(n => 2 * n))
  for order in [upward, upward.reversed(), shuffled] {
    chain = joining_time(order)
    Console.print("{order.size} loose hubs joined: {pairs} in pairs, {chain} in a chain")
    insist(chain <= pairs * 50, "a chain is about as quick to put together in any order")
  }
}

fn main() {
  busy_bench()
  removal_cost()
  deep_chain()
  assembly_cost()
}
