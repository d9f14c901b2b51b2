// A long run of a busy bench: 400 instruments on 30 hubs are kept supplied with work, while single
// instruments and whole branches are pulled out and replaced. An argument sets how many transfers.

import benchbus { Bus, DeviceId }
import random
import benchbus/bench { Bench, PartId, root }
import benchbus/catalog { Blueprint }
import benchbus/drivers { Request }

const full_transfer_count = 100_000_000
const transfers_per_replug = 1000
const queue_depth = 4
const top_hubs = 6
const hub_ports = 16
const valve_positions = 6
const supply_microliters = 1_000_000_000

// The order in which the full run's transfers ended, before the package was tuned.
const full_digest: u64 = 1416565070385742301

// A place on the bench, and the part that's there now. The spots beneath a hub follow it in the
// list, up to `branch_end`.
type Spot {
  above: Int?,
  port: u8,
  is_hub: Bool,
  branch_end: Int,
  part: PartId = root,
  serial: u32 = 0,
}

type Tally { completed: Int = 0, cancelled: Int = 0, refused: Int = 0, digest: u64 = 0 }

type Lab {
  bus: Bus<Bench>,
  rng: random.Rng,
  spots: List<Spot> = [],
  last_serial: u32 = 0,
  tally: Tally = Tally {},
}

// Lays out a hub with its instruments. A top hub has two hubs beneath it, and those have one each.
fn Lab.lay_out(edit self, above: Int?, port: Int, depth: Int) {
  require 1 <= depth <= 3
  decreases 3 - depth

  hub = @spots.size
  @spots.push(Spot { above, port: u8(port), is_hub: true, branch_end: 0 })
  instruments = if depth == 3 { 14 } else { 13 }
  for n in 0..instruments {
    @spots.push(Spot { above: hub, port: u8(n), is_hub: false, branch_end: @spots.size + 1 })
  }

  for n in 0..3 - depth { @lay_out(hub, instruments + n, depth + 1) }
  @spots[hub].branch_end = @spots.size
}

fn Lab.any_instrument(edit self, serial: u32) -> Blueprint {
  blueprint = match @rng.below(4) {
    0 => catalog.pump(serial, supply_microliters)
    1 => catalog.syringe_pump(serial, supply_microliters)
    2 => catalog.valve(serial, valve_positions)
    else => catalog.stirrer(serial)
  }

  if @rng.below(50) == 0 { catalog.corrupted(blueprint) } else { blueprint }
}

fn Lab.hub_above(self, spot: Int) -> PartId {
  if @spots[spot].above is some(above) { @spots[above].part } else { root }
}

// Makes new parts for a spot and for all those beneath it, and plugs them in.
fn Lab.fill(edit self, top: Int) {
  for spot in top..@spots[top].branch_end {
    @last_serial += 1
    serial = @last_serial
    blueprint = if @spots[spot].is_hub {
      catalog.hub(serial, hub_ports)
    } else {
      @any_instrument(serial)
    }

    @spots[spot].part = @bus.bench.plug_new(blueprint, @hub_above(spot), @spots[spot].port)
    @spots[spot].serial = serial
  }
}

// Pulls out what's at a spot, and puts back either that or new parts.
fn Lab.replug(edit self, spot: Int) {
  @bus.bench.unplug(@spots[spot].part)
  if @rng.below(2) == 0 {
    @fill(spot)
  } else {
    @bus.bench.plug(@spots[spot].part, @hub_above(spot), @spots[spot].port)
  }
}

// Queues a transfer that suits the device, unless it has gone.
fn Lab.feed(edit self, id: DeviceId) {
  kind = @bus.description(id)?.kind() else return
  request: Request = match kind {
    :pump => :dose(u32(5 + 5 * @rng.below(400)))
    :valve => :switch(u8(@rng.below(valve_positions + 1)))
    :stirrer => :stir(u16(@rng.below(1501)))
    :hub => panic("a hub is given no work")
  }

  _ = @bus.submit(id, request)
}

// Finds each instrument of a branch by its serial number, and gives it work.
fn Lab.put_to_work(edit self, top: Int) {
  for spot in top..@spots[top].branch_end {
    if @spots[spot].is_hub { continue }
    serial = @spots[spot].serial

    // It was refused.
    id = @bus.find(device => device.serial == serial) catch :missing { continue }
    for _ in 0..queue_depth { @feed(id) }
  }
}

fn Lab.read_events(edit self, wants_more: Bool) {
  while @bus.next_event() is some(event) {
    match event {
      :ended(id, transfer, outcome) => {
        @tally.digest = @tally.digest *% 31 +% u64.wrap(Int(transfer))
        match outcome {
          :completed => @tally.completed += 1
          :cancelled(_) => @tally.cancelled += 1
          :failed(fault) => panic("no transfer fails on a sound bench, but one did: {fault}")
        }

        if wants_more { @feed(id) }
      }
      :refused(_, _) => @tally.refused += 1
      :attached(_) | :removed(_) => {}
    }
  }
}

fn Lab.run(edit self, transfer_count: Int) {
  for port in 0..top_hubs { @lay_out(none, port, 1) }
  hubs = List.filled_by(@spots.size, spot => spot).filter(spot => @spots[spot].is_hub)
  instruments = List.filled_by(@spots.size, spot => spot).filter(spot => not @spots[spot].is_hub)
  tops = hubs.filter(spot => @spots[spot].above is none)
  for top in tops { @fill(top) }
  @bus.step()
  for top in tops { @put_to_work(top) }

  var next_replug = transfers_per_replug
  while @bus.accepted_count < transfer_count {
    if @bus.accepted_count >= next_replug {
      next_replug += transfers_per_replug
      choices = if @rng.below(2) == 0 { hubs } else { instruments }
      spot = choices[@rng.below(choices.size)]
      @replug(spot)
      @bus.step()
      @put_to_work(spot)
    } else {
      @bus.step()
    }

    @read_events(wants_more: true)
  }

  @bus.run_until_idle()
  @read_events(wants_more: false)
}

fn main() {
  transfer_count = match Env.args() {
    [count] => count.to_int() else panic("the argument is a number of transfers")
    else => full_transfer_count
  }

  var lab = Lab { bus: Bus.new(Bench(top_hubs)), rng: random.new(1) }
  lab.run(transfer_count)
  Tally { completed, cancelled, refused, digest } = lab.tally
  Console.print("{completed} completed and {cancelled} cancelled in {lab.bus.now()} ticks")
  Console.print("{lab.last_serial} parts made, {refused} refusals, digest {digest}")
  if completed + cancelled != lab.bus.accepted_count { panic("every transfer ends once") }
  if transfer_count == full_transfer_count and digest != full_digest { panic("the order changed") }
}
