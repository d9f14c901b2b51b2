// A hot-plug bus stack for a simulated chemistry bench.
//
// A Bus owns its bench. Plug and unplug parts through `bus.bench` whenever you like, call `step` to
// let time pass, and read what happened from `next_event`.
//
// This file has the bus's state and its public calls. The work behind them is in bus/.

pub module

part bus/submitting, bus/turn, bus/tree, bus/for_runner, proofs/benchbus

import ./description { Description, Malformed, Positive32 }
import ./drivers { Driver, Rejection, Request, Shortcut }
import ./protocol { Address, Command, RootHub, Socket, Wire, root_address }
import ./stack/addresses { Addresses }
import ./stack/directory { Directory }
import ./stack/inbox { Inbox }
import ./stack/ledger { Entry, Ledger }
import ./stack/queue { Ending, Queue, Transfer }
import ./stack/schedule { Schedule }

pub type DeviceId = addresses.DeviceId
pub type TransferId = queue.TransferId
pub type Outcome = queue.Outcome
pub type Stage = queue.Stage

// Why the bus won't use a device.
pub type Refusal = malformed(Malformed) | no_answer

Refusal is Shown {
  fn text(self) -> Text {
    match self {
      :malformed(problem) => "{problem}"
      :no_answer => "the device didn't describe itself"
    }
  }
}

// Each device is `attached` or `refused` after its hub, and `removed` before it. Its transfers end
// in the order they were submitted, and all before it's `removed`.
pub type Event =
  | attached(DeviceId)
  | refused(DeviceId, Refusal)
  | ended(DeviceId, TransferId, Outcome)
  | removed(DeviceId)

// Why a device can't be given transfers.
pub table Unavailable | meaning: Str {
  departed            | "the device has been removed"
  no_driver           | "the device has no driver"
  other_bench         | "the device is on another bench"
}

Unavailable is Shown {
  fn text(self) -> Text { @meaning }
}

pub table FindError | meaning: Str {
  missing           | "no attached device matches"
  ambiguous         | "more than one attached device matches"
}

FindError is Shown {
  fn text(self) -> Text { @meaning }
}

// The bus's record of whichever device has an address: its pending transfers, and its driver's
// quick way to make commands. That's all that a transfer needs, so the rest is in the tree and the
// directory.
type Device { queue: Queue = Queue(), shortcut: Shortcut = Shortcut.empty() }

pub type Bus<W: Wire + Owned> {
  pub bench: W,
  drivers: List<Driver>,
  devices: Addresses<Device>,
  tree: List<Node> = [],  // By address.
  directory: Directory,
  events: Inbox<Event> = Inbox.new(),
  schedule: Schedule = Schedule(),
  ledger: Ledger,

  // These are empty between calls, and are only kept to reuse their memory.
  unvisited: List<Socket> = [],
  branch: List<Address> = [],

  pub readonly accepted_count: Int = 0,
  pub readonly pending_count: Int = 0,  // Transfers that were accepted and haven't ended.
}
  // A device has a turn to come just when it has work, and no turn is ever left behind.
  claim every address: Address {
    has_work(@devices, address) == (@schedule.due(address) is not none)
  }
  claim every address: Address { @schedule.due(address) != @schedule.now }

  // Its devices and their descriptions are on one bench, and it's always the same one.
  claim @directory.bench_number == @devices.bench_number
  claim every pub method { @devices.bench_number == old @devices.bench_number }

  // A departed device leaves nothing for the next holder of its address.
  claim are_vacancies_blank(@devices)

  // The ledger's claims are about this bus's own transfers and devices.
  claim is_accounted_for(@devices, @ledger) and @accepted_count == @ledger.entries().size

  // A transfer is either still pending, or has just one `ended` event, with its true outcome.
  claim is_reported(@events.history(), @ledger) and @pending_count == @ledger.open_count()

  // Only a removal cancels a transfer.
  claim every entry in @ledger.entries() {
    if entry.is_cancelled() { @devices.has_departed(entry.device) }
  }

  // Each device has the driver that fits it best, and that driver's shortcut and no other's.
  claim are_bound(@drivers, @devices, @tree, @directory)

  // What has happened is never rewritten, and a device that has been removed never comes back.
  claim every pub method {
    (old @events).history().is_prefix_of(@events.history())
      and @ledger.extends(old @ledger)
      and none_came_back(old @devices, @devices)
  }
  claim every pub method except [next_event] { @events.delivered() == (old @events).delivered() }

// Takes over a bench, and discovers what's already plugged in. It refuses the ids that an earlier
// bus on that bench gave out.
pub fn Bus.new(take bench: W, take with_drivers: List<Driver> = drivers.standard()) -> Bus<W> {
  RootHub { port_count, assigned_count, bench_number } = bench.reset()
  var devices = Addresses<Device>.new(first_arrival: assigned_count, bench_number: bench_number)
  _ = devices.add(() => Device {})  // The root hub.
  var bus = Bus {
    bench,
    drivers: with_drivers,
    devices,
    directory: Directory(bench_number),
    ledger: Ledger(assigned_count, bench_number),
  }

  bus.tree.push(Node { children: List.filled(port_count, none) })
  for port in 0..port_count { bus.discover(Socket { hub: root_address, port }) }
  bus
}

// Has a device's driver queue a transfer. If this returns, one `ended` event will follow. If it
// fails, nothing was queued.
pub inline fn Bus.submit(edit self, id: DeviceId, request: Request) -> TransferId
    fails Unavailable | Rejection {
  // It accepts just what the device's driver does, and queues that driver's command.
  claim if (old self).command_for(id, request) is some(command) {
    succeeds and @has_accepted(old self, id, command, result)
  } else {
    fails and identical(self, old self)
  }

  claim (fails Unavailable.other_bench) == (id.bench_number != @bench_number())

  device = @look_up(id)

  // This is inlined in the program, so it leaves all that's rare to the call below.
  if device.shortcut.translate(request) is some(command)
      and not device.queue.is_empty()
      and not device.queue.is_full() {
    return @enqueue(id, command)
  }

  @submit_by_driver(id, request)
}

// Lets one tick pass. The bus deals with whatever has been plugged in or pulled out, and then gives
// a turn to each device that has a result to collect or a transfer to start.
pub fn Bus.step(edit self) {
  claim @schedule.now == old @schedule.now + 1
  claim @has_reported_removals(old self)

  // A device that stays gets on with its work if its turn has come, and is otherwise left alone.
  claim every id: DeviceId {
    if (old @devices).get(id) is some(before) and @devices.get(id) is some(after) {
      if (old @schedule).due(id.address) == @schedule.now {
        after.queue.turns_left() < before.queue.turns_left()
      } else {
        identical(after, before) and @schedule.due(id.address) == (old @schedule).due(id.address)
      }
    }
  }

  @events.tidy()
  @bench.tick()
  while @bench.next_change() is some(socket) {
    invariant @only_replugged(old self)

    @handle_change(socket)
  }

  spec settled = self

  // Commands only reach the wire from here. They're kept in their device's own queue, which is
  // emptied before its address is freed, so none is left over for the next holder.
  earlier_events = @events.size()
  @schedule.advance()
  while @schedule.next_turn() is some(address) {
    invariant every other: Address {
      has_work(@devices, other) == (@schedule.due(other) is not none)
    }

    invariant are_vacancies_blank(@devices)  // A turn leaves nothing at a free address.
    invariant is_accounted_for(@devices, @ledger) and @accepted_count == @ledger.entries().size
    invariant @schedule.now == settled.schedule.now + 1  // No time passes between turns.
    invariant has_progressed(settled.devices, settled.schedule, @devices, @schedule)
    invariant only_endings_added(settled.events, settled.ledger, @events, @ledger)

    wait = take_turn(edit @devices, edit @bench, edit @ledger, address, edit @events)
    if wait is some(ticks) { @schedule.book(address, ticks) }
  }

  @pending_count -= @events.size() - earlier_events
}

// Steps once, and then until every transfer has ended.
pub fn Bus.run_until_idle(edit self) {
  claim every transfer in 0..@accepted_count { ending_count(@history(), transfer) == 1 } by {
    each_has_ended(@history(), @ledger)
  }

  @step()
  while @pending_count > 0 {
    invariant @comes_after(old self)

    @step()
  }
}

// Returns how many ticks have passed.
pub fn Bus.now(self) -> Int { @schedule.now }

// Returns the oldest event that hasn't been read. Events are kept until they're read.
pub inline fn Bus.next_event(edit self) -> Event? {
  // No event is skipped, and none is returned twice.
  claim @history() == (old self).history() and result == @history().get((old self).read_count())
  claim @read_count() == (old self).read_count() + Int(result is not none)

  // A program usually looks up the device that an event is about.
  if @events.peek_second() is some(:ended(id, _, _)) { @directory.prefetch(id.address) }
  @events.pop()
}

// Returns every device that's attached, including hubs and those with no driver, in order of
// address.
pub fn Bus.attached(self) -> List<DeviceId> {
  @directory.addresses().map(address => holder(@devices, address))
}

// Returns the one attached device whose description passes a test.
pub fn Bus.find(self, matches: fn(Description) -> Bool) -> DeviceId fails FindError {
  // It never names a device that has gone, and never guesses.
  claim if succeeds {
    @devices.get(result) is not none
      and every id: DeviceId { @directory.passes(id, matches) == (id == result) }
  }

  claim if fails :missing {
    every id: DeviceId { not @directory.passes(id, matches) }
  }

  claim if fails :ambiguous {
    any a: DeviceId {
      any b: DeviceId {
        a != b and @directory.passes(a, matches) and @directory.passes(b, matches)
      }
    }
  }

  match @directory.search(matches) {
    :nothing => fail :missing
    :one(address) => holder(@devices, address)
    :several => fail :ambiguous
  }
}

// Returns none if the device was refused, has been removed or is on another bench.
pub fn Bus.description(self, id: DeviceId) -> read Description? {
  claim if id.bench_number != @bench_number() { result is none }

  @directory.get(id)
}

pub fn Bus.driver_name(self, id: DeviceId) -> Str? {
  claim if id.bench_number != @bench_number() { result is none }

  @drivers[try @node(id)?.driver].name
}

// Returns where a device is plugged in, even if it was refused.
pub fn Bus.socket(self, id: DeviceId) -> Socket? {
  claim if id.bench_number != @bench_number() { result is none }

  @node(id)?.socket
}

fn Bus.device(self, id: DeviceId) -> edit Device {
  @devices.get(id) else panic("the tree only links devices that are present")
}

inline fn holder(devices: Addresses<Device>, address: Address) -> DeviceId {
  devices.id_at(address) else panic("the address is one that this bus gave out")
}
