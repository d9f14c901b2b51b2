// A plain model of the bus, which same_bus.tests compares the tuned one with. Change it whenever
// the bus's behavior changes, but share no code with the tuned one.

import benchbus { FindError, Outcome, Refusal, TransferId, Unavailable }
import ../../description { Description }
import ../../drivers { Driver, Rejection, Request }
import ../../protocol { RootHub, Socket, Wire, root_address }
import ./plain_stack { Addresses, DeviceId, Ending, Queue, Schedule, Transfer }

pub type Event =
  | attached(DeviceId)
  | refused(DeviceId, Refusal)
  | ended(DeviceId, TransferId, Outcome)
  | removed(DeviceId)

// The root hub has no socket and no description. A refused device has no description either, but it
// keeps its address until it's pulled out, since it may still answer to it.
type Device {
  socket: Socket?,
  description: Description? = none,
  driver: Size? = none,
  children: List<DeviceId?> = [],  // By port.
  queue: Queue = Queue(),  // The device has one turn booked if this has any work, and else none.
}

pub type Bus<W: Wire + Owned> {
  pub bench: W,
  drivers: List<Driver>,
  devices: Addresses<Device>,
  events: Deque<Event> = Deque(),
  schedule: Schedule = Schedule(),
  due: List<DeviceId> = [],  // This is only kept between steps to reuse its memory.
  pub readonly accepted_count: Int = 0,
  pub readonly pending_count: Int = 0,  // Transfers that were accepted and haven't ended.
}

// Takes over a bench, and discovers what's already plugged in.
pub fn Bus.new(take bench: W, take with_drivers: List<Driver> = drivers.standard()) -> Bus<W> {
  RootHub { port_count, assigned_count, bench_number } = bench.reset()
  var bus = Bus {
    bench,
    drivers: with_drivers,
    devices: Addresses.new(assigned_count, bench_number),
  }

  _ = bus.devices.add(Device { socket: none, children: List.filled(port_count, none) })
  for port in 0..port_count { bus.discover(Socket { hub: root_address, port }) }
  bus
}

// Has a device's driver queue a transfer. If this returns, one `ended` event will follow. If it
// fails, nothing was queued.
pub fn Bus.submit(edit self, id: DeviceId, request: Request) -> TransferId
    fails Unavailable | Rejection {
  if id.bench_number != @devices.bench_number { fail Unavailable.other_bench }
  edit device = @devices.get(id) else fail Unavailable.departed
  driver = device.driver else fail Unavailable.no_driver
  described = device.description else panic("a device with a driver has a description")
  command = @drivers[driver].translate(described, request)

  transfer = TransferId(@accepted_count)
  if device.queue.ticks_to_next_turn() is none { @schedule.book(id, 1) }
  device.queue.push(Transfer { id: transfer, command })
  @accepted_count += 1
  @pending_count += 1
  transfer
}

// Lets one tick pass. The bus deals with whatever has been plugged in or pulled out, and then gives
// a turn to each device that has a result to collect or a transfer to start.
pub fn Bus.step(edit self) {
  @bench.tick()
  while @bench.next_change() is some(socket) { @handle_change(socket) }

  @due.clear()
  @schedule.advance(edit @due, id => @devices.get(id) is not none)
  for at in 0..@due.size { @take_turn(@due[at]) }
}

// Steps once, and then until every transfer has ended.
pub fn Bus.run_until_idle(edit self) {
  @step()
  while @pending_count > 0 { @step() }
}

// Returns how many ticks have passed.
pub fn Bus.now(self) -> Int { @schedule.now }

// Returns the oldest event that hasn't been read. Events are kept until they're read.
pub fn Bus.next_event(edit self) -> Event? { @events.pop_front() }

// Returns every device that's attached, including hubs and those with no driver, in order of
// address.
pub fn Bus.attached(self) -> List<DeviceId> {
  @devices.ids().filter(id => @description(id) is not none)
}

// Returns the one attached device whose description passes a test.
pub fn Bus.find(self, matches: fn(Description) -> Bool) -> DeviceId fails FindError {
  found = @devices.ids().filter(id => @description(id) is some(device) and matches(device))
  if found.size > 1 { fail :ambiguous }
  found.first() else fail :missing
}

// Returns none if the device was refused or has been removed.
pub fn Bus.description(self, id: DeviceId) -> read Description? {
  try @devices.get(id)?.description
}

pub fn Bus.driver_name(self, id: DeviceId) -> Str? { @drivers[try @devices.get(id)?.driver].name }

// Returns where a device is plugged in, even if it was refused.
pub fn Bus.socket(self, id: DeviceId) -> Socket? { @devices.get(id)?.socket }

fn Bus.device(self, id: DeviceId) -> edit Device {
  @devices.get(id) else panic("the tree only links devices that are present")
}

fn Bus.hub_of(self, socket: Socket) -> DeviceId {
  @devices.id_at(socket.hub) else panic("a socket's hub has an address that this bus gave it")
}

// Commands only reach the wire from here. They're kept in their device's own record, which leaves
// `devices` in the same call that frees its address, so none is left over for the next holder.
fn Bus.take_turn(edit self, id: DeviceId) {
  edit work = (@devices.get(id) else panic("only a device that's present gets a turn")).queue
  collected = work.collect(edit @bench, id.address)
  failed = work.start(edit @bench, id.address)
  if work.ticks_to_next_turn() is some(ticks) { @schedule.book(id, ticks) }

  if collected is some(ending) { @report(id, ending) }
  if failed is some(ending) { @report(id, ending) }
}

fn Bus.report(edit self, id: DeviceId, ending: Ending) {
  @pending_count -= 1
  @events.push_back(:ended(id, ending.transfer, ending.outcome))
}

// Even if the socket looks as it did, its device may have been swapped, so it's never kept.
fn Bus.handle_change(edit self, socket: Socket) {
  edit hub = @device(@hub_of(socket))

  // A refused hub has no ports that the bus uses, and another may have more than it describes.
  if socket.port >= hub.children.size { return }

  if hub.children[socket.port].take() is some(departed) { @remove_branch(departed) }
  @discover(socket)
}

// Walks the tree from a socket down, depth first, and admits each device that it finds.
fn Bus.discover(edit self, top: Socket) {
  var unvisited: List<Socket> = [top]
  while unvisited.pop() is some(socket) {
    id = @admit(socket) else continue
    for port in reverse 0..@device(id).children.size {
      unvisited.push(Socket { hub: id.address, port: u8(port) })
    }
  }
}

// Addresses the device in a socket, reads its description and binds its driver. Returns none if the
// socket is empty.
fn Bus.admit(edit self, socket: Socket) -> DeviceId? {
  if not @bench.assign(socket, @devices.next_address()) { return none }
  id = @devices.add(Device { socket })
  hub = @hub_of(socket)
  @device(hub).children[socket.port] = id

  described = @read_description(id) catch refusal {
    @events.push_back(:refused(id, refusal))
    return id
  }

  if described.function is :hub(port_count) {
    @device(id).children = List.filled(port_count, none)
  } else {
    @device(id).driver = drivers.best(@drivers, described)
  }

  @device(id).description = described
  @events.push_back(:attached(id))
  id
}

fn Bus.read_description(edit self, id: DeviceId) -> Description fails Refusal {
  bytes = @bench.describe(id.address) else fail :no_answer
  description.parse(bytes) catch problem { fail :malformed(problem) }
}

// Removes a device and everything beneath it, deepest first. It looks at nothing outside the
// branch.
fn Bus.remove_branch(edit self, top: DeviceId) {
  var branch: List<DeviceId> = [top], at = 0
  while at < branch.size {
    for child in @device(branch[at]).children {
      if child is some(id) { branch.push(id) }
    }

    at += 1
  }

  for id in reverse branch {
    device = @devices.remove(id) else panic("a device is in the tree once")
    for ending in device.queue.cancel_all() { @report(id, ending) }
    @events.push_back(:removed(id))
  }
}
