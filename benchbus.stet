// A hot-plug bus stack for a simulated chemistry bench.
//
// A Bus owns its bench. Plug and unplug parts through `bus.bench` whenever you like, call `step` to
// let time pass, and read what happened from `next_event`.

pub module

part proofs/benchbus

import ./description { Description, Malformed, Positive32 }
import ./drivers { Driver, Rejection, Request, Shortcut }
import ./protocol { Address, Command, RootHub, Socket, Wire, root_address }
import ./stack/addresses { Addresses }
import ./stack/directory { Directory }
import ./stack/inbox { Inbox }
import ./stack/ledger { Entry, Ledger }
import ./stack/queue { Ending, Queue, Transfer }
import ./stack/schedule { Schedule }

pub type DeviceId = addresses.DeviceId
pub type TransferId = queue.TransferId
pub type Outcome = queue.Outcome
pub type Stage = queue.Stage

// Why the bus won't use a device.
pub type Refusal = malformed(Malformed) | no_answer

Refusal is Shown {
  fn text(self) -> Text {
    match self {
      :malformed(problem) => "{problem}"
      :no_answer => "the device didn't describe itself"
    }
  }
}

// Each device is `attached` or `refused` after its hub, and `removed` before it. Its transfers end
// in the order they were submitted, and all before it's `removed`.
pub type Event =
  | attached(DeviceId)
  | refused(DeviceId, Refusal)
  | ended(DeviceId, TransferId, Outcome)
  | removed(DeviceId)

// Why a device can't be given transfers.
pub table Unavailable | meaning: Str {
  departed            | "the device has been removed"
  no_driver           | "the device has no driver"
  other_bench         | "the device is on another bench"
}

Unavailable is Shown {
  fn text(self) -> Text { @meaning }
}

pub table FindError | meaning: Str {
  missing           | "no attached device matches"
  ambiguous         | "more than one attached device matches"
}

FindError is Shown {
  fn text(self) -> Text { @meaning }
}

// What's needed for each transfer.
type Device { queue: Queue = Queue(), shortcut: Shortcut = Shortcut.empty() }

// A device's place in the tree. The root hub has no socket. A refused device keeps its place and
// its address until it's pulled out, since it may still answer to it.
type Node { socket: Socket? = none, driver: Size? = none, children: List<Address?> = [] }

pub type Bus<W: Wire + Owned> {
  pub bench: W,
  drivers: List<Driver>,
  devices: Addresses<Device>,
  tree: List<Node> = [],  // By address.
  directory: Directory,
  events: Inbox<Event> = Inbox.new(),
  schedule: Schedule = Schedule(),
  ledger: Ledger,

  // These are empty between calls, and are only kept to reuse their memory.
  unvisited: List<Socket> = [],
  branch: List<Address> = [],

  pub readonly accepted_count: Int = 0,
  pub readonly pending_count: Int = 0,  // Transfers that were accepted and haven't ended.
}
  // A device has a turn to come just when it has work, and no turn is ever left behind.
  claim every address: Address {
    has_work(@devices, address) == (@schedule.due(address) is not none)
  }
  claim every address: Address { @schedule.due(address) != @schedule.now }

  // Its devices and their descriptions are on one bench, and it's always the same one.
  claim @directory.bench_number == @devices.bench_number
  claim every pub method { @devices.bench_number == old @devices.bench_number }

  // A departed device leaves nothing for the next holder of its address.
  claim are_vacancies_blank(@devices)

  // The ledger's claims are about this bus's own transfers and devices.
  claim is_accounted_for(@devices, @ledger) and @accepted_count == @ledger.entries().size

  // A transfer is either still pending, or has just one `ended` event, with its true outcome.
  claim is_reported(@events.history(), @ledger) and @pending_count == @ledger.open_count()

  // Only a removal cancels a transfer.
  claim every entry in @ledger.entries() {
    if entry.is_cancelled() { @devices.has_departed(entry.device) }
  }

  // Each device has the driver that fits it best, and that driver's shortcut and no other's.
  claim are_bound(@drivers, @devices, @tree, @directory)

  // What has happened is never rewritten, and a device that has been removed never comes back.
  claim every pub method {
    (old @events).history().is_prefix_of(@events.history())
      and @ledger.extends(old @ledger)
      and none_came_back(old @devices, @devices)
  }
  claim every pub method except [next_event] { @events.delivered() == (old @events).delivered() }

// Takes over a bench, and discovers what's already plugged in. It refuses the ids that an earlier
// bus on that bench gave out.
pub fn Bus.new(take bench: W, take with_drivers: List<Driver> = drivers.standard()) -> Bus<W> {
  RootHub { port_count, assigned_count, bench_number } = bench.reset()
  var devices = Addresses<Device>.new(first_arrival: assigned_count, bench_number: bench_number)
  _ = devices.add(() => Device {})  // The root hub.
  var bus = Bus {
    bench,
    drivers: with_drivers,
    devices,
    directory: Directory(bench_number),
    ledger: Ledger(assigned_count, bench_number),
  }

  bus.tree.push(Node { children: List.filled(port_count, none) })
  for port in 0..port_count { bus.discover(Socket { hub: root_address, port }) }
  bus
}

// Has a device's driver queue a transfer. If this returns, one `ended` event will follow. If it
// fails, nothing was queued.
pub inline fn Bus.submit(edit self, id: DeviceId, request: Request) -> TransferId
    fails Unavailable | Rejection {
  // It accepts just what the device's driver does, and queues that driver's command.
  claim if (old self).command_for(id, request) is some(command) {
    succeeds and @has_accepted(old self, id, command, result)
  } else {
    fails and identical(self, old self)
  }

  claim (fails Unavailable.other_bench) == (id.bench_number != @bench_number())

  if id.bench_number != @devices.bench_number { fail Unavailable.other_bench }
  device = @devices.get(id) else fail Unavailable.departed

  // This is inlined in the program, so it leaves all that's rare to the call below.
  if device.shortcut.translate(request) is some(command)
      and not device.queue.is_empty()
      and not device.queue.is_full() {
    return @enqueue(id, command)
  }

  @submit_by_driver(id, request)
}

fn Bus.submit_by_driver(edit self, id: DeviceId, request: Request) -> TransferId
    fails Unavailable | Rejection {
  proved require @devices.get(id) is not none
  claim if (old self).command_for(id, request) is some(command) {
    succeeds and @has_accepted(old self, id, command, result)
  } else {
    fails and identical(self, old self)
  }

  @enqueue(id, @ask_driver(id, request))
}

// Fails as `submit` would, or returns the command that it would queue. It never queues anything.
internal fn Bus.check(self, id: DeviceId, request: Request) -> ignorable Command
    fails Unavailable | Rejection {
  claim if @command_for(id, request) is some(command) {
    succeeds and result == command
  } else {
    fails
  }

  if id.bench_number != @devices.bench_number { fail Unavailable.other_bench }
  if @devices.get(id) is none { fail Unavailable.departed }
  @ask_driver(id, request)
}

inline fn Bus.ask_driver(self, id: DeviceId, request: Request) -> Command
    fails Unavailable | Rejection {
  driver = @tree[id.address].driver else fail Unavailable.no_driver
  described = @directory.get(id) else panic("a device with a driver has a description")
  @drivers[driver].translate(described, request)
}

inline fn Bus.enqueue(edit self, id: DeviceId, command: Command) -> TransferId {
  claim @has_accepted(old self, id, command, result)

  transfer = Transfer { id: TransferId(@accepted_count), command }
  edit work = @device(id).queue
  if work.is_empty() { @schedule.book(id.address, 1) }
  work.push(transfer)
  @ledger.accept(id, transfer)
  proof accepting_reports_nothing(@events.history(), old @ledger, @ledger)
  @accepted_count += 1
  @pending_count += 1
  transfer.id
}

// Lets one tick pass. The bus deals with whatever has been plugged in or pulled out, and then gives
// a turn to each device that has a result to collect or a transfer to start.
pub fn Bus.step(edit self) {
  claim @schedule.now == old @schedule.now + 1
  claim @has_reported_removals(old self)

  // A device that stays gets on with its work if its turn has come, and is otherwise left alone.
  claim every id: DeviceId {
    if (old @devices).get(id) is some(before) and @devices.get(id) is some(after) {
      if (old @schedule).due(id.address) == @schedule.now {
        after.queue.turns_left() < before.queue.turns_left()
      } else {
        identical(after, before) and @schedule.due(id.address) == (old @schedule).due(id.address)
      }
    }
  }

  @events.tidy()
  @bench.tick()
  while @bench.next_change() is some(socket) {
    invariant @only_replugged(old self)

    @handle_change(socket)
  }

  spec settled = self

  // Commands only reach the wire from here. They're kept in their device's own queue, which is
  // emptied before its address is freed, so none is left over for the next holder.
  earlier_events = @events.size()
  @schedule.advance()
  while @schedule.next_turn() is some(address) {
    invariant every other: Address {
      has_work(@devices, other) == (@schedule.due(other) is not none)
    }

    invariant are_vacancies_blank(@devices)  // A turn leaves nothing at a free address.
    invariant is_accounted_for(@devices, @ledger) and @accepted_count == @ledger.entries().size
    invariant @schedule.now == settled.schedule.now + 1  // No time passes between turns.
    invariant has_progressed(settled.devices, settled.schedule, @devices, @schedule)
    invariant only_endings_added(settled.events, settled.ledger, @events, @ledger)

    wait = give_turn(edit @devices, edit @bench, edit @ledger, address, edit @events)
    if wait is some(ticks) { @schedule.book(address, ticks) }
  }

  @pending_count -= @events.size() - earlier_events
}

// Returns how long the device should then be left alone, or none if it has no more work.
inline fn give_turn<W: Wire>(
  edit devices: Addresses<Device>,
  edit wire: W,
  edit ledger: Ledger,
  address: Address,
  edit events: Inbox<Event>,
) -> Positive32? {
  proved require is_accounted_for(devices, ledger) and is_reported(events.history(), ledger)
  claim (result is not none) == has_work(devices, address)
  claim if has_work(old devices, address) {
    turns_left(devices, address) < turns_left(old devices, address)
  }

  claim only_queue_changed(old devices, devices, address) and is_accounted_for(devices, ledger)
  claim is_reported(events.history(), ledger)
    and only_endings_added(old events, old ledger, events, ledger)

  id = holder(devices, address)
  edit work = devices.record_at(address).queue
  if work.start_next(edit wire, edit ledger, address) is some((transfer, ticks)) {
    proof one_to_report(events.history(), old ledger, ledger, id, Ending {
      transfer,
      outcome: :completed,
    })

    events.push(:ended(id, transfer, :completed))
    return ticks
  }

  proof nothing_to_report(events.history(), old ledger, ledger, address)
  take_turn(edit work, edit wire, edit ledger, id, edit events)
}

// Collects a device's result and starts its next transfer, whatever state they're in.
fn take_turn<W: Wire>(
  edit work: Queue,
  edit wire: W,
  edit ledger: Ledger,
  id: DeviceId,
  edit events: Inbox<Event>,
) -> Positive32? {
  proved require work.matches(ledger.line(id.address)) and ledger.is_holder(id)
  proved require is_reported(events.history(), ledger)
  claim (result is none) == work.is_empty()
  claim (old work).is_empty() or work.turns_left() < (old work).turns_left()
  claim work.matches(ledger.line(id.address)) and ledger.is_after_work_at(old ledger, id.address)
  claim is_reported(events.history(), ledger)
    and only_endings_added(old events, old ledger, events, ledger)

  if work.collect(edit wire, edit ledger, id.address) is some(ending) {
    // Each ending in the ledger is matched by one event.
    proof one_to_report(events.history(), old ledger, ledger, id, ending)
    events.push(:ended(id, ending.transfer, ending.outcome))
  } else {
    proof nothing_to_report(events.history(), old ledger, ledger, id.address)
  }

  spec collected = ledger
  started = work.start(edit wire, edit ledger, id.address)
  if started is :refused(ending) {
    proof one_to_report(events.history(), collected, ledger, id, ending)
    events.push(:ended(id, ending.transfer, ending.outcome))
  } else {
    proof nothing_to_report(events.history(), collected, ledger, id.address)
  }

  if started is :working(ticks) { ticks } else if work.is_empty() { none } else { 1 }
}

// Steps once, and then until every transfer has ended.
pub fn Bus.run_until_idle(edit self) {
  claim every transfer in 0..@accepted_count { ending_count(@history(), transfer) == 1 } by {
    each_has_ended(@history(), @ledger)
  }

  @step()
  while @pending_count > 0 {
    invariant @comes_after(old self)

    @step()
  }
}

// Returns how many ticks have passed.
pub fn Bus.now(self) -> Int { @schedule.now }

// Returns the oldest event that hasn't been read. Events are kept until they're read.
pub inline fn Bus.next_event(edit self) -> Event? {
  // No event is skipped, and none is returned twice.
  claim @history() == (old self).history() and result == @history().get((old self).read_count())
  claim @read_count() == (old self).read_count() + Int(result is not none)

  // A program usually looks up the device that an event is about.
  if @events.peek_second() is some(:ended(id, _, _)) { @directory.prefetch(id.address) }
  @events.pop()
}

// Returns every device that's attached, including hubs and those with no driver, in order of
// address.
pub fn Bus.attached(self) -> List<DeviceId> {
  @directory.addresses().map(address => holder(@devices, address))
}

// Returns the one attached device whose description passes a test.
pub fn Bus.find(self, matches: fn(Description) -> Bool) -> DeviceId fails FindError {
  // It never names a device that has gone, and never guesses.
  claim if succeeds {
    @devices.get(result) is not none
      and every id: DeviceId { @directory.passes(id, matches) == (id == result) }
  }

  claim if fails :missing {
    every id: DeviceId { not @directory.passes(id, matches) }
  }

  claim if fails :ambiguous {
    any a: DeviceId {
      any b: DeviceId {
        a != b and @directory.passes(a, matches) and @directory.passes(b, matches)
      }
    }
  }

  match @directory.search(matches) {
    :nothing => fail :missing
    :one(address) => holder(@devices, address)
    :several => fail :ambiguous
  }
}

// Returns none if the device was refused, has been removed or is on another bench.
pub fn Bus.description(self, id: DeviceId) -> read Description? {
  claim if id.bench_number != @bench_number() { result is none }

  @directory.get(id)
}

pub fn Bus.driver_name(self, id: DeviceId) -> Str? {
  claim if id.bench_number != @bench_number() { result is none }

  @drivers[try @node(id)?.driver].name
}

// Returns where a device is plugged in, even if it was refused.
pub fn Bus.socket(self, id: DeviceId) -> Socket? {
  claim if id.bench_number != @bench_number() { result is none }

  @node(id)?.socket
}

// No earlier bus that had a device gave its root hub this id.
internal fn Bus.root_hub(self) -> DeviceId { holder(@devices, root_address) }

internal inline fn Bus.unread(self) -> [Event] {
  claim result == @history()[@read_count()..]

  @events.unread()
}

internal fn Bus.is_present(self, id: DeviceId) -> Bool { @devices.get(id) is not none }

internal fn Bus.has_pending(self, id: DeviceId) -> Bool {
  claim result or every entry in @transfers() { entry.device != id or entry.outcome is not none }

  @devices.get(id) is some(device) and not device.queue.is_empty()
}

// Whether a transfer failed before its device began any of it. Only a device's latest is
// remembered.
internal fn Bus.was_turned_away(self, id: DeviceId, transfer: TransferId) -> Bool {
  claim if result {
    @transfers().get(Int(transfer)) is some(entry) and entry.was_turned_away
  }

  @devices.get(id) is some(device) and device.queue.turned_away == transfer
}

fn Bus.node(self, id: DeviceId) -> read Node? {
  if @devices.get(id) is none { none } else { @tree[id.address] }
}

fn Bus.device(self, id: DeviceId) -> edit Device {
  @devices.get(id) else panic("the tree only links devices that are present")
}

inline fn holder(devices: Addresses<Device>, address: Address) -> DeviceId {
  devices.id_at(address) else panic("the address is one that this bus gave out")
}

// Even if the socket looks as it did, its device may have been swapped, so it's never kept.
fn Bus.handle_change(edit self, socket: Socket) {
  claim @only_replugged(old self)

  edit hub = @tree[holder(@devices, socket.hub).address]

  // A refused hub has no ports that the bus uses, and another may have more than it describes.
  if socket.port >= hub.children.size { return }

  if hub.children[socket.port].take() is some(departed) { @remove_branch(departed) }
  @discover(socket)
}

// Walks the tree from a socket down, depth first, and admits each device that it finds.
fn Bus.discover(edit self, top: Socket) {
  claim @only_replugged(old self)

  @unvisited.push(top)
  while @unvisited.pop() is some(socket) {
    invariant @only_replugged(old self)

    id = @admit(socket) else continue
    for port in reverse 0..@tree[id.address].children.size {
      @unvisited.push(Socket { hub: id.address, port: u8(port) })
    }
  }
}

// Addresses the device in a socket, reads its description and binds its driver. Returns none if the
// socket is empty.
fn Bus.admit(edit self, socket: Socket) -> DeviceId? {
  claim @only_replugged(old self)

  // A newcomer has an id that nobody has had, and no work.
  claim if result is some(id) {
    (old @devices).get(id) is none
      and not (old @devices).has_departed(id)
      and @devices.get(id) is some(device)
      and device.queue.is_empty()
  }

  // It's reported once. If it's refused it has no description, and so can't be given work.
  spec start = (old self).history().size
  claim if result is some(id) {
    @history().size == start + 1 and match @history()[start] {
      :attached(whose) => whose == id and @directory.get(id) is not none
      :refused(whose, _) => whose == id and @directory.get(id) is none
      else => false
    }
  } else {
    @history().size == start
  }

  if not @ledger.assign(edit @bench, socket, @devices.next_address()) { return none }
  id = @devices.add(() => Device {})
  if id.address == @tree.size {
    @tree.push(Node {})
    @schedule.make_room(id.address)
  }

  @tree[id.address].socket = socket
  @tree[socket.hub].children[socket.port] = id.address

  described = @read_description(id) catch refusal {
    @events.push(:refused(id, refusal))
    return id
  }

  if described.function is :hub(port_count) {
    @tree[id.address].children.grow_to(port_count, none)
  } else if drivers.best(@drivers, described) is some(driver) {
    @tree[id.address].driver = driver
    @devices.record_at(id.address).shortcut = @drivers[driver].shortcut(described)
  }

  @directory.put(id, described)
  @events.push(:attached(id))
  id
}

fn Bus.read_description(edit self, id: DeviceId) -> Description fails Refusal {
  bytes = @bench.describe(id.address) else fail :no_answer
  description.parse(bytes) catch problem { fail :malformed(problem) }
}

// Removes a device and everything beneath it, deepest first. It looks at nothing outside the
// branch.
fn Bus.remove_branch(edit self, top: Address) {
  claim @only_replugged(old self)

  // A device goes just if it's the top one, or its hub goes.
  claim every address: Address {
    is_vacated(old @devices, @devices, address)
      == (address == top or any hub: Address {
        is_vacated(old @devices, @devices, hub) and is_child(old @tree, hub, address)
      })
  }

  list_branch(@tree, top, edit @branch)
  spec listed = @branch
  while @branch.pop() is some(address) {
    invariant @only_replugged(old self) and @branch.is_prefix_of(listed)
    invariant every n in @branch.size..listed.size { is_vacated(old @devices, @devices, listed[n]) }
    invariant every other: Address {
      @devices.id_at(other) == (old @devices).id_at(other)
        or (@devices.id_at(other) is none and listed.has(other))
    }

    @remove(holder(@devices, address))
  }
}

// Lists a device and everything beneath it, each after its hub.
fn list_branch(tree: [Node], top: Address, edit branch: List<Address>) {
  claim descends_from(tree, top, branch) and has_children_of_first(tree, branch, branch.size)

  branch.clear()
  branch.push(top)
  var at = 0
  while at < branch.size {
    // The devices before `at` have had their children listed.
    invariant descends_from(tree, top, branch) and has_children_of_first(tree, branch, at)

    hub = branch[at]
    for port, child in tree[hub].children {
      invariant every earlier in 0..port {
        if tree[hub].children[earlier] is some(address) { branch.has(address) }
      }

      if child is some(address) { branch.push(address) }
    }

    at += 1
  }
}

// Leaves a device's records as new, for the next holder of its address.
fn Bus.remove(edit self, id: DeviceId) {
  // Every transfer in its queue is cancelled, in order, and then it's reported as removed.
  spec queued = pending_at(old @devices, id.address)
  spec start = (old self).history().size
  claim @history().size == start + queued.size + 1 and (old self).history().is_prefix_of(@history())
  claim every n, transfer in queued { is_cancellation(@history()[start + n], id, transfer.id) }
  claim @history()[start + queued.size] == :removed(id) and @devices.has_departed(id)

  // Every other device stays as it was.
  claim @only_replugged(old self)
  claim @devices.id_at(id.address) is none
    and @devices.same_holders_except(old @devices, id.address)
  claim every other: DeviceId {
    other == id or identical(@devices.get(other), (old @devices).get(other))
  }

  edit device = @device(id)
  device.shortcut = Shortcut.empty()
  if not device.queue.is_empty() { @schedule.cancel(id.address) }
  loop {
    spec done = @events.history().size - start

    // There's one new event for each transfer that has been cancelled so far.
    invariant (old self).history().is_prefix_of(@events.history()) and done <= queued.size
    invariant device.queue.pending() == queued[done..]
    invariant device.queue.matches(@ledger.line(id.address))
      and @ledger.is_after_work_at(old @ledger, id.address)
    invariant is_reported(@events.history(), @ledger) and @pending_count == @ledger.open_count()
    invariant every entry in @ledger.entries() {
      if entry.is_cancelled() {
        entry.device == id or (old @devices).has_departed(entry.device)
      }
    }

    invariant every n in 0..done {
      is_cancellation(@events.history()[start + n], id, queued[n].id)
    }

    spec before = @ledger
    ending = device.queue.cancel_first(edit @ledger, id.address) else break
    proof one_to_report(@events.history(), before, @ledger, id, ending)
    @pending_count -= 1
    @events.push(:ended(id, ending.transfer, ending.outcome))
  }

  @tree[id.address].driver = none
  @tree[id.address].children.clear()
  @directory.clear(id.address)
  _ = @devices.remove(id)
  @events.push(:removed(id))
}
