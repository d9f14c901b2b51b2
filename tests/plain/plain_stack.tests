// Plain models of the address table, the queue and the schedule, for the plain bus.

import benchbus { Outcome, TransferId }
import ../../description { Positive32 }
import ../../protocol { Address, BenchNumber, Command, Wire }

// One stay of one device on one bench.
pub type DeviceId {
  pub readonly address: Address,
  pub readonly bench_number: BenchNumber,
  arrival: Int,
}

pub DeviceId is Equal

DeviceId is Shown {
  fn text(self) -> Text {
    var text = "device {@arrival} at address {@address}"
    if @bench_number != 0 { text.add(" on bench {@bench_number}") }
    text
  }
}

type Slot<T: Owned> { arrival: Int, device: T? }

pub type Addresses<T: Owned> {
  pub readonly bench_number: BenchNumber,
  slots: List<Slot<T>>,
  free: List<Address>,
  arrivals: Int,
}

pub fn Addresses.new(arrivals: Int, bench_number: BenchNumber) -> Addresses<T> {
  Addresses { bench_number, slots: [], free: [], arrivals }
}

// Returns the address that `add` will use. The first is 0.
pub fn Addresses.next_address(self) -> Address { @free.last() else Address(@slots.size) }

pub fn Addresses.add(edit self, take device: T) -> DeviceId {
  id = DeviceId { address: @next_address(), bench_number: @bench_number, arrival: @arrivals }
  slot = Slot { arrival: id.arrival, device }
  if @free.pop() is none { @slots.push(slot) } else { @slots[id.address] = slot }
  @arrivals += 1
  id
}

pub fn Addresses.remove(edit self, id: DeviceId) -> T? {
  edit slot = try @slots.get(id.address)
  if slot.arrival != id.arrival { return none }
  device = try slot.device.take()
  @free.push(id.address)
  device
}

pub fn Addresses.get(self, id: DeviceId) -> edit T? {
  if id.bench_number != @bench_number { return none }
  edit slot = try @slots.get(id.address)
  if slot.arrival == id.arrival { try slot.device } else { none }
}

// Returns the id of the device that has an address now.
pub fn Addresses.id_at(self, address: Address) -> DeviceId? {
  slot = try @slots.get(address)
  if slot.device is none {
    none
  } else {
    DeviceId { address, bench_number: @bench_number, arrival: slot.arrival }
  }
}

// Returns every device's id, in order of address.
pub fn Addresses.ids(self) -> List<DeviceId> {
  var ids = List<DeviceId>()
  for address in 0..@slots.size {
    if @id_at(Address(address)) is some(id) { ids.push(id) }
  }

  ids
}

pub data Ending { transfer: TransferId, outcome: Outcome }
pub data Transfer { id: TransferId, command: Command }

// How far the first transfer has got. Silence usually means that the device was just pulled out, so
// an unanswered transfer waits a tick for the removal to cancel it, and only then fails.
type Progress = unsent | working(Positive32) | unanswered

pub type Queue { transfers: Deque<Transfer> = Deque(), first: Progress = :unsent }

pub fn Queue.new() -> Queue { Queue {} }

pub fn Queue.push(edit self, transfer: Transfer) { @transfers.push_back(transfer) }

// Asks for the result of the transfer that's in flight, if there is one.
pub fn Queue.collect<W: Wire>(edit self, edit wire: W, address: Address) -> Ending? {
  match @first {
    :unsent => none
    :unanswered => @end_first(:failed(:no_answer))
    :working(_) => match wire.collect(address) {
      some(:done) => @end_first(:completed)
      some(:fault(fault)) => @end_first(:failed(fault))
      none => {
        @first = :unanswered
        none
      }
    }
  }
}

// Sends the next transfer, unless one is in flight. Returns its ending if its start gets a fault.
pub fn Queue.start<W: Wire>(edit self, edit wire: W, address: Address) -> Ending? {
  if @first is not :unsent { return none }
  command = try @transfers.first()?.command
  match wire.start(address, command) {
    some(:fault(fault)) => return @end_first(:failed(fault))
    some(:working(ticks)) => @first = :working(ticks)
    none => @first = :unanswered
  }

  none
}

// Returns how long the device should be left alone after `start`, or none if it has no more work.
pub fn Queue.ticks_to_next_turn(self) -> Positive32? {
  if @first is :working(ticks) { ticks } else if @transfers.is_empty() { none } else { 1 }
}

// Ends every transfer, in order.
pub fn Queue.cancel_all(take self) -> List<Ending> {
  var endings =
    @transfers.map(transfer => Ending { transfer: transfer.id, outcome: :cancelled(:unsent) })
  if @first is not :unsent { endings[0].outcome = :cancelled(:in_flight) }
  endings
}

fn Queue.end_first(edit self, outcome: Outcome) -> Ending {
  transfer = @transfers.pop_front() else panic("a transfer is in flight")
  @first = :unsent
  Ending { transfer: transfer.id, outcome }
}

const lap_ticks = 256

type Turn { device: DeviceId, due: Int }

pub type Schedule { buckets: List<List<Turn>>, pub readonly now: Int = 0 }

pub fn Schedule.new() -> Schedule { Schedule { buckets: List.filled(lap_ticks, []) } }

pub fn Schedule.book(edit self, device: DeviceId, ticks_from_now: Positive32) {
  due = @now + ticks_from_now
  @buckets[due % lap_ticks].push(Turn { device, due })
}

// Moves on one tick, and adds the devices whose turn it is to `due`, in the order they were booked.
// Removing a device doesn't search for its turn. That's dropped here, within a lap.
pub fn Schedule.advance(edit self, edit due: List<DeviceId>, is_present: fn(DeviceId) -> Bool) {
  @now += 1
  now = @now
  @buckets[now % lap_ticks].retain(turn => {
    if not is_present(turn.device) { return false }
    if turn.due == now { due.push(turn.device) }
    turn.due != now
  })
}
