// Hands out addresses, and keeps each device under its address. An address is reused as soon as
// it's free, so an id also says which arrival it means, and arrivals are never numbered twice.
// Each bench counts its own arrivals, so an id says which bench it means too.

import ../protocol { Address, BenchNumber }

// One stay of one device on one bench.
pub type DeviceId {
  pub readonly address: Address,
  pub readonly bench_number: BenchNumber,
  internal readonly arrival: Int,
}
  claim @arrival >= 0

// No id has this for its arrival.
internal const no_arrival = -1

pub DeviceId is Equal

DeviceId is Shown {
  fn text(self) -> Text {
    device = "device {@arrival} at address {@address}"
    if @bench_number == 0 { device } else { "{device} on bench {@bench_number}" }
  }
}

internal spec fn id_of(address: Address, bench_number: BenchNumber, arrival: Int) -> DeviceId? {
  if 0 <= arrival <= Int.max_value() { DeviceId { address, bench_number, arrival } } else { none }
}

// A vacant slot keeps its record, so that the next device there can reuse its memory.
type Slot<T: Owned> { arrival: Int, record: T }

pub type Addresses<T: Owned> {
  pub readonly bench_number: BenchNumber,
  slots: List<Slot<T>>,
  free: List<Address>,
  pub readonly arrivals: Int,
}
  claim @arrivals >= 0
  claim every slot in @slots { no_arrival <= slot.arrival < @arrivals }

  // An address that's free has no device, and isn't listed twice.
  claim every address in @free {
    address < @slots.size and @slots[address].arrival == no_arrival
  }
  claim every i in 0..@free.size {
    every j in 0..i { @free[i] != @free[j] }
  }

pub fn Addresses.new(first_arrival: Size = 0, bench_number: BenchNumber = 0) -> Addresses<T> {
  claim every id: DeviceId {
    result.has_departed(id) == (id.bench_number == bench_number and id.arrival < first_arrival)
  }

  Addresses { bench_number, slots: [], free: [], arrivals: first_arrival }
}

// Returns the address that `add` will use. The first is 0.
pub fn Addresses.next_address(self) -> Address { @free.last() else Address(@slots.size) }

// The newcomer takes over the record that was left at its address, or gets a new one.
pub fn Addresses.add(edit self, new_record: fn() -> T) -> DeviceId {
  claim result.address == (old self).next_address() and (old self).id_at(result.address) is none
  claim @get(result) is not none
  claim every id: DeviceId { id == result or identical(@get(id), (old self).get(id)) }
  claim every id: DeviceId {
    if (old self).has_departed(id) { @has_departed(id) }
  }

  claim result.arrival == old @arrivals and @arrivals == old @arrivals + 1
  claim @id_at(result.address) == result and @same_holders_except(old self, result.address)
  claim identical(
    @records(),
    if result.address < (old self).records().size {
      (old self).records()
    } else {
      (old self).records() + [new_record()]
    },
  )

  id = DeviceId { address: @next_address(), bench_number: @bench_number, arrival: @arrivals }
  if @free.pop() is none {
    @slots.push(Slot { arrival: id.arrival, record: new_record() })
  } else {
    @slots[id.address].arrival = id.arrival
  }

  @arrivals += 1
  id
}

// Returns false if the device had already gone.
pub fn Addresses.remove(edit self, id: DeviceId) -> Bool {
  claim result == ((old self).get(id) is not none)
  claim if result { @has_departed(id) }
  claim every other: DeviceId { other == id or identical(@get(other), (old self).get(other)) }

  claim every other: DeviceId {
    if (old self).has_departed(other) { @has_departed(other) }
  }

  claim @arrivals == old @arrivals and if result { @id_at(id.address) is none }
  claim @same_holders_except(old self, id.address) and identical(@records(), (old self).records())

  if @get(id) is none { return false }
  @slots[id.address].arrival = no_arrival
  @free.push(id.address)
  true
}

pub fn Addresses.get(self, id: DeviceId) -> edit T? {
  edit slot = try @slots.get(id.address)
  if slot.arrival == id.arrival and id.bench_number == @bench_number { slot.record } else { none }
}

// Returns the record at an address that has been given out, whether or not it's still in use.
pub fn Addresses.record_at(self, address: Address) -> edit T { @slots[address].record }

// Returns the id of the device that has an address now.
pub inline fn Addresses.id_at(self, address: Address) -> DeviceId? {
  claim every id: DeviceId {
    (result == id) == (id.address == address and @get(id) is not none)
  }

  arrival = try @slots.get(address)?.arrival
  if arrival < 0 { none } else { DeviceId { address, bench_number: @bench_number, arrival } }
}

// Whether an id's turn has come and gone. `add` and `remove` both claim that this stays true.
pub spec fn Addresses.has_departed(self, id: DeviceId) -> Bool {
  id.bench_number == @bench_number and id.arrival < @arrivals and @get(id) is none
}

// The record at each address that has been given out, whether or not it's still in use.
pub spec fn Addresses.records(self) -> [T] { @slots.map(slot => slot.record) }

pub spec fn Addresses.same_holders_except(self, other: Addresses<T>, changed: Address) -> Bool {
  every address: Address {
    address == changed or @id_at(address) == other.id_at(address)
  }
}
