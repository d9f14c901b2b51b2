// Hands out addresses, and keeps each device under its address. An address is reused as soon as
// it's free, so an id also says which arrival it means, and arrivals are never numbered twice.

import ../protocol { Address }

// One stay of one device on the bus. Use it only with the bus that it came from.
pub type DeviceId { pub readonly address: Address, internal readonly arrival: Int }

// No id has this for its arrival.
internal const no_arrival = -1

pub DeviceId is Equal

DeviceId is Shown {
  fn text(self) -> Text { "device {@arrival} at address {@address}" }
}

type Slot<T: Owned> { arrival: Int, device: T? }

pub type Addresses<T: Owned> { slots: List<Slot<T>>, free: List<Address>, arrivals: Int }
  claim every slot in @slots { slot.arrival < @arrivals }

  // An address that's free has no device, and isn't listed twice.
  claim every address in @free { address < @slots.size and @slots[address].device is none }
  claim every i in 0..@free.size {
    every j in 0..i { @free[i] != @free[j] }
  }

pub fn Addresses.new() -> Addresses<T> { Addresses { slots: [], free: [], arrivals: 0 } }

// Returns the address that `add` will use. The first is 0.
pub fn Addresses.next_address(self) -> Address { @free.last() else Address(@slots.size) }

pub fn Addresses.add(edit self, take device: T) -> DeviceId {
  claim result.address == (old self).next_address() and (old self).id_at(result.address) is none
  claim identical(@get(result), some(old device))
  claim every id: DeviceId { id == result or identical(@get(id), (old self).get(id)) }
  claim every id: DeviceId {
    if (old self).has_departed(id) { @has_departed(id) }
  }

  id = DeviceId { address: @next_address(), arrival: @arrivals }
  slot = Slot { arrival: id.arrival, device }
  if @free.pop() is none { @slots.push(slot) } else { @slots[id.address] = slot }
  @arrivals += 1
  id
}

pub fn Addresses.remove(edit self, id: DeviceId) -> T? {
  claim identical(result, (old self).get(id))
  claim if result is not none { @has_departed(id) }
  claim every other: DeviceId { other == id or identical(@get(other), (old self).get(other)) }
  claim every other: DeviceId {
    if (old self).has_departed(other) { @has_departed(other) }
  }

  edit slot = try @slots.get(id.address)
  if slot.arrival != id.arrival { return none }
  device = try slot.device.take()
  @free.push(id.address)
  device
}

pub fn Addresses.get(self, id: DeviceId) -> edit T? {
  edit slot = try @slots.get(id.address)
  if slot.arrival == id.arrival { try slot.device } else { none }
}

// Returns the id of the device that has an address now.
pub fn Addresses.id_at(self, address: Address) -> DeviceId? {
  slot = try @slots.get(address)
  if slot.device is none { none } else { DeviceId { address, arrival: slot.arrival } }
}

// Whether an id's turn has come and gone. `add` and `remove` both claim that this stays true.
pub spec fn Addresses.has_departed(self, id: DeviceId) -> Bool {
  id.arrival < @arrivals and @get(id) is none
}
