// The descriptions of the attached devices, by address, laid out so that they're quick to search.

import cpu/simd512
import ../description { Description }
import ../protocol { Address, root_address }
import ./addresses { DeviceId, no_arrival }

// An entry outlives its device, until the next one at that address replaces it.
type Entry { arrival: Int, description: Description }

const blank = Entry {
  arrival: no_arrival,
  description: Description {
    vendor: 0,
    product: 0,
    revision: 0,
    serial: 0,
    name: "-",
    function: :hub(1),
  },
}

// The root hub is never listed, so its address can stand for none.
const unlisted: Address = root_address

pub type Directory {
  entries: List<Entry> = [],
  listed: List<Address> = [],  // Each entry's own address, or `unlisted`.
  serials: List<u32> = [],     // A copy of each entry's serial number.
} where listed.size == entries.size, serials.size == entries.size, entries.size <= u32.max_value()

pub type Found = nothing | one(Address) | several

pub fn Directory.new() -> Directory { Directory {} }

pub fn Directory.put(edit self, id: DeviceId, take description: Description) {
  require id.address != root_address

  size = Int(id.address) + 1
  if size > @entries.size {
    @entries.grow_to(size, blank)
    @listed.grow_to(size, unlisted)
    @serials.grow_to(size, 0)
  }

  @listed[id.address] = id.address
  @serials[id.address] = description.serial
  @entries[id.address] = Entry { arrival: id.arrival, description }
}

pub fn Directory.clear(edit self, address: Address) {
  if address >= @entries.size { return }
  @listed[address] = unlisted
  @entries[address].arrival = no_arrival
}

pub inline fn Directory.get(self, id: DeviceId) -> read Description? {
  entry = try @entries.get(id.address)
  if entry.arrival == id.arrival { entry.description } else { none }
}

pub inline fn Directory.prefetch(self, address: Address) { @entries.prefetch(address) }

// Returns the addresses that have a description, in order.
pub fn Directory.addresses(self) -> List<Address> { @listed.filter(address => address != unlisted) }

// Tries a test on every description, in order of address.
//
// The description is put together again around the copy of its serial number. The compiler builds
// only the fields that the test reads, so a search by serial number becomes vector code that never
// touches `entries`.
pub simd fn Directory.search(self, matches: fn(Description) -> Bool) -> Found {
  simd512.enable()
  var count: u32 = 0, found = unlisted
  for at, address in @listed {
    serial = @serials[at]
    is_match = address != unlisted and matches(Description { ..@entries[at].description, serial })
    hit = if is_match { address } else { unlisted }
    count += min(hit, 1)
    found |= hit
  }

  if count == 0 { :nothing } else if count == 1 { :one(found) } else { :several }
}
