// The descriptions of the attached devices, by address, laid out so that they're quick to search.

import cpu/simd512
import ../description { Description }
import ../protocol { Address, BenchNumber, root_address }
import ./addresses { DeviceId, no_arrival }

// A listing outlives its device, until the next one at that address replaces it.
type Listing { arrival: Int, description: Description }

const blank = Listing {
  arrival: no_arrival,
  description: Description {
    vendor: 0,
    product: 0,
    revision: 0,
    serial: 0,
    name: "-",
    function: :hub(1),
  },
}

// The root hub is never listed, so its address can stand for none.
const unlisted: Address = root_address

pub type Directory {
  pub readonly bench_number: BenchNumber,
  listings: List<Listing> = [],
  listed: List<Address> = [],  // Each listing's own address, or `unlisted`.
  serials: List<u32> = [],     // A copy of each listing's serial number.
}
  where listed.size == listings.size,
    serials.size == listings.size,
    listings.size <= u32.max_value()
  // The copies that a search reads are never stale.
  claim every at, listing in @listings {
    if listing.arrival < 0 {
      @listed[at] == unlisted
    } else {
      @listed[at] == at and at != unlisted and @serials[at] == listing.description.serial
    }
  }

pub type Found = nothing | one(Address) | several

pub fn Directory.new(bench_number: BenchNumber = 0) -> Directory { Directory { bench_number } }

pub fn Directory.put(edit self, id: DeviceId, take description: Description) {
  require id.address != root_address
  proved require id.bench_number == @bench_number
  claim @get(id) == old description
  claim every other: DeviceId {
    other.address == id.address or @get(other) == (old self).get(other)
  }

  size = Int(id.address) + 1
  if size > @listings.size {
    @listings.grow_to(size, blank)
    @listed.grow_to(size, unlisted)
    @serials.grow_to(size, 0)
  }

  @listed[id.address] = id.address
  @serials[id.address] = description.serial
  @listings[id.address] = Listing { arrival: id.arrival, description }
}

pub fn Directory.clear(edit self, address: Address) {
  claim every id: DeviceId {
    @get(id) == if id.address == address { none } else { (old self).get(id) }
  }

  if address >= @listings.size { return }
  @listed[address] = unlisted
  @listings[address].arrival = no_arrival
}

pub inline fn Directory.get(self, id: DeviceId) -> read Description? {
  listing = try @listings.get(id.address)
  if listing.arrival == id.arrival and id.bench_number == @bench_number {
    listing.description
  } else {
    none
  }
}

pub inline fn Directory.prefetch(self, address: Address) { @listings.prefetch(address) }

// Returns the addresses that have a description, in order.
pub fn Directory.addresses(self) -> List<Address> { @listed.filter(address => address != unlisted) }

// Tries a test on every description, in order of address.
//
// The description is put together again around the copy of its serial number. The compiler builds
// only the fields that the test reads, so a search by serial number becomes vector code that never
// touches `listings`.
pub simd fn Directory.search(self, matches: fn(Description) -> Bool) -> Found {
  claim match result {
    :nothing => every id: DeviceId { not @passes(id, matches) }
    :one(address) => @id_at(address) is some(only)
      and every id: DeviceId { @passes(id, matches) == (id == only) }
    :several => any a: DeviceId {
      any b: DeviceId { a != b and @passes(a, matches) and @passes(b, matches) }
    }
  }

  simd512.enable()
  var count: u32 = 0, found = unlisted
  spec var first = unlisted
  spec var last = unlisted
  for at, address in @listed {
    invariant count <= at and if count == 0 { found == unlisted }
    invariant if count > 0 {
      first <= last < at and @is_hit(first, matches) and @is_hit(last, matches)
    }

    invariant if count > 1 {
      first < last
    } else {
      found == first and every done in 1..at { @is_hit(done, matches) == (done == found) }
    }

    serial = @serials[at]
    is_match = address != unlisted and matches(Description { ..@listings[at].description, serial })
    hit = if is_match { address } else { unlisted }
    spec first = if count == 0 { hit } else { first }
    spec last = if is_match { hit } else { last }
    count += min(hit, 1)
    found |= hit
  }

  prove if count > 1 {
    @id_at(first) is some(a)
      and @id_at(last) is some(b)
      and a != b
      and @passes(a, matches)
      and @passes(b, matches)
  }

  if count == 0 { :nothing } else if count == 1 { :one(found) } else { :several }
}

// Whether a device is listed, and its description passes a test.
pub spec fn Directory.passes(self, id: DeviceId, matches: fn(Description) -> Bool) -> Bool {
  @get(id) is some(described) and matches(described)
}

spec fn Directory.is_hit(self, at: Int, matches: fn(Description) -> Bool) -> Bool {
  @listings.get(at) is some(listing) and listing.arrival >= 0 and matches(listing.description)
}

// The device that's listed at an address.
pub spec fn Directory.id_at(self, address: Address) -> DeviceId? {
  addresses.id_of(address, @bench_number, try @listings.get(address)?.arrival)
}
