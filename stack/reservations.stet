// For each device, the numbers of the procedures that name it and haven't ended. An older procedure
// has a smaller number.

import sorted { SortedMap }
import ./addresses { DeviceId }

// A line is sorted, and isn't a queue, since a procedure that stops while waiting leaves from the
// middle. It's found by id and not by address, so a newcomer inherits nothing.
pub type Reservations { lines: Map<DeviceId, SortedMap<Int, ()>> = Map() }
  claim every _, line in @lines { line.is_valid() }

pub spec fn Reservations.has(self, device: DeviceId, number: Int) -> Bool {
  opaque
  @lines.get(device) is some(line) and line.entries().any(entry => entry.key == number)
}

pub spec fn Reservations.is_oldest(self, device: DeviceId, number: Int) -> Bool {
  @has(device, number) and every other: Int { other >= number or not @has(device, other) }
}

pub fn Reservations.new() -> Reservations { Reservations {} }

pub inline fn Reservations.oldest(self, device: DeviceId) -> Int? {
  claim if result is some(first) {
    @is_oldest(device, first)
  } else {
    every number: Int { not @has(device, number) }
  }

  line = try @lines.get(device)
  line.first()?.key
}

pub fn Reservations.all(self, device: DeviceId) -> List<Int> {
  claim every number: Int { result.has(number) == @has(device, number) }

  line = @lines.get(device) else return []
  line.keys()
}

pub fn Reservations.add(edit self, device: DeviceId, number: Int) {
  claim @only_adds(old self, [device], number)

  _ = @lines.get_or_insert(device, SortedMap.new()).put(number, ())
}

pub fn Reservations.remove(edit self, device: DeviceId, number: Int) {
  claim @only_removes(old self, [device], number)

  edit line = @lines.get(device) else panic("only what was reserved is released")
  _ = line.remove(number)
  if line.is_empty() { @lines.swap_remove(device) }
}

pub spec fn Reservations.only_adds(
  self,
  earlier: Reservations,
  devices: [DeviceId],
  number: Int,
) -> Bool {
  every id: DeviceId {
    every n: Int {
      @has(id, n) == (earlier.has(id, n) or (devices.has(id) and n == number))
    }
  }
}

pub spec fn Reservations.only_removes(
  self,
  earlier: Reservations,
  devices: [DeviceId],
  number: Int,
) -> Bool {
  every id: DeviceId {
    every n: Int {
      @has(id, n) == (earlier.has(id, n) and not (devices.has(id) and n == number))
    }
  }
}
