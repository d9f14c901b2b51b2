// For each device, the numbers of the procedures that name it and haven't ended. An older procedure
// has a smaller number.

import sorted { SortedMap }
import ./addresses { DeviceId }

// A line is sorted, and isn't a queue, since a procedure that stops while waiting leaves from the
// middle. It's found by id and not by address, so a newcomer inherits nothing.
pub type Reservations { lines: Map<DeviceId, SortedMap<Int, ()>> = Map() }

pub fn Reservations.new() -> Reservations { Reservations {} }

pub inline fn Reservations.oldest(self, device: DeviceId) -> Int? {
  line = try @lines.get(device)
  line.first()?.key
}

pub fn Reservations.all(self, device: DeviceId) -> List<Int> {
  line = @lines.get(device) else return []
  line.keys()
}

pub fn Reservations.add(edit self, device: DeviceId, number: Int) {
  _ = @lines.get_or_insert(device, SortedMap.new()).put(number, ())
}

pub fn Reservations.remove(edit self, device: DeviceId, number: Int) {
  edit line = @lines.get(device) else panic("only what was reserved is released")
  _ = line.remove(number)
  if line.is_empty() { @lines.swap_remove(device) }
}
