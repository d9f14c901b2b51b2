// A timing wheel that says whose turn it is on each tick, so that a device that's idle or busy
// costs next to nothing. A turn that's more than a lap away is looked at once on each lap.

import ../description { Positive32 }
import ./addresses { DeviceId }

const lap_ticks = 256

type Turn { device: DeviceId, due: Int }

pub type Schedule { buckets: List<List<Turn>>, pub readonly now: Int = 0 }

pub fn Schedule.new() -> Schedule { Schedule { buckets: List.filled(lap_ticks, []) } }

pub fn Schedule.book(edit self, device: DeviceId, ticks_from_now: Positive32) {
  due = @now + ticks_from_now
  @buckets[due % lap_ticks].push(Turn { device, due })
}

// Moves on one tick, and adds the devices whose turn it is to `due`, in the order they were booked.
// Removing a device doesn't search for its turn. That's dropped here, within a lap.
pub fn Schedule.advance(edit self, edit due: List<DeviceId>, is_present: fn(DeviceId) -> Bool) {
  @now += 1
  now = @now
  @buckets[now % lap_ticks].retain(turn => {
    if not is_present(turn.device) { return false }
    if turn.due == now { due.push(turn.device) }
    turn.due != now
  })
}
