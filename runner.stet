// A Runner takes a bus over, offers all its calls, and runs procedures on it.
//
// It's apart from Bus so that a program with no procedures pays nothing for them. It never lends
// the bus out, since a request could then go round a reservation.

pub module

import ./benchbus { Bus, DeviceId, Event, FindError, TransferId, Unavailable }
import ./description { Description }
import ./drivers { Rejection, Request }
import ./protocol { Socket, Wire }

pub type Runner<W: Wire + Owned> { bus: Bus<W> }

// The bus keeps its time, its ids, its pending transfers and its unread events.
pub fn Runner.new(take bus: Bus<W>) -> Runner<W> { Runner { bus } }

pub fn Runner.bench(self) -> edit W { @bus.bench }

// Gives the bench up for a new bus. All that's pending or unread is dropped.
pub fn Runner.into_bench(take self) -> W { take @bus.bench }

pub inline fn Runner.submit(edit self, id: DeviceId, request: Request) -> TransferId
    fails Unavailable | Rejection {
  @bus.submit(id, request)
}

pub fn Runner.step(edit self) { @bus.step() }

pub fn Runner.run_until_idle(edit self) { @bus.run_until_idle() }

pub inline fn Runner.next_event(edit self) -> Event? { @bus.next_event() }

// The rest are just as they are on Bus.

pub fn Runner.now(self) -> Int { @bus.now() }
pub fn Runner.accepted_count(self) -> Int { @bus.accepted_count }
pub fn Runner.pending_count(self) -> Int { @bus.pending_count }
pub fn Runner.attached(self) -> List<DeviceId> { @bus.attached() }
pub fn Runner.description(self, id: DeviceId) -> read Description? { @bus.description(id) }
pub fn Runner.driver_name(self, id: DeviceId) -> Str? { @bus.driver_name(id) }
pub fn Runner.socket(self, id: DeviceId) -> Socket? { @bus.socket(id) }

pub fn Runner.find(self, matches: fn(Description) -> Bool) -> DeviceId fails FindError {
  @bus.find(matches)
}
