// The procedures that haven't ended. One is only looked at when something has happened to one of
// its devices, or when its pause is over.

import ../benchbus { Bus, DeviceId, Event }
import ../procedure { Outcome, Procedure }
import ../protocol { Wire }
import ./agenda { Agenda }
import ./reservations { Reservations }
import ./run { Run }

pub type Dispatcher {
  runs: Map<Int, Run> = Map(),  // By number.
  started_count: Size = 0,
  reservations: Reservations = Reservations(),
  agenda: Agenda = Agenda(),
}

pub fn Dispatcher.new() -> Dispatcher { Dispatcher {} }

pub fn Dispatcher.size(self) -> Int { @runs.size }
pub fn Dispatcher.has(self, number: Int) -> Bool { @runs.has(number) }

pub inline fn Dispatcher.is_reserved(self, device: DeviceId) -> Bool {
  @reservations.oldest(device) is not none
}

// Returns the procedure's number. It has its first turn on the tick that's given.
pub fn Dispatcher.add(edit self, take procedure: Procedure, tick: Int) -> Int {
  number = @started_count
  run = Run(number, procedure)
  for device in run.devices { @reservations.add(device, number) }
  @runs[number] = run
  @started_count += 1
  @agenda.book(number, tick)
  number
}

pub fn Dispatcher.stop(edit self, number: Int, cause: Outcome, tick: Int) {
  @runs[number].stop(cause)
  @agenda.book(number, tick)
}

// Passes one of this step's events on to the procedures that it concerns.
pub inline fn Dispatcher.note<W: Wire + Owned>(edit self, event: Event, bus: Bus<W>) {
  match event {
    :ended(device, transfer, how) => {
      // The transfer was either this procedure's own, or one that it was waiting behind.
      number = @reservations.oldest(device) else return
      edit run = @runs[number]
      run.note_ending(device, transfer, how)
      if not run.has_pending() and not bus.has_pending(device) { @agenda.book(number, bus.now()) }
    }
    :removed(device) => {
      for number in @reservations.all(device) { @stop(number, :removed(device), bus.now()) }
    }
    :attached(_) | :refused(_, _) => {}
  }
}

// Gives this tick's turns, oldest first, until a procedure ends. Returns none once all are given.
pub fn Dispatcher.next_ending<W: Wire + Owned>(edit self, edit bus: Bus<W>) -> Run? {
  while @agenda.next_due(bus.now()) is some(number) {
    edit run = @runs[number]
    run.advance(edit bus, @reservations)
    if run.has_ended() { return @release(number, bus.now()) }
    if run.pause_end() is some(tick) { @agenda.book(number, tick) }
  }

  none
}

// Forgets a procedure, and gives a turn to those that were next in line behind it.
fn Dispatcher.release(edit self, number: Int, now: Int) -> Run {
  run = @runs.swap_remove(number) else panic("a procedure ends only once")
  for device in run.devices {
    @reservations.remove(device, number)
    if @reservations.oldest(device) is some(next) and next > number { @agenda.book(next, now) }
  }

  run
}
