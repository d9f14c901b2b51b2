// The procedures that haven't ended. One is only looked at when something has happened to one of
// its devices, or when its pause is over.

part proofs/dispatcher

import ../benchbus { Bus, DeviceId, Event }
import ../procedure { Outcome, Procedure }
import ../protocol { Wire }
import ./agenda { Agenda }
import ./ledger { Entry }
import ./reservations { Reservations }
import ./run { Run }

pub type Dispatcher {
  runs: Map<Int, Run> = Map(),  // By number.
  pub readonly started_count: Size = 0,
  reservations: Reservations = Reservations(),
  agenda: Agenda = Agenda(),
}
  claim every number, run in @runs { run.number == number and 0 <= number < @started_count }

  // A device is reserved by just the procedures that name it, and only the oldest can hold it.
  claim are_reserved(@runs, @reservations)

pub fn Dispatcher.new() -> Dispatcher { Dispatcher {} }

pub fn Dispatcher.size(self) -> Int { @runs.size }
pub fn Dispatcher.has(self, number: Int) -> Bool { @runs.has(number) }

pub inline fn Dispatcher.is_reserved(self, device: DeviceId) -> Bool {
  claim result == @names(device)

  @reservations.oldest(device) is not none
}

// Returns the procedure's number. It has its first turn on the tick that's given.
pub fn Dispatcher.add(edit self, take procedure: Procedure, tick: Int) -> Int {
  claim result == old @started_count and @started_count == result + 1
  claim @has_same_runs_except(old self, result)
  claim @runs.get(result) is some(added) and added.is_new(old procedure)

  number = @started_count
  run = Run(number, procedure)
  for at, device in run.devices {
    invariant @reservations.only_adds(old @reservations, run.devices[..at], number)

    @reservations.add(device, number)
  }

  @runs[number] = run
  @started_count += 1
  @agenda.book(number, tick)
  number
}

pub fn Dispatcher.stop(edit self, number: Int, cause: Outcome, tick: Int) {
  @runs[number].stop(cause)
  @agenda.book(number, tick)
}

// Passes one of this step's events on to the procedures that it concerns.
pub inline fn Dispatcher.note<W: Wire + Owned>(edit self, event: Event, bus: Bus<W>) {
  proved require @agrees_with(bus.transfers(), bus.now()) and bus.history().has(event)
  claim @agrees_with(bus.transfers(), bus.now()) and @has_only_lost(old self, none)
  claim every device: DeviceId {
    if @relies_on(device) { (old self).relies_on(device) and event != :removed(device) }
  }

  match event {
    :ended(device, transfer, how) => {
      // The transfer was either this procedure's own, or one that it was waiting behind.
      number = @reservations.oldest(device) else return
      edit run = @runs[number]
      run.note_ending(device, transfer, how, bus)
      if run.has_retries_due() or (not run.has_pending() and not bus.has_pending(device)) {
        @agenda.book(number, bus.now())
      }
    }
    :removed(device) => {
      numbers = @reservations.all(device)
      for at, number in numbers {
        // Nothing changes but that procedures stop, which is what the lemma below needs.
        invariant @has_only_lost(old self, none) and @has_only_stopped(old self)
        invariant every n in 0..at { @has_stopped(numbers[n]) }

        @stop(number, :removed(device), bus.now())
      }

      proof agrees_once_stopped(old self, self, bus.transfers(), bus.now())
    }
    :attached(_) | :refused(_, _) => {}
  }
}

// Gives this tick's turns, oldest first, until a procedure ends. Returns none once all are given.
pub fn Dispatcher.next_ending<W: Wire + Owned>(edit self, edit bus: Bus<W>) -> Run? {
  proved require @agrees_with(bus.transfers(), bus.now()) and @has_what_it_needs(bus)
  claim @has_what_it_needs(bus)
  claim @agrees_with(bus.transfers(), bus.now()) and bus.has_only_accepted(old bus)
  claim if result is some(run) {
    (old self).has(run.number)
      and @has_only_lost(old self, run.number)
      and run.has_ended()
      and run.is_on_course(bus.transfers(), bus.now())
  } else {
    @has_only_lost(old self, none)
  }

  while @agenda.next_due(bus.now()) is some(number) {
    invariant @agrees_with(bus.transfers(), bus.now()) and bus.has_only_accepted(old bus)
    invariant @has_what_it_needs(bus) and @has_only_lost(old self, none)

    @advance_run(number, edit bus)
    if @runs[number].has_ended() { return @release(number, bus.now()) }
  }

  none
}

fn Dispatcher.advance_run<W: Wire + Owned>(edit self, number: Int, edit bus: Bus<W>) {
  proved require @agrees_with(bus.transfers(), bus.now()) and @has_what_it_needs(bus)
  claim @agrees_with(bus.transfers(), bus.now()) and @has_what_it_needs(bus)
  claim bus.has_only_accepted(old bus) and @has_only_lost(old self, none)

  edit run = @runs[number]
  run.advance(edit bus, @reservations)
  proof all_stay_on_course(old self, (old bus).transfers(), bus.transfers(), bus.now())
  if run.pause_end() is some(tick) { @agenda.book(number, tick) }
}

// Forgets a procedure, and gives a turn to those that were next in line behind it.
fn Dispatcher.release(edit self, number: Int, now: Int) -> Run {
  claim identical((old @runs).get(number), result) and not @runs.has(number)
  claim @has_same_runs_except(old self, number)

  run = @runs.swap_remove(number) else panic("a procedure ends only once")
  for at, device in run.devices {
    invariant @reservations.only_removes(old @reservations, run.devices[..at], number)

    @reservations.remove(device, number)
    if @reservations.oldest(device) is some(next) and next > number { @agenda.book(next, now) }
  }

  run
}
