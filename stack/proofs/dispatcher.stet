// The terms in which the dispatcher's claims are written.

part of dispatcher

spec fn are_reserved(runs: Map<Int, Run>, reservations: Reservations) -> Bool {
  every device: DeviceId {
    every number: Int {
      if runs.get(number) is some(run) and run.devices.has(device) {
        reservations.has(device, number)
          and if run.holds(device) { reservations.is_oldest(device, number) }
      } else {
        not reservations.has(device, number)
      }
    }
  }
}

pub spec fn Dispatcher.agrees_with(self, transfers: [Entry], now: Int) -> Bool {
  every _, run in @runs {
    run.is_undisturbed(transfers) and run.is_on_course(transfers, now)
  }
}

pub spec fn Dispatcher.relies_on(self, device: DeviceId) -> Bool {
  any _, run in @runs { run.relies_on(device) }
}

pub spec fn Dispatcher.has_what_it_needs<W: Wire + Owned>(self, bus: Bus<W>) -> Bool {
  every device: DeviceId {
    if @relies_on(device) { bus.is_present(device) }
  }
}

spec fn Dispatcher.has_same_runs_except(self, earlier: Dispatcher, number: Int) -> Bool {
  every other: Int {
    other == number or identical(@runs.get(other), earlier.runs.get(other))
  }
}

pub spec fn Dispatcher.has_stopped(self, number: Int) -> Bool {
  @runs.get(number) is some(run) and run.outcome is not :completed
}

pub spec fn Dispatcher.names(self, device: DeviceId) -> Bool {
  any _, run in @runs { run.devices.has(device) }
}

// Whether they're the same transfers, and none has changed its outcome, though some may have ended.
spec fn have_only_ended(before: [Entry], after: [Entry]) -> Bool {
  after.size == before.size and every n, was in before {
    after[n].device == was.device
      and after[n].command == was.command
      and (after[n].was_turned_away or not was.was_turned_away)
      and (was.outcome is none or after[n].outcome == was.outcome)
  }
}

pub proof fn still_agrees(procedures: Dispatcher, before: [Entry], after: [Entry], now: Int) {
  require procedures.agrees_with(before, now), have_only_ended(before, after)
  claim procedures.agrees_with(after, now + 1)
}

// More transfers put no procedure off its course.
pub proof fn all_stay_on_course(procedures: Dispatcher, before: [Entry], after: [Entry], now: Int) {
  require procedures.agrees_with(before, now), before.is_prefix_of(after)
  claim every _, run in procedures.runs { run.is_on_course(after, now) } by {
    run.stays_on_course(before, after, now)
  }
}

pub proof fn agrees_once_stopped(
  before: Dispatcher,
  after: Dispatcher,
  transfers: [Entry],
  now: Int,
) {
  require before.agrees_with(transfers, now), after.has_only_stopped(before)
  claim after.agrees_with(transfers, now)

  prove every number, run in after.runs { run.is_on_course(transfers, now) } by {
    run.stops_on_course(before.runs[number], transfers, now)
  }
}

pub spec fn Dispatcher.has_only_stopped(self, earlier: Dispatcher) -> Bool {
  every number, run in @runs {
    earlier.runs.get(number) is some(was) and run.has_only_stopped(was)
  }
}

pub spec fn Dispatcher.plan(self, number: Int) -> Procedure? { @runs.get(number)?.procedure }

// Whether none has been added since, and just this one has gone, or none has.
pub spec fn Dispatcher.has_only_lost(self, earlier: Dispatcher, lost: Int?) -> Bool {
  @started_count == earlier.started_count
    and every number: Int { @has(number) == (earlier.has(number) and lost != number) }
}
