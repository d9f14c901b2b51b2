import ../bench { Bench }
import ../tests/mixing { mix, mixing_bus }

// Steps until a tick, or until the procedure ends. It's the only one on the bus.
fn Run.drive(edit self, edit bus: Bus<Bench>, until: Int = 100) {
  var reservations = Reservations()
  for device in @devices { reservations.add(device, @number) }
  while bus.now() < until and not @has_ended() {
    bus.step()
    while bus.next_event() is some(event) {
      if event is :ended(device, transfer, how) { @note_ending(device, transfer, how, bus) }
    }

    @advance(edit bus, reservations)
  }
}

test "wherever a procedure is stopped, it lets its transfers end, begins no stage and closes" {
  (stopped_after, stages, transfers, end) = each(
    (0, 0, 0, 1),    // Waiting.
    (1, 1, 3, 11),   // The switch is queued, and hasn't been sent.
    (12, 2, 5, 22),  // One of the doses is done.
    (29, 3, 6, 35),  // The pause is cut short by a tick.
    (30, 4, 6, 36),  // The pause is over anyway.
    (35, 4, 6, 36),  // Closing.
  )

  (fresh, _, ids) = mixing_bus()
  var bus = fresh, run = Run(0, mix(ids))
  run.drive(edit bus, stopped_after)
  run.stop(:aborted)
  run.stop(:removed(ids.dye))
  run.drive(edit bus)
  expect run.outcome == :aborted and run.finished_stages == stages
  expect bus.accepted_count == transfers and bus.now() == end
}

test "a pause may be longer than the clock can count" {
  (fresh, _, ids) = mixing_bus()
  var bus = fresh, run = Run(0, mix(ids, pause: Int.max_value()))
  run.drive(edit bus)
  expect not run.has_ended() and run.finished_stages == 3 and run.pause_end() is none
}
