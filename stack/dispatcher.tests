import ../tests/helpers { drain }
import ../tests/mixing { mix, mixing_bus }

test "procedures leave nothing behind, whenever they're stopped" {
  (fresh, _, ids) = mixing_bus()
  var bus = fresh, procedures = Dispatcher()
  for _ in 0..3 { _ = procedures.add(mix(ids), 1) }

  stopped_after = each(0..=106)
  is_power_cut = each(false, true)
  while procedures.size() > 0 {
    if bus.now() == stopped_after and is_power_cut {
      _ = bus.bench.reset()
    } else if bus.now() == stopped_after {
      procedures.stop(2, :aborted, bus.now() + 1)
    }

    bus.step()
    for event in drain(edit bus) { procedures.note(event, bus) }
    while procedures.next_ending(edit bus) is not none {}
  }

  expect procedures.agenda.next_due(Int.max_value()) is none
  expect procedures.reservations == Reservations()
}
