type Small = Int where 0 <= it < 6

test "each procedure is due once, on its last booking, oldest first" (
  bookings: List<(Small, Small)>,
) {
  var agenda = Agenda(), latest = List<Int?>.filled(6, none)
  for (number, tick) in bookings {
    agenda.book(number, tick)
    latest[number] = tick
  }

  for now in 0..6 {
    for number, tick in latest {
      if tick == now { expect agenda.next_due(now) == number }
    }

    expect agenda.next_due(now) is none
  }

  expect agenda.ticks.is_empty() and agenda.in_order.is_empty()
}
