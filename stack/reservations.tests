import ../tests/mixing { mixing_bus }

test "a device goes to the oldest that's left, whichever leaves, and nothing is left behind" {
  (_, _, ids) = mixing_bus()
  var reservations = Reservations(), left: List<Int> = [3, 5, 8]
  for number in left { reservations.add(ids.valve, number) }
  reservations.add(ids.water, 5)

  while not left.is_empty() {
    reservations.remove(ids.valve, left.remove(each(0..left.size)))
    expect reservations.all(ids.valve) == left and reservations.oldest(ids.valve) == left.first()
    expect reservations.oldest(ids.water) == 5 and reservations.oldest(ids.dye) is none
  }

  reservations.remove(ids.water, 5)
  expect reservations.lines.is_empty()
}
