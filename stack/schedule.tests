fn with_addresses(count: Address) -> Schedule {
  var schedule = Schedule()
  schedule.make_room(count - 1)
  schedule
}

fn Schedule.next_turns(edit self) -> List<Address> {
  var due = List<Address>()
  @advance()
  while @next_turn() is some(address) { due.push(address) }
  due
}

test "a turn comes once, on its tick, however many laps away it is" {
  wait: Positive32 = each(1, 255, 256, 257, 512, 1000)
  var schedule = with_addresses(2)
  _ = schedule.next_turns()
  for address in reverse 0..2 { schedule.book(Address(address), wait) }

  for tick in 1..1300 {
    due = schedule.next_turns()
    expect if tick == wait { due == [1, 0] } else { due.is_empty() }
  }
}

test "turns on one tick keep the order they were booked in, from near and far" {
  var schedule = with_addresses(600), order = List<Address>()
  for address in 0..600 {
    schedule.book(Address(address), Positive32(600 - address))
    order = schedule.next_turns()
    expect order.is_empty() or address == 599
  }

  expect order == List.filled_by(600, Address)
}

test "a cancelled turn is dropped at once, and its neighbors stay" {
  wait: Positive32 = each(1, 300)
  cancelled: Address = each(0, 1, 2)
  var schedule = with_addresses(3)
  for address in 0..3 { schedule.book(Address(address), wait) }
  schedule.cancel(cancelled)
  for _ in 1..wait { expect schedule.next_turns().is_empty() }
  expect schedule.next_turns() == List.filled_by(3, Address).filter(other => other != cancelled)

  schedule.book(cancelled, each(1, 1_000_000))
  schedule.cancel(cancelled)
  for head in 0..first_turn { expect schedule.links[head] == empty_ring(head) }
}
