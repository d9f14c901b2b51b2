import ./addresses { Addresses }

test "a turn comes once, on its tick, however many laps away it is" {
  wait: Positive32 = each(1, 255, 256, 257, 512, 1000)
  var devices = Addresses<Int>.new(), schedule = Schedule(), due = List<DeviceId>()
  schedule.advance(edit due, _ => true)
  ids = [devices.add(1), devices.add(2)]
  for id in ids { schedule.book(id, wait) }

  for tick in 1..1300 {
    due.clear()
    schedule.advance(edit due, _ => true)
    expect if tick == wait { due == ids } else { due.is_empty() }
  }
}

test "a departed device's turn is dropped within a lap" {
  var devices = Addresses<Int>.new(), schedule = Schedule(), due = List<DeviceId>()
  schedule.book(devices.add(1), each(1, 1_000_000))
  for _ in 0..lap_ticks { schedule.advance(edit due, _ => false) }
  expect due.is_empty() and schedule.buckets.all(bucket => bucket.is_empty())
}
