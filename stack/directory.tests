import ../catalog
import ./addresses { Addresses }

fn some_ids(count: Int) -> List<DeviceId> {
  var table = Addresses<Int>.new()
  List.filled_by(count, n => table.add(() => n))
}

test "a search finds a device wherever it is, and only while it's listed" {
  ids = some_ids(each(2, 9, 33, 75))
  var directory = Directory()
  for id in ids[1..] { directory.put(id, catalog.stirrer(id.address).description) }

  for id in ids[1..] {
    expect directory.search(device => device.serial == id.address) == :one(id.address)
    expect directory.get(id)?.serial == id.address
    directory.clear(id.address)
    expect directory.search(device => device.serial == id.address) == :nothing
    expect directory.get(id) is none and not directory.addresses().has(id.address)
  }
}

test "a search never sees the blank entries between devices" {
  ids = some_ids(50)
  var directory = Directory()
  directory.put(ids[40], catalog.stirrer(7).description)
  expect directory.search(_ => true) == :one(40) and directory.get(ids[3]) is none

  directory.put(ids[3], catalog.stirrer(7).description)
  expect directory.search(device => device.serial == 7) == :several
  expect directory.addresses() == [3, 40]
}
