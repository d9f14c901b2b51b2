test "a newcomer inherits an address, but not the id" {
  var table = Addresses<Text>.new()
  departed = table.add("acid")
  expect departed.address == 0 and table.remove(departed) == "acid" and table.id_at(0) is none

  newcomer = table.add("base")
  expect newcomer.address == 0 and table.id_at(0) == newcomer
  expect table.get(departed) is none and table.remove(departed) is none
  expect table.get(newcomer) == "base" and "{newcomer}" == "device 1 at address 0"
}

test "a steady turnover needs no more addresses" {
  var table = Addresses<Int>.new()
  resident = table.add(-1)
  for n in 0..1000 { expect table.remove(table.add(n)) == n }
  expect table.next_address() == 1 and table.id_at(0) == resident and table.id_at(1) is none
}
