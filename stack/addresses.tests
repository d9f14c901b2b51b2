test "a newcomer inherits an address and its record, but not the id" {
  var table = Addresses<Text>.new()
  departed = table.add(() => "acid")
  expect departed.address == 0 and table.get(departed) == "acid"
  expect table.remove(departed) and table.id_at(0) is none and table.get(departed) is none

  newcomer = table.add(() => "base")
  expect newcomer.address == 0 and table.id_at(0) == newcomer
  expect table.get(departed) is none and not table.remove(departed)
  expect table.get(newcomer) == "acid" and "{newcomer}" == "device 1 at address 0"
}

test "a steady turnover needs no more addresses" {
  var table = Addresses<Int>.new()
  resident = table.add(() => -1)
  for n in 0..1000 { expect table.remove(table.add(() => n)) }
  expect table.next_address() == 1 and table.id_at(0) == resident and table.id_at(1) is none
}
