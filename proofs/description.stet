// The format that's set out at the top of description.stet, as a relation between bytes and the
// description that they stand for. It shares no code and no constants with the parser.

part of description

pub spec data Record { tag: u8, body: [u8] }

// Whether some bytes are well formed, and say just what a description does.
pub spec fn describes(bytes: [u8], device: Description) -> Bool {
  end = bytes.size - 4
  end >= 13
    and bytes[0] == 'B'
    and bytes[1] == 'D'
    and bytes[2] == 1
    and number16(bytes, 3) == device.vendor
    and number16(bytes, 5) == device.product
    and number16(bytes, 7) == device.revision
    and number32(bytes, 9) == device.serial
    and standard_records(bytes[..end], 13) is some(records)
    and are_records_of(records, device.name.bytes, device.function)
    and number32(bytes, end) == crc.crc32_of(0, bytes[..end])
}

// The records from a position to the end, without the vendors'. It's none if the last is cut off.
pub spec fn standard_records(bytes: [u8], at: Int) -> [Record]? {
  decreases bytes.size - at

  if at == bytes.size { return some([]) }
  if at < 0 or at + 2 > bytes.size { return none }
  next = at + 2 + bytes[at + 1]
  if next > bytes.size { return none }

  rest = try standard_records(bytes, next)
  if bytes[at] >= 0x80 {
    rest
  } else {
    [Record { tag: bytes[at], body: bytes[at + 2..next] }] + rest
  }
}

// There's one name and one function, in either order, and nothing else.
pub spec fn are_records_of(records: [Record], name: [u8], function: Function) -> Bool {
  records.size == 2
    and ((records[0].is_name(name) and records[1].is_function(function))
      or (records[0].is_function(function) and records[1].is_name(name)))
}

pub spec fn Record.is_name(self, name: [u8]) -> Bool {
  @tag == 1
    and @body == name
    and 1 <= name.size <= 255
    and every byte in name { 0x20 <= byte <= 0x7e }
}

// No number may be zero, which a Function's types already say.
pub spec fn Record.is_function(self, function: Function) -> Bool {
  match function {
    :hub(ports) => @tag == 2 and @body.size == 1 and @body[0] == ports
    :pump(limits) => @tag == 3
      and @body.size == 6
      and number16(@body, 0) == limits.microliters_per_tick
      and number32(@body, 2) == limits.max_microliters
    :valve(positions) => @tag == 4 and @body.size == 1 and @body[0] == positions
    :stirrer(max_rpm) => @tag == 5 and @body.size == 2 and number16(@body, 0) == max_rpm
  }
}

pub spec fn number16(bytes: [u8], at: Int) -> Int {
  require 0 <= at <= bytes.size - 2

  Int(bytes[at]) + 0x100 * Int(bytes[at + 1])
}

pub spec fn number32(bytes: [u8], at: Int) -> Int {
  require 0 <= at <= bytes.size - 4

  number16(bytes, at) + 0x1_0000 * number16(bytes, at + 2)
}

// Whether the records that the parser has met are just the name and the function that it holds.
spec fn are_held(seen: [Record], name: Name?, function: Function?) -> Bool {
  match (name, function) {
    (none, none) => seen.is_empty()
    (some(held), none) => seen.size == 1 and seen[0].is_name(held.bytes)
    (none, some(held)) => seen.size == 1 and seen[0].is_function(held)
    (some(held_name), some(held_function)) => are_records_of(seen, held_name.bytes, held_function)
  }
}

// So the format isn't empty: every description has bytes that are accepted as that description.
pub proof fn reads_back(device: Description) { claim parse(device.encode()) == device }
