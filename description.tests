import codec

const header: [u8] = ['B', 'D', 1, 0x34, 0x12, 2, 0, 3, 0, 4, 3, 2, 1]

// Gives any bytes a good checksum, so that the parser looks at what's in them.
fn sealed(bytes: [u8]) -> List<u8> { concat([bytes, crc.crc32(0, bytes).le_bytes()]) }

fn parse_with_records(records: [u8]) -> Description { parse(sealed(concat([header, records]))) }

test "a pump's description has the documented layout" {
  // These bytes were packed by Python's struct and zlib.
  hex = "4244013412020003000403020101044163696403060a00881300003fffb9a4"
  bytes = codec.from_hex(hex) else panic("the sample is hex")
  pump = Description {
    vendor: 0x1234,
    product: 2,
    revision: 3,
    serial: 0x01020304,
    name: "Acid",
    function: :pump(PumpLimits { microliters_per_tick: 10, max_microliters: 5000 }),
  }

  expect parse(bytes) == pump and pump.encode() == bytes
}

test "every description reads back as it was written" (description: Description) {
  expect parse(description.encode()) == description
}

test "the longest name reads back" {
  hub = Description { ..parse_with_records([1, 1, 'H', 2, 1, 4]), name: "n".repeat(255) }
  expect parse(hub.encode()) == hub
}

test "records come in either order, and a vendor's are skipped" {
  valve = parse_with_records([0x80, 2, 1, 1, 4, 1, 6, 0xff, 0, 1, 1, 'V'])
  expect valve.name == "V" and valve.function == :valve(6)
}

test "a bad header is refused" {
  expect parse([]) fails :too_short
  expect parse(sealed(header[..12])) fails :too_short
  expect parse(sealed(concat(["XD", header[2..]]))) fails :wrong_magic
  expect parse(sealed(concat([['B', 'D', 2], header[3..]]))) fails :unknown_version
  expect parse(concat([header, [0, 0, 0, 0]])) fails :wrong_checksum
}

test "bad records are refused, with their offsets" {
  expect parse_with_records([2, 1, 4]) fails :no_name
  expect parse_with_records([1, 1, 'H']) fails :no_function
  expect parse_with_records([1, 1, 'H', 2]) fails :cut_off_record(16)
  expect parse_with_records([1, 1, 'H', 2, 2, 4]) fails :cut_off_record(16)
  expect parse_with_records([1, 1, 'H', each(0, 6, 0x7f), 0]) fails :unknown_record(16)
  expect parse_with_records([1, 1, 'H', 1, 1, 'I']) fails :repeated_record(16)
  expect parse_with_records([2, 1, 4, 4, 1, 6]) fails :repeated_record(16)
}

test "a zero, a wrong size or an unprintable name makes a record invalid" {
  records: List<List<u8>> = [
    [1, 0],
    [1, 1, 0x1b],
    [1, 1, 0x7f],
    [1, 1, 0xff],
    [2, 1, 0],
    [2, 2, 4, 4],
    [3, 6, 0, 0, 1, 0, 0, 0],
    [3, 6, 1, 0, 0, 0, 0, 0],
    [3, 5, 1, 0, 1, 0, 0],
    [4, 1, 0],
    [4, 0],
    [5, 2, 0, 0],
    [5, 1, 9],
  ]

  for record in records { expect parse_with_records(record) fails :invalid_record(13) }
}

test "a description with a flipped bit or a missing end is refused" (description: Description) {
  bytes = description.encode()
  for at in 0..bytes.size {
    var damaged = copy bytes
    damaged[at] ^= u8(1) << (at % 8)
    expect parse(damaged) fails _
    expect parse(bytes[..at]) fails _
  }
}

// The encoder as it was before it was tuned.
fn plain_encode(description: Description) -> List<u8> {
  var out = copy magic.bytes
  out.push(version)
  out.put_le16(description.vendor)
  out.put_le16(description.product)
  out.put_le16(description.revision)
  out.put_le32(description.serial)
  put_record(edit out, name_tag, description.name.bytes)

  match description.function {
    :hub(ports) => put_record(edit out, hub_tag, [ports])
    :pump(limits) => {
      body = concat([limits.microliters_per_tick.le_bytes(), limits.max_microliters.le_bytes()])
      put_record(edit out, pump_tag, body)
    }
    :valve(positions) => put_record(edit out, valve_tag, [positions])
    :stirrer(max_rpm) => put_record(edit out, stirrer_tag, max_rpm.le_bytes())
  }

  sealed(out)
}

fn put_record(edit out: List<u8>, tag: u8, body: [u8]) {
  out.extend(concat([[tag, u8(body.size)], body]))
}

test "the encoder writes what the plain one does" (description: Description) {
  expect description.encode() == plain_encode(description)
}

test "flipping a serial number's bits gives that description's bytes" (
  description: Description,
  bits: u32,
) {
  renamed = Description { ..description, name: each(description.name, "n".repeat(255)) }
  var bytes = renamed.encode()
  flip_serial(edit bytes, bits)
  expect bytes == plain_encode(Description { ..renamed, serial: description.serial ^ bits })
}

test "flipping the same bits twice leaves any bytes as they were" (bytes: List<u8>, bits: u32) {
  var flipped = copy bytes
  for _ in 0..2 { flip_serial(edit flipped, bits) }
  expect flipped == bytes
}
