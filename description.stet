// The bytes in which a device describes itself. Numbers are little-endian.
//
//     "BD"  version: u8  vendor: u16  product: u16  revision: u16  serial: u32  records…  crc32: u32
//
// A record is a tag, the size of its body in one byte, and the body. A description has one name and
// one function, in either order. Tags from 0x80 up belong to vendors, and are skipped.
//
//     1  name     1 to 255 bytes of printable ASCII
//     2  hub      ports: u8
//     3  pump     microliters_per_tick: u16, max_microliters: u32
//     4  valve    positions: u8
//     5  stirrer  max_rpm: u16
//
// None of a function's numbers may be zero. The CRC covers all the bytes before it.

pub module

part proofs/description

// These bytes come from whatever somebody plugged in.
must not panic

import crc

const magic = "BD"
const version: u8 = 1
const header_size = 13
const checksum_size = 4
const serial_at = 9

// The size of the longest description that `encode` writes, which is a pump's.
const max_encoded_size = header_size + (2 + 255) + (2 + 6) + checksum_size
const zeros = [u8(0); max_encoded_size]

const name_tag: u8 = 1
const hub_tag: u8 = 2
const pump_tag: u8 = 3
const valve_tag: u8 = 4
const stirrer_tag: u8 = 5
const first_vendor_tag: u8 = 0x80

// Names end up in logs and on screens, so they can't hold control characters.
pub type Name = Text where is_name(it.bytes)

pub type Positive8 = u8 where it > 0
pub type Positive16 = u16 where it > 0
pub type Positive32 = u32 where it > 0

pub data PumpLimits { microliters_per_tick: Positive16, max_microliters: Positive32 }

// What a device does. A hub has its number of ports, a valve its number of open positions, and a
// stirrer its top speed in rpm.
pub type Function = hub(Positive8) | pump(PumpLimits) | valve(Positive8) | stirrer(Positive16)

pub type Kind = hub | pump | valve | stirrer

pub data Description {
  vendor: u16,
  product: u16,
  revision: u16,
  serial: u32,
  name: Name,
  function: Function,
}

// Why a description was refused. A case that holds a number has the offset of the record at fault.
pub type Malformed =
  | too_short
  | wrong_magic
  | wrong_checksum
  | unknown_version
  | cut_off_record(Size)
  | unknown_record(Size)
  | invalid_record(Size)
  | repeated_record(Size)
  | no_name
  | no_function

Malformed is Shown {
  fn text(self) -> Text {
    match self {
      :too_short => "the description is too short"
      :wrong_magic => "the bytes aren't a description"
      :wrong_checksum => "the description's checksum is wrong"
      :unknown_version => "the description has an unknown version"
      :cut_off_record(at) => "the record at byte {at} is cut off"
      :unknown_record(at) => "the record at byte {at} has an unknown tag"
      :invalid_record(at) => "the record at byte {at} has an invalid size or value"
      :repeated_record(at) => "the record at byte {at} is a second name or function"
      :no_name => "the description has no name"
      :no_function => "the description has no function"
    }
  }
}

pub fn Description.kind(self) -> Kind {
  claim (result is :hub) == (@function is :hub(_)), (result is :pump) == (@function is :pump(_))
  claim (result is :valve) == (@function is :valve(_))

  match @function {
    :hub(_) => :hub
    :pump(_) => :pump
    :valve(_) => :valve
    :stirrer(_) => :stirrer
  }
}

pub fn Description.encode(self) -> List<u8> {
  claim describes(result, self)

  (tag, body_size) = match @function {
    :hub(_) => (hub_tag, 1)
    :pump(_) => (pump_tag, 6)
    :valve(_) => (valve_tag, 1)
    :stirrer(_) => (stirrer_tag, 2)
  }

  function_at = header_size + 2 + @name.size
  end = function_at + 2 + body_size
  var out = copy zeros[..end + checksum_size]
  out[..2].copy_from(magic.bytes)
  out[2] = version
  out.store_le16(3, @vendor)
  out.store_le16(5, @product)
  out.store_le16(7, @revision)
  out.store_le32(serial_at, @serial)

  out[header_size] = name_tag
  out[header_size + 1] = u8(@name.size)
  out[header_size + 2..function_at].copy_from(@name.bytes)

  out[function_at] = tag
  out[function_at + 1] = u8(body_size)
  match @function {
    :hub(count) | :valve(count) => out[function_at + 2] = count
    :pump(limits) => {
      out.store_le16(function_at + 2, limits.microliters_per_tick)
      out.store_le32(function_at + 4, limits.max_microliters)
    }
    :stirrer(max_rpm) => out.store_le16(function_at + 2, max_rpm)
  }

  out.store_le32(end, crc.crc32(0, out[..end]))
  spec name_record = Record { tag: name_tag, body: out[header_size + 2..function_at] }
  spec function_record = Record { tag, body: out[function_at + 2..end] }
  prove name_record.is_name(@name.bytes) and function_record.is_function(@function)
  prove standard_records(out[..end], function_at) == some([function_record])
  prove standard_records(out[..end], header_size) == some([name_record, function_record])
  out
}

// A CRC is linear, so flipping bits of the serial number flips bits of the checksum that depend
// only on the description's size. This has them for each size, each hex digit and each value of it.
const checksum_flips = List.filled_by(max_encoded_size + 1, checksum_flips_for)

fn checksum_flips_for(size: Int) -> [[u32; 16]; 8] {
  var flips = [[u32(0); 16]; 8]
  if size < header_size + checksum_size { return flips }

  var bytes = List.filled(size - checksum_size, u8(0))
  unflipped = crc.crc32(0, bytes)
  for digit in 0..8 {
    for value in 0..16 {
      bytes.store_le32(serial_at, u32(value) << (4 * digit))
      flips[digit][value] = crc.crc32(0, bytes) ^ unflipped
    }
  }

  flips
}

// Flips bits of an encoded description's serial number, and those of its checksum to match. On any
// bytes at all, doing it twice changes nothing.
internal fn flip_serial(edit bytes: [u8], bits: u32) {
  if bytes.size < header_size + checksum_size { return }
  flips = checksum_flips.get(bytes.size) else return

  end = bytes.size - checksum_size
  var checksum = bytes.load_le32(end)
  for digit in 0..8 { checksum ^= flips[digit][(bits >> (4 * digit)) & 15] }
  bytes.store_le32(serial_at, bytes.load_le32(serial_at) ^ bits)
  bytes.store_le32(end, checksum)
}

pub fn parse(bytes: [u8]) -> Description fails Malformed {
  claim terminates

  // Nothing is accepted unless its last four bytes are the CRC of the rest.
  claim if succeeds {
    bytes.size >= 4 and bytes.le32(bytes.size - 4) == crc.crc32(0, bytes[..bytes.size - 4])
  }

  // What's malformed is refused, and what's well formed is accepted and read rightly.
  claim if succeeds { describes(bytes, result) }
  claim every device: Description {
    if describes(bytes, device) { succeeds and result == device }
  }

  if bytes.size < header_size + checksum_size { fail :too_short }
  if not bytes.starts_with(magic) { fail :wrong_magic }
  end = bytes.size - checksum_size
  if bytes.load_le32(end) != crc.crc32(0, bytes[..end]) { fail :wrong_checksum }
  if bytes[2] != version { fail :unknown_version }

  (name, function) = parse_records(bytes[..end])
  Description {
    vendor: bytes.load_le16(3),
    product: bytes.load_le16(5),
    revision: bytes.load_le16(7),
    serial: bytes.load_le32(serial_at),
    name,
    function,
  }
}

// Reads the records of a description whose checksum has been cut off.
fn parse_records(bytes: [u8]) -> (Name, Function) fails Malformed {
  proved require bytes.size >= header_size
  spec whole = standard_records(bytes, header_size)
  claim if succeeds {
    whole is some(records) and are_records_of(records, result.0.bytes, result.1)
  }

  claim every device: Description {
    if whole is some(records) and are_records_of(records, device.name.bytes, device.function) {
      succeeds and result.0 == device.name and result.1 == device.function
    }
  }

  var name: Name? = none, function: Function? = none, at: Size = header_size
  spec var seen: [Record] = []
  while at < bytes.size {
    decreases bytes.size - at
    invariant at <= bytes.size and are_held(seen, name, function)
    invariant if standard_records(bytes, at) is some(rest) {
      whole == some(seen + rest)
    } else {
      whole is none
    }

    tag = bytes[at]
    size = bytes.get(at + 1) else fail :cut_off_record(at)
    body = bytes.slice(at + 2, at + 2 + size) else fail :cut_off_record(at)

    if tag == name_tag {
      if name is not none { fail :repeated_record(at) }
      name = parse_name(body) else fail :invalid_record(at)
    } else if hub_tag <= tag <= stirrer_tag {
      if function is not none { fail :repeated_record(at) }
      function = parse_function(tag, body) else fail :invalid_record(at)
    } else if tag < first_vendor_tag {
      // A standard record that we don't know might be a limit that we'd then break.
      fail :unknown_record(at)
    }

    spec seen = if tag < first_vendor_tag { seen + [Record { tag, body }] } else { seen }
    at += 2 + body.size
  }

  (name else fail :no_name, function else fail :no_function)
}

fn is_name(bytes: [u8]) -> Bool {
  1 <= bytes.size <= 255 and bytes.all(byte => byte is ' '..='~')
}

fn parse_name(body: [u8]) -> Name? {
  claim (result is not none) == Record { tag: name_tag, body }.is_name(body)
  claim if result is some(name) { name.bytes == body }

  Name.of(try body.utf8())
}

fn parse_function(tag: u8, body: [u8]) -> Function? {
  claim every function: Function {
    (result == function) == Record { tag, body }.is_function(function)
  }

  if tag == hub_tag and body.size == 1 { return :hub(try Positive8.of(body[0])) }
  if tag == valve_tag and body.size == 1 { return :valve(try Positive8.of(body[0])) }
  if tag == stirrer_tag and body.size == 2 { return :stirrer(try Positive16.of(body.load_le16(0))) }
  if tag != pump_tag or body.size != 6 { return none }

  :pump(PumpLimits {
    microliters_per_tick: try Positive16.of(body.load_le16(0)),
    max_microliters: try Positive32.of(body.load_le32(2)),
  })
}
