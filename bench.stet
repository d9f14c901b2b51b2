// The simulated hardware: parts that snap together through hubs.
//
// The bench knows nothing of the stack's ids or transfers. Like real hardware, it hands a command
// to whichever part has that address now. It panics if the stack breaks one of the Wire's rules.

pub module

import ./catalog { Blueprint }
import ./description { Positive32, Positive8 }
import ./protocol {
  Address, BenchNumber, Command, FinalReply, RootHub, Socket, StartReply, Wire, root_address,
}
import ./simulation/designs { Designs, Make }
import ./simulation/instrument { Instrument }
import ./simulation/shelf { Packable, Shelf }

pub type Reading = instrument.Reading

// A physical part, whether or not it's plugged in. Use it only with the bench that it came from.
pub type PartId = distinct u32

// The hub that's built into the bench.
pub const root: PartId = PartId(0)

type Place { hub: PartId, port: u8 }
type Port { occupant: PartId? = none, has_changed: Bool = false }

type Part {
  make: Make,
  port_count: u8,

  // For a hub, where its ports start in the bench's list. For any other part, what it had dispensed
  // when it last lost power.
  state: u32,

  is_jammed: Bool = false,
  place: Place? = none,
  address: Address? = none,  // Only a part that's connected to the root can have one.
}

// The root is never an occupant, so its number can stand for none.
Port is Packable<2> {
  inline fn fields(self) -> [u32; 2] { [u32(@occupant else root), u32(Int(@has_changed))] }

  inline fn from_fields(fields: [u32; 2]) -> Port {
    [occupant, has_changed] = fields
    Port {
      occupant: if occupant == 0 { none } else { PartId(occupant) },
      has_changed: has_changed == 1,
    }
  }
}

// A port and an address are kept as one more than they are, so that 0 can stand for none.
Part is Packable<9> {
  inline fn fields(self) -> [u32; 9] {
    (hub, port) = if @place is some(place) {
      (place.hub, u32(place.port) + 1)
    } else {
      (root, u32(0))
    }

    address = if @address is some(held) { held + 1 } else { 0 }
    Make { design, serial, supply_bits } = @make
    [
      design,
      serial,
      supply_bits,
      @port_count,
      @state,
      u32(Int(@is_jammed)),
      u32(hub),
      port,
      address,
    ]
  }

  inline fn from_fields(fields: [u32; 9]) -> Part {
    [design, serial, supply_bits, port_count, state, is_jammed, hub, port, address] = fields
    Part {
      make: Make { design, serial, supply_bits },
      port_count: u8(port_count),
      state,
      is_jammed: is_jammed == 1,
      place: if port == 0 { none } else { Place { hub: PartId(hub), port: u8(port - 1) } },
      address: if address == 0 { none } else { address - 1 },
    }
  }
}

pub unique type Bench {
  number: BenchNumber,
  designs: Designs = Designs(),
  parts: Shelf<Part, 9> = Shelf.new(),
  ports: Shelf<Port, 2> = Shelf.new(),

  // These are by address. The stack hands out small ones.
  holders: List<PartId?> = [],
  instruments: List<Instrument> = [],  // Where there's no holder, one that's idle.

  changes: Deque<Place> = Deque(),  // A place here is stale unless its port says `has_changed`.
  now: Size = 0,
  assigned_count: Size = 0,
  scratch: List<PartId> = [],  // This is empty between calls, and only kept to reuse its memory.
}

pub table PlugError | meaning: Str {
  no_such_port      | "there's no such port"
  port_in_use       | "the port is in use"
  already_plugged   | "the part is already plugged in"
  would_loop        | "a hub can't be plugged in beneath itself"
  not_plugged       | "the part isn't plugged in"
  built_in          | "the root hub can't be moved"
}

PlugError is Shown {
  fn text(self) -> Text { @meaning }
}

// A program with several benches should give each a number of its own.
pub fn Bench.new(root_ports: Positive8, number: BenchNumber = 0) -> Bench {
  var bench = Bench { number }
  _ = bench.add(catalog.hub(0, root_ports))
  bench.power_on(root, root_address)
  bench
}

// Puts a new part on the bench, without plugging it in.
pub fn Bench.add(edit self, blueprint: Blueprint) -> PartId {
  port_count = if blueprint.description.function is :hub(ports) { u8(ports) } else { 0 }
  state = if port_count > 0 { u32(@ports.size) } else { 0 }
  for _ in 0..port_count { @ports.push(Port {}) }
  @parts.push(Part { make: @designs.file(blueprint), port_count, state })
  PartId(u32(@parts.size - 1))
}

// Plugs a part into a hub, along with everything that's plugged into the part. The hub needn't be
// plugged in itself.
pub fn Bench.plug(edit self, part: PartId, hub: PartId, port: u8) fails PlugError {
  if part == root { fail :built_in }
  if @part(part).place is not none { fail :already_plugged }
  @check_vacant(hub, port)

  // The part is loose, so a hub that has an address can't be beneath it.
  if @part(hub).address is none and @is_within(hub, part) { fail :would_loop }
  @connect(part, Place { hub, port })
}

// Adds a new part and plugs it in.
pub fn Bench.plug_new(edit self, blueprint: Blueprint, hub: PartId, port: u8) -> PartId
    fails PlugError {
  @check_vacant(hub, port)
  part = @add(blueprint)
  @connect(part, Place { hub, port })
  part
}

// Pulls a part out. Everything beneath it loses power, but stays plugged together.
pub fn Bench.unplug(edit self, part: PartId) fails PlugError {
  if part == root { fail :built_in }
  place = @open_part(part).place.take() else fail :not_plugged
  @set_occupant(place, none)
  @power_off(part)
}

// A jammed instrument stops what it's doing, and fails every command until the jam is cleared.
pub fn Bench.set_jammed(edit self, part: PartId, is_jammed: Bool) {
  @open_part(part).is_jammed = is_jammed
  address = @part(part).address else return
  @instruments[address].set_jammed(is_jammed, @now)
}

pub fn Bench.reading(self, part: PartId) -> Reading {
  found = @part(part)
  if found.address is some(address) { return @instruments[address].reading(@now) }
  Reading { dispensed_microliters: if found.port_count == 0 { found.state } else { 0 } }
}

inline fn Bench.part(self, id: PartId) -> Part { @parts.get(u32(id)) }

fn Bench.open_part(edit self, id: PartId) -> edit Part { @parts.open(u32(id)) }

// Returns where a port is in the bench's list, or none if the part has no such port.
inline fn Part.port_at(self, port: u8) -> Int? {
  if port < @port_count { Int(@state) + port } else { none }
}

fn Bench.holder(self, address: Address) -> PartId? { try @holders.get(address) }

fn Bench.check_vacant(self, hub: PartId, port: u8) fails PlugError {
  at = @part(hub).port_at(port) else fail :no_such_port
  if @ports.get(at).occupant is not none { fail :port_in_use }
}

fn Bench.connect(edit self, part: PartId, place: Place) {
  @open_part(part).place = place
  @set_occupant(place, part)
}

fn Bench.set_occupant(edit self, place: Place, occupant: PartId?) {
  hub = @part(place.hub)
  edit port = @ports.open(Int(hub.state) + place.port)
  port.occupant = occupant
  if hub.address is not none and not replace(edit port.has_changed, true) {
    @changes.push_back(place)
  }
}

inline fn Bench.add_children(self, hub: Part, edit found: List<PartId>) {
  for port in 0..hub.port_count {
    if @ports.get(Int(hub.state) + port).occupant is some(child) { found.push(child) }
  }
}

// Whether a hub is `top`, or is beneath it. It climbs from the hub, but only one step for each part
// in `top`'s branch, which is enough if the hub is there. So it costs the smaller of the two.
fn Bench.is_within(self, hub: PartId, top: PartId) -> Bool {
  if @part(top).port_count == 0 { return false }

  var above = hub, unvisited: List<PartId> = [top]
  while unvisited.pop() is some(id) {
    if above == top { return true }
    above = @part(above).place?.hub else return false
    @add_children(@part(id), edit unvisited)
  }

  false
}

fn Bench.power_on(edit self, id: PartId, address: Address) {
  if address >= @holders.size {
    @holders.grow_to(Int(address) + 1, none)
    @instruments.grow_to(Int(address) + 1, Instrument(:hub(1), :standard, 0))
  }

  edit part = @parts.open(u32(id))
  if part.address is not none { panic("a device was given a second address") }
  part.address = address
  @holders[address] = id
  @designs.set_up(edit @instruments[address], part.make, part.state, part.is_jammed)
}

// Nothing beneath a part that has no address has one, so the walk stops there.
fn Bench.power_off(edit self, top: PartId) {
  var unvisited = @scratch.take()
  unvisited.push(top)
  while unvisited.pop() is some(id) {
    edit part = @parts.open(u32(id))
    address = part.address.take() else continue
    @holders[address] = none
    dispensed = @instruments[address].power_off(@now)
    if part.port_count == 0 {
      part.state = dispensed
    } else {
      @add_children(@part(id), edit unvisited)
    }
  }

  @scratch = unvisited
}

pub Bench is Wire {
  fn reset(edit self) -> RootHub {
    hub = @part(root)
    for port in 0..hub.port_count {
      child = @ports.get(Int(hub.state) + port).occupant else continue
      @unplug(child) catch _ { panic("an occupant is plugged in") }
      @connect(child, Place { hub: root, port })
    }

    RootHub { port_count: hub.port_count, assigned_count: @assigned_count, bench_number: @number }
  }

  fn tick(edit self) { @now += 1 }

  fn next_change(edit self) -> Socket? {
    while @changes.pop_front() is some(place) {
      decreases @changes.size

      hub = @part(place.hub)
      has_changed = replace(edit @ports.open(Int(hub.state) + place.port).has_changed, false)
      if has_changed and hub.address is some(address) {
        return Socket { hub: address, port: place.port }
      }
    }

    none
  }

  fn assign(edit self, socket: Socket, address: Address) -> Bool {
    hub = @holder(socket.hub) else return false
    at = @part(hub).port_at(socket.port) else return false
    edit port = @ports.open(at)
    port.has_changed = false
    id = port.occupant else return false

    if @holder(address) is not none { panic("two devices were given the same address") }
    @power_on(id, address)
    @assigned_count += 1
    true
  }

  fn describe(edit self, address: Address) -> List<u8>? {
    @designs.describe(@part(try @holder(address)).make)
  }

  inline fn start(edit self, address: Address, command: Command) -> StartReply? {
    _ = try @holder(address)
    @instruments[address].start(command, @now)
  }

  inline fn collect(edit self, address: Address) -> FinalReply? {
    _ = try @holder(address)
    @instruments[address].collect(@now)
  }

  inline fn start_next(edit self, address: Address, command: Command) -> Positive32? {
    edit device = try @instruments.get(address)
    device.start_next(command, @now)
  }
}
