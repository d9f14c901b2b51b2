// The simulated hardware: parts that snap together through hubs.
//
// The bench knows nothing of the stack's ids or transfers. Like real hardware, it hands a command
// to whichever part has that address now. It panics if the stack breaks one of the Wire's rules.

pub module

import ./catalog { Blueprint }
import ./description { Positive8 }
import ./protocol { Address, Command, FinalReply, Socket, StartReply, Wire, root_address }
import ./simulation/instrument { Instrument }

pub type Reading = instrument.Reading

// A physical part, whether or not it's plugged in. Use it only with the bench that it came from.
pub type PartId = distinct u32

// The hub that's built into the bench.
pub const root: PartId = PartId(0)

type Place { hub: PartId, port: u8 }
type Port { occupant: PartId? = none, has_changed: Bool = false }

type Part {
  description: List<u8>,
  instrument: Instrument,  // This is out of date while the part has an address.
  ports: List<Port>,
  place: Place? = none,
  address: Address? = none,
}

pub unique type Bench {
  parts: List<Part>,

  // These are by address. The stack hands out small ones.
  holders: List<PartId?> = [],
  instruments: List<Instrument?> = [],

  changes: Deque<Place> = Deque(),  // A place here is stale unless its port says `has_changed`.
  now: Int = 0,
}

pub table PlugError | meaning: Str {
  no_such_port      | "there's no such port"
  port_in_use       | "the port is in use"
  already_plugged   | "the part is already plugged in"
  would_loop        | "a hub can't be plugged in beneath itself"
  not_plugged       | "the part isn't plugged in"
  built_in          | "the root hub can't be moved"
}

PlugError is Shown {
  fn text(self) -> Text { @meaning }
}

pub fn Bench.new(root_ports: Positive8) -> Bench {
  var bench = Bench { parts: [] }
  _ = bench.add(catalog.hub(0, root_ports))
  bench.power_on(root, root_address)
  bench
}

// Puts a new part on the bench, without plugging it in.
pub fn Bench.add(edit self, blueprint: Blueprint) -> PartId {
  function = blueprint.description.function
  port_count = if function is :hub(ports) { Int(ports) } else { 0 }
  @parts.push(Part {
    description: blueprint.false_description else blueprint.description.encode(),
    instrument: Instrument(function, blueprint.firmware, blueprint.supply_microliters),
    ports: List.filled(port_count, Port {}),
  })

  PartId(u32(@parts.size - 1))
}

// Plugs a part into a hub, along with everything that's plugged into the part. The hub needn't be
// plugged in itself.
pub fn Bench.plug(edit self, part: PartId, hub: PartId, port: u8) fails PlugError {
  if part == root { fail :built_in }
  if @part(part).place is not none { fail :already_plugged }
  @check_vacant(hub, port)
  if @branch(part).has(hub) { fail :would_loop }

  place = Place { hub, port }
  @part(part).place = place
  @set_occupant(place, part)
}

// Adds a new part and plugs it in.
pub fn Bench.plug_new(edit self, blueprint: Blueprint, hub: PartId, port: u8) -> PartId
    fails PlugError {
  @check_vacant(hub, port)
  part = @add(blueprint)
  @plug(part, hub, port)
  part
}

// Pulls a part out. Everything beneath it loses power, but stays plugged together.
pub fn Bench.unplug(edit self, part: PartId) fails PlugError {
  if part == root { fail :built_in }
  place = @part(part).place.take() else fail :not_plugged
  @set_occupant(place, none)
  @power_off(part)
}

// A jammed instrument stops what it's doing, and fails every command until the jam is cleared.
pub fn Bench.set_jammed(edit self, part: PartId, is_jammed: Bool) {
  now = @now
  @instrument(part).set_jammed(is_jammed, now)
}

pub fn Bench.reading(self, part: PartId) -> Reading { @instrument(part).reading(@now) }

fn Bench.part(self, id: PartId) -> edit Part { @parts[u32(id)] }

fn Bench.instrument(self, id: PartId) -> edit Instrument {
  address = @part(id).address else return @part(id).instrument
  @instruments[address] else panic("a part that has an address has an instrument there")
}

fn Bench.holder(self, address: Address) -> PartId? { try @holders.get(address) }

fn Bench.check_vacant(self, hub: PartId, port: u8) fails PlugError {
  state = @part(hub).ports.get(port) else fail :no_such_port
  if state.occupant is not none { fail :port_in_use }
}

fn Bench.set_occupant(edit self, place: Place, occupant: PartId?) {
  edit hub = @part(place.hub)
  hub.ports[place.port].occupant = occupant
  if hub.address is not none and not replace(edit hub.ports[place.port].has_changed, true) {
    @changes.push_back(place)
  }
}

// Returns a part and everything beneath it.
fn Bench.branch(self, top: PartId) -> List<PartId> {
  var found: List<PartId> = [top], at = 0
  while at < found.size {
    for port in @part(found[at]).ports {
      if port.occupant is some(child) { found.push(child) }
    }

    at += 1
  }

  found
}

fn Bench.power_on(edit self, id: PartId, address: Address) {
  @holders.grow_to(Int(address) + 1, none)
  @instruments.grow_to(Int(address) + 1, none)
  @holders[address] = id
  @instruments[address] = @part(id).instrument
  @part(id).address = address
}

fn Bench.power_off(edit self, top: PartId) {
  now = @now
  for id in @branch(top) {
    edit part = @parts[u32(id)]
    address = part.address.take() else continue
    part.instrument = @instruments[address].take() else panic("the part had an address")
    part.instrument.power_off(now)
    @holders[address] = none
  }
}

pub Bench is Wire {
  fn reset(edit self) -> u8 {
    for child in @part(root).ports.filter_map(port => port.occupant) { @power_off(child) }
    u8(@part(root).ports.size)
  }

  fn tick(edit self) { @now += 1 }

  fn next_change(edit self) -> Socket? {
    while @changes.pop_front() is some(place) {
      decreases @changes.size

      edit hub = @part(place.hub)
      has_changed = replace(edit hub.ports[place.port].has_changed, false)
      if has_changed and hub.address is some(address) {
        return Socket { hub: address, port: place.port }
      }
    }

    none
  }

  fn assign(edit self, socket: Socket, address: Address) -> Bool {
    hub = @holder(socket.hub) else return false
    edit port = @part(hub).ports.get(socket.port) else return false
    port.has_changed = false
    id = port.occupant else return false

    if @holder(address) is not none { panic("two devices were given the same address") }
    if @part(id).address is not none { panic("a device was given a second address") }
    @power_on(id, address)
    true
  }

  fn describe(edit self, address: Address) -> List<u8>? { @part(try @holder(address)).description }

  inline fn start(edit self, address: Address, command: Command) -> StartReply? {
    edit device = try (try @instruments.get(address))
    device.start(command, @now)
  }

  inline fn collect(edit self, address: Address) -> FinalReply? {
    edit device = try (try @instruments.get(address))
    device.collect(@now)
  }
}
