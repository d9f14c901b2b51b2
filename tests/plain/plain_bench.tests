// A plain model of the bench, which same_bench.tests compares the tuned one with. Change it
// whenever the bench's behavior changes, but share no code with the tuned one.

import ../../bench { PartId, PlugError, Reading, root }
import ../../catalog { Blueprint }
import ../../description { Positive8 }
import ../../protocol {
  Address, BenchNumber, Command, FinalReply, RootHub, Socket, StartReply, Wire, root_address,
}
import ./instrument { Instrument }

type Place { hub: PartId, port: u8 }
type Port { occupant: PartId? = none, has_changed: Bool = false }

type Part {
  description: List<u8>,
  instrument: Instrument,
  ports: List<Port>,
  place: Place? = none,
  address: Address? = none,
}

pub unique type Bench {
  number: BenchNumber,
  parts: List<Part>,
  holders: List<PartId?>,           // By address. The stack hands out small ones.
  changes: Deque<Place> = Deque(),  // A place here is stale unless its port says `has_changed`.
  now: Int = 0,
  assigned_count: Size = 0,
}

pub fn Bench.new(root_ports: Positive8, number: BenchNumber) -> Bench {
  var bench = Bench { number, parts: [], holders: [root] }
  _ = bench.add(catalog.hub(0, root_ports))
  bench.part(root).address = root_address
  bench
}

// Puts a new part on the bench, without plugging it in.
pub fn Bench.add(edit self, blueprint: Blueprint) -> PartId {
  function = blueprint.description.function
  port_count = if function is :hub(ports) { Int(ports) } else { 0 }
  @parts.push(Part {
    description: blueprint.false_description else blueprint.description.encode(),
    instrument: Instrument(function, blueprint.firmware, blueprint.supply_microliters),
    ports: List.filled(port_count, Port {}),
  })

  PartId(u32(@parts.size - 1))
}

// Plugs a part into a hub, along with everything that's plugged into the part. The hub needn't be
// plugged in itself.
pub fn Bench.plug(edit self, part: PartId, hub: PartId, port: u8) fails PlugError {
  if part == root { fail :built_in }
  if @part(part).place is not none { fail :already_plugged }
  @check_vacant(hub, port)
  if @branch(part).has(hub) { fail :would_loop }

  place = Place { hub, port }
  @part(part).place = place
  @set_occupant(place, part)
}

// Adds a new part and plugs it in.
pub fn Bench.plug_new(edit self, blueprint: Blueprint, hub: PartId, port: u8) -> PartId
    fails PlugError {
  @check_vacant(hub, port)
  part = @add(blueprint)
  @plug(part, hub, port)
  part
}

// Pulls a part out. Everything beneath it loses power, but stays plugged together.
pub fn Bench.unplug(edit self, part: PartId) fails PlugError {
  if part == root { fail :built_in }
  place = @part(part).place.take() else fail :not_plugged
  @set_occupant(place, none)
  @power_off(part)
}

// A jammed instrument stops what it's doing, and fails every command until the jam is cleared.
pub fn Bench.set_jammed(edit self, part: PartId, is_jammed: Bool) {
  now = @now
  @part(part).instrument.set_jammed(is_jammed, now)
}

pub fn Bench.reading(self, part: PartId) -> Reading { @part(part).instrument.reading(@now) }

// Whether a socket holds a part that has an address. Only the tests ask this.
pub fn Bench.is_addressed(self, socket: Socket) -> Bool {
  hub = @holder(socket.hub) else return false
  @part(hub).ports.get(socket.port)?.occupant is some(id) and @part(id).address is not none
}

fn Bench.part(self, id: PartId) -> edit Part { @parts[u32(id)] }

fn Bench.holder(self, address: Address) -> PartId? { try @holders.get(address) }

fn Bench.check_vacant(self, hub: PartId, port: u8) fails PlugError {
  state = @part(hub).ports.get(port) else fail :no_such_port
  if state.occupant is not none { fail :port_in_use }
}

fn Bench.set_occupant(edit self, place: Place, occupant: PartId?) {
  edit hub = @part(place.hub)
  hub.ports[place.port].occupant = occupant
  if hub.address is not none and not replace(edit hub.ports[place.port].has_changed, true) {
    @changes.push_back(place)
  }
}

// Returns a part and everything beneath it.
fn Bench.branch(self, top: PartId) -> List<PartId> {
  var found: List<PartId> = [top], at = 0
  while at < found.size {
    for port in @part(found[at]).ports {
      if port.occupant is some(child) { found.push(child) }
    }

    at += 1
  }

  found
}

fn Bench.power_off(edit self, top: PartId) {
  now = @now
  for id in @branch(top) {
    edit part = @part(id)
    part.instrument.power_off(now)
    if part.address.take() is some(address) { @holders[address] = none }
  }
}

pub Bench is Wire {
  fn reset(edit self) -> RootHub {
    for port in 0..@part(root).ports.size {
      child = @part(root).ports[port].occupant else continue
      @power_off(child)
      @set_occupant(Place { hub: root, port: u8(port) }, child)
    }

    RootHub {
      port_count: u8(@part(root).ports.size),
      assigned_count: @assigned_count,
      bench_number: @number,
    }
  }

  fn tick(edit self) { @now += 1 }

  fn next_change(edit self) -> Socket? {
    while @changes.pop_front() is some(place) {
      decreases @changes.size

      edit hub = @part(place.hub)
      has_changed = replace(edit hub.ports[place.port].has_changed, false)
      if has_changed and hub.address is some(address) {
        return Socket { hub: address, port: place.port }
      }
    }

    none
  }

  fn assign(edit self, socket: Socket, address: Address) -> Bool {
    hub = @holder(socket.hub) else return false
    edit port = @part(hub).ports.get(socket.port) else return false
    port.has_changed = false
    id = port.occupant else return false

    if @holder(address) is not none { panic("two devices were given the same address") }
    if @part(id).address is not none { panic("a device was given a second address") }
    @holders.grow_to(Int(address) + 1, none)
    @holders[address] = id
    @part(id).address = address
    @assigned_count += 1
    true
  }

  fn describe(edit self, address: Address) -> List<u8>? { @part(try @holder(address)).description }

  fn start(edit self, address: Address, command: Command) -> StartReply? {
    id = try @holder(address)
    now = @now
    @part(id).instrument.start(command, now)
  }

  fn collect(edit self, address: Address) -> FinalReply? {
    id = try @holder(address)
    now = @now
    @part(id).instrument.collect(now)
  }
}
