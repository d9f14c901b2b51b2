// Runs the bus and the plain one through the same session, and compares every event, every answer
// and every call on the wire, in order.

import benchbus { Bus, DeviceId, Event, FindError, Outcome, TransferId, Unavailable }
import random
import ../bench { Bench, PartId, root }
import ../catalog
import ../description { Description, Positive32 }
import ../drivers { Driver, Rejection, Request }
import ../protocol { Address, Command, FinalReply, RootHub, Socket, StartReply, Wire }
import ./plain/plain_bus
import ./plain/plain_stack
import ./samples { any_blueprint, any_number }

const part_count = 40

// These are around the lengths of a lap of the schedule, and put many turns on the same tick.
const odd_waits = [1, 2, 3, 254, 255, 256, 257, 258, 511, 512, 513]

type Call =
  | tick
  | next_change
  | assign(Socket, Address)
  | describe(Address)
  | start(Address, Command)
  | collect(Address)

// A bench whose parts move between any two calls, and whose devices may be slow or silent.
type Flaky {
  bench: Bench,
  rng: random.Rng,
  chance: F64,
  parts: List<PartId> = [root],
  calls: List<Call> = [],

  // Whether things only go wrong between turns, and not during one. That lets it offer
  // `start_next`, and still move the same parts at the same points for both buses.
  is_steady: Bool,
  is_collect_noted: Bool = false,  // By a `start_next` that then did nothing.
}

fn Flaky.new(seed: Int, chance: F64) -> Flaky {
  bench = Bench(6, number: u16.wrap(seed))
  var flaky = Flaky { bench, rng: random.new(seed), chance, is_steady: seed % 2 == 1 }
  for _ in 0..part_count {
    flaky.parts.push(flaky.bench.add(any_blueprint(edit flaky.rng)))
  }

  for _ in 0..20 { flaky.plug_some() }
  flaky
}

fn Flaky.any_part(edit self) -> PartId { @parts[@rng.below(@parts.size)] }

fn Flaky.plug_some(edit self) {
  for _ in 0..30 {
    (part, hub, port) = (@any_part(), @any_part(), u8(@rng.below(6)))
    @bench.plug(part, hub, port) catch _ {}  // Most don't fit.
  }
}

fn Flaky.is_unlucky(edit self) -> Bool { @rng.chance(@chance) }

fn Flaky.note(edit self, call: Call) {
  @calls.push(call)
  if not @is_unlucky() { return }

  part = @any_part()
  is_jammed = @rng.chance(0.2)
  if @rng.chance(0.3) {
    @bench.set_jammed(part, is_jammed)
  } else {
    @bench.unplug(part) catch _ {}
  }

  @plug_some()
}

Flaky is Wire {
  fn reset(edit self) -> RootHub { @bench.reset() }

  fn tick(edit self) {
    @note(:tick)
    @bench.tick()
  }

  fn next_change(edit self) -> Socket? {
    @note(:next_change)
    @bench.next_change()
  }

  fn assign(edit self, socket: Socket, address: Address) -> Bool {
    @note(:assign(socket, address))
    @bench.assign(socket, address)
  }

  fn describe(edit self, address: Address) -> List<u8>? {
    @note(:describe(address))
    if @is_unlucky() { none } else { @bench.describe(address) }
  }

  fn start(edit self, address: Address, command: Command) -> StartReply? {
    if @is_steady {
      call = Call.start(address, command)
      if @calls.last() == :collect(address) { @calls.push(call) } else { @note(call) }
      return @bench.start(address, command)
    }

    @note(:start(address, command))
    if @is_unlucky() { return none }
    reply = try @bench.start(address, command)
    if @is_unlucky() { return none }
    if reply is not :working(_) or not @rng.chance(0.05) { return reply }

    wait = odd_waits[@rng.below(odd_waits.size)]
    if reply is :working(ticks) and ticks < wait { :working(Positive32(wait)) } else { reply }
  }

  fn collect(edit self, address: Address) -> FinalReply? {
    if @is_steady {
      if not replace(edit @is_collect_noted, false) { @note(:collect(address)) }
      return @bench.collect(address)
    }

    @note(:collect(address))
    if @is_unlucky() { return none }
    reply = @bench.collect(address)
    if @is_unlucky() { none } else { reply }
  }

  fn start_next(edit self, address: Address, command: Command) -> Positive32? {
    if not @is_steady { return none }
    @note(:collect(address))
    ticks = @bench.start_next(address, command)
    if ticks is none { @is_collect_noted = true } else { @calls.push(:start(address, command)) }
    ticks
  }
}

fn has_odd_serial(device: Description) -> Bool { device.serial % 2 == 1 }

fn translate_backward(device: Description, request: Request) -> Command fails Rejection {
  :switch(position) = request else fail :inexact
  drivers.translate_standard(device, :switch(position ^ 1))
}

fn some_drivers(seed: Int) -> List<Driver> {
  var list = drivers.standard()
  if seed % 3 == 0 { _ = list.remove(2) }
  list.insert(0, Driver {
    name: "backward",
    matches: [:kind(:valve)],
    translate: translate_backward,
    probe: has_odd_serial,
  })

  list
}

type Pair {
  tuned: Bus<Flaky>,
  plain: plain_bus.Bus<Flaky>,
  rng: random.Rng,
  ids: List<(DeviceId, plain_stack.DeviceId)> = [],
  outcomes: Set<Outcome> = Set(),
}

fn Pair.read_event(edit self) -> Bool {
  (tuned, plain) = (@tuned.next_event(), @plain.next_event())
  expect tuned.map(event => "{event}") == plain.map(event => "{event}")
  match (tuned, plain) {
    (some(:attached(a) | :refused(a, _)), some(:attached(b) | :refused(b, _))) => @ids.push((a, b))
    (some(:ended(_, _, outcome)), _) => @outcomes.add(outcome)
    else => {}
  }

  tuned is not none
}

fn Pair.any_request(edit self, device: Description) -> Request {
  match (device.kind(), @rng.below(12)) {
    (_, 0) | (:pump, 3..=11) => :dose(u32(any_number(edit @rng, 20_000)))
    (_, 1) | (:valve, _) => :switch(u8(any_number(edit @rng, 255)))
    else => :stir(u16(any_number(edit @rng, 1502)))
  }
}

// Asks about a device, which may well have left, and gives it some work.
fn Pair.use_device(edit self) {
  (a, b) = @rng.choice(@ids.last_items(25)) else return
  expect @tuned.description(a) == @plain.description(b) and @tuned.socket(a) == @plain.socket(b)
  expect @tuned.driver_name(a) == @plain.driver_name(b)

  device = copy (@plain.description(b) else catalog.pump(0, 0).description)
  for _ in 0..any_number(edit @rng, 40) {
    request = @any_request(device)
    tuned = "{Int(@tuned.submit(a, request))}" catch why { "{why}" }
    plain = "{Int(@plain.submit(b, request))}" catch why { "{why}" }
    expect tuned == plain
  }
}

// The test has to be shown the same descriptions, in the same order.
fn Pair.search(edit self) {
  serial = u32(@rng.below(13))
  var tuned_seen = List<Description>(), plain_seen = List<Description>()
  tuned = "{@tuned.find(device => has_serial(device, serial, edit tuned_seen))}" catch why {
    "{why}"
  }

  plain = "{@plain.find(device => has_serial(device, serial, edit plain_seen))}" catch why {
    "{why}"
  }

  expect tuned == plain and tuned_seen == plain_seen
  expect "{@tuned.attached()}" == "{@plain.attached()}"
}

fn has_serial(device: Description, serial: u32, edit seen: List<Description>) -> Bool {
  seen.push(device)
  device.serial == serial
}

fn Pair.step(edit self) {
  @tuned.step()
  @plain.step()
  expect @tuned.bench.calls.take() == @plain.bench.calls.take()
  expect @tuned.now() == @plain.now()
  expect @tuned.accepted_count == @plain.accepted_count
  expect @tuned.pending_count == @plain.pending_count
}

fn compare(seed: Int, chance: F64, ticks: Int) -> Pair {
  var pair = Pair {
    tuned: Bus.new(Flaky(seed, chance), some_drivers(seed)),
    plain: plain_bus.Bus.new(Flaky(seed, chance), some_drivers(seed)),
    rng: random.new(seed),
  }

  for _ in 0..ticks {
    // Events are often left unread for a while.
    for _ in 0..any_number(edit pair.rng, 50) {
      if not pair.read_event() { break }
    }

    if pair.rng.chance(0.3) { pair.use_device() }
    if pair.rng.chance(0.05) { pair.search() }
    pair.step()
  }

  while pair.read_event() {}
  pair
}

test "the bus behaves as the plain one does" (seed: u32) { _ = compare(seed, each(0.01, 0.1), 100) }

test "the bus behaves as the plain one does through long sessions, which meet every ending" {
  var outcomes = Set<Outcome>()
  for seed in 0..12 {
    outcomes.add_all(compare(seed, [0.0005, 0.005, 0.05][seed / 4], 3000).outcomes)
  }

  expect outcomes.size == 9
}
