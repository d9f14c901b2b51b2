// Makes the same calls on the bench and on the plain one, and compares every answer.

import random
import ../bench { Bench, PartId, PlugError, root }
import ../protocol { Address, Command, Opcode, Socket, Wire }
import ./plain/plain_bench
import ./samples { any_blueprint, any_number }

const address_count = 12

type Pair {
  tuned: Bench,
  plain: plain_bench.Bench,
  rng: random.Rng,
  parts: List<PartId> = [root],
  now: Int = 0,
  due: Map<Address, Int> = Map(),  // When the result of each running command may be collected.
  completed: Int = 0,
  handed_on: Int = 0,
}

fn refusal(action: fn() fails PlugError) -> PlugError? {
  action() catch why { return why }
  none
}

fn Pair.add(edit self) {
  blueprint = any_blueprint(edit @rng)
  @parts.push(@tuned.add(blueprint))
  expect @plain.add(blueprint) == @parts.last()
}

// Most picks are among the oldest parts and the newest, so that they meet each other often.
fn Pair.any_part(edit self) -> PartId {
  choices = match @rng.below(10) {
    0..=1 => @parts.first_items(1)
    2..=5 => @parts.first_items(12)
    6..=8 => @parts.last_items(6)
    else => @parts[..]
  }

  @rng.choice(choices) else panic("there's always the root")
}

fn Pair.rearrange(edit self) {
  part = @any_part()
  hub = @any_part()
  port = u8(@rng.below(4))
  match @rng.below(12) {
    0 => @add()
    1..=2 => expect refusal(() => @tuned.unplug(part)) == refusal(() => @plain.unplug(part))
    3 => {
      is_jammed = @rng.chance(0.3)
      @tuned.set_jammed(part, is_jammed)
      @plain.set_jammed(part, is_jammed)
    }
    else => {
      why = refusal(() => @tuned.plug(part, hub, port))
      expect why == refusal(() => @plain.plug(part, hub, port))
    }
  }
}

// A second address for one part, or one address for two, would make either bench panic.
fn Pair.assign(edit self, address: Address) {
  hub = Address(if @rng.chance(0.3) { 0 } else { @rng.below(address_count + 1) })
  socket = Socket { hub, port: u8(@rng.below(4)) }
  if @plain.describe(address) is not none or @plain.is_addressed(socket) { return }
  expect @tuned.assign(socket, address) == @plain.assign(socket, address)
  _ = @due.swap_remove(address)
}

fn Pair.any_command(edit self, opcode: Opcode) -> Command {
  Command { opcode, argument: u32(any_number(edit @rng, 0xffff_ffff)) }
}

// The plain bench has only the two calls that this stands for. It may be asked at any time.
fn Pair.start_next(edit self, address: Address) -> Bool {
  for opcode in Opcode.all {
    command = @any_command(opcode)
    ticks = @tuned.start_next(address, command) else continue
    expect @plain.collect(address) == :done and @plain.start(address, command) == :working(ticks)
    @due[address] = @now + ticks
    @handed_on += 1
    return true
  }

  false
}

fn Pair.command(edit self, address: Address) {
  if @rng.chance(0.7) and @start_next(address) { return }

  // Now and then a result isn't waited for, as when a call has gone unanswered.
  if @due.get(address) is some(due) and not @rng.chance(0.1) {
    if due > @now { return }
    reply = @tuned.collect(address)
    expect reply == @plain.collect(address)
    if reply == :done { @completed += 1 }
    _ = @due.swap_remove(address)
  }

  for opcode in @rng.sample(Opcode.all, 3) {
    command = @any_command(opcode)
    reply = @tuned.start(address, command)
    expect reply == @plain.start(address, command)
    if reply != :fault(:busy) { _ = @due.swap_remove(address) }
    if reply is some(:working(ticks)) {
      @due[address] = @now + ticks
      return
    }
  }
}

fn Pair.act(edit self) {
  address = Address(@rng.below(address_count))
  match @rng.below(200) {
    0 => if @rng.chance(0.2) { expect @tuned.reset() == @plain.reset() }
    1..=30 => @rearrange()
    31..=80 => @assign(address)
    81..=86 => expect @tuned.next_change() == @plain.next_change()
    87..=95 => expect @tuned.describe(address) == @plain.describe(address)
    96..=120 => for target in 0..address_count { @command(Address(target)) }
    else => {
      @tuned.tick()
      @plain.tick()
      @now += 1
    }
  }

  part = @any_part()
  expect @tuned.reading(part) == @plain.reading(part)
}

fn compare(seed: Int, actions: Int, parts_per_action: Int) -> Pair {
  number = u16.wrap(seed)
  var pair = Pair {
    tuned: Bench(4, number),
    plain: plain_bench.Bench(4, number),
    rng: random.new(seed),
  }

  for _ in 0..12 { pair.add() }
  for port in 0..4 {
    pair.tuned.plug(pair.parts[1 + port], root, u8(port))
    pair.plain.plug(pair.parts[1 + port], root, u8(port))
  }

  for _ in 0..actions {
    for _ in 0..parts_per_action { pair.add() }
    pair.act()
  }

  for part in pair.parts { expect pair.tuned.reading(part) == pair.plain.reading(part) }
  pair
}

test "the bench answers as the plain one does" (seed: u32) { _ = compare(seed, 600, 0) }

test "the bench answers as the plain one does through a long session" {
  pair = compare(each(0..6), 40_000, 0)
  expect pair.completed >= 100 and pair.handed_on >= 100
}

test "the bench answers as the plain one does while parts pile up" {
  expect compare(each(0..2), 10_000, 2).parts.size > 20_000
}
