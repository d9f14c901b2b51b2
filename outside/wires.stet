// Wires that wrap a bench, for the programs that slow/release.sh releases.

import tasks
import benchbus/bench { Bench }
import benchbus/description { Positive32 }
import benchbus/protocol { Address, Command, FinalReply, RootHub, Socket, StartReply, Wire }

// It prints a line before each start and each collect, and has no `start_next`.
pub data Traced { bench: Bench }

pub Traced is Wire {
  fn reset(edit self) -> RootHub { @bench.reset() }
  fn tick(edit self) { @bench.tick() }
  fn next_change(edit self) -> Socket? { @bench.next_change() }
  fn assign(edit self, socket: Socket, address: Address) -> Bool { @bench.assign(socket, address) }
  fn describe(edit self, address: Address) -> List<u8>? { @bench.describe(address) }

  fn start(edit self, address: Address, command: Command) -> StartReply? {
    Console.print("start {address} {command.opcode} {command.argument}")
    @bench.start(address, command)
  }

  fn collect(edit self, address: Address) -> FinalReply? {
    Console.print("collect {address}")
    @bench.collect(address)
  }
}

// It does all that a Wire may. Every call, `start_next` too, has effects and changes its state,
// and a tick waits.
pub data Logged { bench: Bench, calls: List<(Text, Moment)> = [] }

fn Logged.note(edit self, call: Str) {
  @calls.push((call, Clock.now()))
  Log.line("call {@calls.size}: {call}")
}

pub Logged is Wire {
  fn reset(edit self) -> RootHub {
    @note("reset")
    @bench.reset()
  }

  fn tick(edit self) {
    @note("tick")
    _ = tasks.sleep(1ms)
    @bench.tick()
  }

  fn next_change(edit self) -> Socket? {
    @note("next_change")
    @bench.next_change()
  }

  fn assign(edit self, socket: Socket, address: Address) -> Bool {
    @note("assign")
    @bench.assign(socket, address)
  }

  fn describe(edit self, address: Address) -> List<u8>? {
    @note("describe")
    @bench.describe(address)
  }

  fn start(edit self, address: Address, command: Command) -> StartReply? {
    @note("start")
    @bench.start(address, command)
  }

  fn collect(edit self, address: Address) -> FinalReply? {
    @note("collect")
    @bench.collect(address)
  }

  fn start_next(edit self, address: Address, command: Command) -> Positive32? {
    @note("start_next")
    @bench.start_next(address, command)
  }
}
