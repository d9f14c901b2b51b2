// Wires that wrap a bench, for release.sh.

import benchbus/bench { Bench }
import benchbus/protocol { Address, Command, FinalReply, RootHub, Socket, StartReply, Wire }

// It prints a line before each start and each collect, and has no `start_next`.
pub data Traced { bench: Bench }

pub Traced is Wire {
  fn reset(edit self) -> RootHub { @bench.reset() }
  fn tick(edit self) { @bench.tick() }
  fn next_change(edit self) -> Socket? { @bench.next_change() }
  fn assign(edit self, socket: Socket, address: Address) -> Bool { @bench.assign(socket, address) }
  fn describe(edit self, address: Address) -> List<u8>? { @bench.describe(address) }

  fn start(edit self, address: Address, command: Command) -> StartReply? {
    Console.print("start {address} {command.opcode} {command.argument}")
    @bench.start(address, command)
  }

  fn collect(edit self, address: Address) -> FinalReply? {
    Console.print("collect {address}")
    @bench.collect(address)
  }
}
