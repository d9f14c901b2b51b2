// This file is only here for its proofs. They show that the ledger, which the bus's claims rest on,
// is a true account of the wire: nothing goes round it, and it makes just the calls that it enters.

import ./bench { Bench, root }
import ./benchbus { Bus, DeviceId, TransferId }
import ./description { Positive32 }
import ./drivers { Request }
import ./procedure { Procedure }
import ./protocol { Address, Command, FinalReply, RootHub, Socket, StartReply, Wire }
import ./runner { ProcedureId, Runner }
import ./stack/ledger { Ledger }

// This makes each of the calls that can change a bus. test/listed.sh fails if one is missing.
pub fn nothing_goes_round_the_ledger(
  take bench: Bench,
  id: DeviceId,
  request: Request,
  plan: Procedure,
  started: ProcedureId,
) {
  claim before Bench.assign { is_in_ledger() }
  claim before Bench.start { is_in_ledger() }
  claim before Bench.collect { is_in_ledger() }
  claim before Bench.start_next { is_in_ledger() }

  // Only the four calls that are proved below count as the ledger's.
  claim never uses ledger.mark except [
    Ledger.assign,
    Ledger.start,
    Ledger.collect,
    Ledger.start_next,
  ]

  // A transfer can't be made up for a command, in the bus's ledger or in a spare one.
  claim never uses Ledger.accept except [Bus.submit]

  // The ledger knows nothing of power cuts, so the only one is as the bus takes over.
  claim Bench.reset.calls.size <= 1

  var bus = Bus.new(bench)
  _ = bus.submit(id, request) catch _ {}  // The rest are tried after a refusal too.
  bus.step()
  bus.run_until_idle()
  _ = bus.next_event()

  var runner = Runner.new(bus)
  _ = runner.bench().reading(root)
  _ = runner.submit(id, request) catch _ {}
  _ = runner.start(plan) catch _ {}
  runner.abort(started) catch _ {}
  runner.step()
  runner.run_until_idle()
  _ = runner.next_event()
  _ = runner.into_bench()
}

spec fn is_in_ledger() -> Bool { last ledger.mark(edge) returned _ and edge is :calling }

pub type Call =
  | assign(Socket, Address)
  | start(Address, Command)
  | collect(Address)
  | start_next(Address, Command)
  | other

// A wire that notes each call. The proofs cover any replies that it may hold.
pub data Tap {
  calls: List<Call>,
  is_occupied: Bool,
  start_reply: StartReply?,
  final_reply: FinalReply?,
  next_ticks: Positive32?,
}

Tap is Wire {
  fn reset(edit self) -> RootHub {
    @calls.push(:other)
    RootHub { port_count: 0, assigned_count: 0 }
  }

  fn tick(edit self) { @calls.push(:other) }

  fn next_change(edit self) -> Socket? {
    @calls.push(:other)
    none
  }

  fn describe(edit self, _address: Address) -> List<u8>? {
    @calls.push(:other)
    none
  }

  fn assign(edit self, socket: Socket, address: Address) -> Bool {
    @calls.push(:assign(socket, address))
    @is_occupied
  }

  fn start(edit self, address: Address, command: Command) -> StartReply? {
    @calls.push(:start(address, command))
    @start_reply
  }

  fn collect(edit self, address: Address) -> FinalReply? {
    @calls.push(:collect(address))
    @final_reply
  }

  fn start_next(edit self, address: Address, command: Command) -> Positive32? {
    @calls.push(:start_next(address, command))
    @next_ticks
  }
}

pub fn assign_on_the_wire(
  edit book: Ledger,
  edit tap: Tap,
  socket: Socket,
  address: Address,
) -> Bool {
  proved require book.can_assign(address)
  claim tap.calls == old tap.calls + [Call.assign(socket, address)] and result == tap.is_occupied

  book.assign(edit tap, socket, address)
}

pub fn start_on_the_wire(
  edit book: Ledger,
  edit tap: Tap,
  address: Address,
  command: Command,
) -> StartReply? {
  proved require book.can_start(address, command)
  claim tap.calls == old tap.calls + [Call.start(address, command)] and result == tap.start_reply

  book.start(edit tap, address, command)
}

pub fn collect_on_the_wire(edit book: Ledger, edit tap: Tap, address: Address) -> FinalReply? {
  proved require book.can_collect(address)
  claim tap.calls == old tap.calls + [Call.collect(address)] and result == tap.final_reply

  book.collect(edit tap, address)
}

pub fn start_next_on_the_wire(
  edit book: Ledger,
  edit tap: Tap,
  address: Address,
  finished: TransferId,
  command: Command,
) -> Positive32? {
  proved require book.can_start_next(address, finished, command)
  claim tap.calls == old tap.calls + [Call.start_next(address, command)]
    and result == tap.next_ticks

  book.start_next(edit tap, address, finished, command)
}
