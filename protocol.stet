// What travels between the stack and the hardware. Time is counted in ticks.

pub module

import ./description { Positive32 }

// The stack gives a device its address, and the device forgets it when it loses power.
pub type Address = u32

// The address of the hub that's built into the bench.
pub const root_address: Address = 0

// A command's argument is in microliters for `dose`, in plunger steps for `push`, a position for
// `turn` (0 is closed), and in rpm for `spin` (0 stops).
pub type Opcode = dose | push | turn | spin

pub data Command { opcode: Opcode, argument: u32 }

// Why a transfer failed. All but `no_answer` come from the device. A Wire whose call gets no answer
// returns none, and not that fault.
pub table Fault | meaning: Str {
  unsupported   | "the device doesn't know the command"
  out_of_range  | "the command is beyond the device's limits"
  empty         | "the pump has too little liquid left"
  jammed        | "the device is jammed"
  no_answer     | "the device didn't answer"
  busy          | "the device is still working on an earlier command"
}

Fault is Shown {
  fn text(self) -> Text { @meaning }
}

// A device that takes a command on says how many ticks it needs, and is left alone until then. One
// that replies with a fault has done none of it.
pub type StartReply = working(Positive32) | fault(Fault)

pub type FinalReply = done | fault(Fault)

// One port of one hub. Ports are numbered from 0.
pub data Socket { hub: Address, port: u8 }

// What a program calls one of its benches, to tell it from the others.
pub type BenchNumber = u16

// What the root hub reports after a reset. It counts the addresses that it has ever given out, so
// that a bus which takes over from another doesn't repeat that one's ids. A Wire that wraps
// another passes all of this on.
pub data RootHub { port_count: u8, assigned_count: Size, bench_number: BenchNumber = 0 }

// The hardware, as the stack sees it. Anything may be plugged in or pulled out between any two
// calls. A call that returns none got no answer, as when nothing has that address any more.
pub trait Wire {
  // Cuts the power to every device for a moment, as if all that's on the root hub were pulled out
  // and plugged back in.
  reset(edit self) -> RootHub

  // Lets one tick pass.
  tick(edit self)

  // Returns a socket, on a hub that has an address, where something was plugged in or pulled out
  // since the socket was last returned or given to `assign`. Whatever the stack knew there is gone.
  //
  // A Wire must run out of changes within each tick. The stack has to know of every removal before
  // it sends a command, so a step calls this until it returns none, with no limit.
  next_change(edit self) -> Socket?

  // Gives an address to the device in a socket. Returns false if there's no device there.
  assign(edit self, socket: Socket, address: Address) -> Bool

  describe(edit self, address: Address) -> List<u8>?

  // A device works on one command at a time, and its result may be collected once, no sooner than
  // the device asked. The stack only sends the next command without that result if a call went
  // unanswered. A device that's still working then answers `busy`, and any other forgets the
  // result.
  start(edit self, address: Address, command: Command) -> StartReply?
  collect(edit self, address: Address) -> FinalReply?

  // A quicker way to `collect` and then `start`, for when the device would answer `done` and then
  // `working`. Returns the ticks. If it returns none it has done nothing, and the stack makes the
  // two calls, so a Wire needn't have its own. One that could lose this reply mustn't, since the
  // command would then be sent again.
  start_next(edit self, _address: Address, _command: Command) -> Positive32? { none }
}
