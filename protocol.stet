// What travels between the stack and the hardware. Time is counted in ticks.

pub module

import ./description { Positive32 }

// The stack gives a device its address, and the device forgets it when it loses power.
pub type Address = u32

// The address of the hub that's built into the bench.
pub const root_address: Address = 0

// A command's argument is in microliters for `dose`, in plunger steps for `push`, a position for
// `turn` (0 is closed), and in rpm for `spin` (0 stops).
pub type Opcode = dose | push | turn | spin

pub data Command { opcode: Opcode, argument: u32 }

// Why a transfer failed. All but `no_answer` come from the device.
pub table Fault | meaning: Str {
  unsupported   | "the device doesn't know the command"
  out_of_range  | "the command is beyond the device's limits"
  empty         | "the pump has too little liquid left"
  jammed        | "the device is jammed"
  no_answer     | "the device didn't answer"
}

Fault is Shown {
  fn text(self) -> Text { @meaning }
}

// A device that takes a command on says how many ticks it needs, and is left alone until then.
pub type StartReply = working(Positive32) | fault(Fault)

pub type FinalReply = done | fault(Fault)
