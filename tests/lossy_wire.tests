// A Wire that loses commands and replies while their device stays plugged in.

import ../bench { Bench, PartId }
import ../protocol { Address, Command, FinalReply, RootHub, Socket, StartReply, Wire }

pub type Fate = delivered | call_lost | reply_lost

// Each `start` and `collect` meets the next fate. Once they run out, nothing more is lost.
pub data Lossy {
  bench: Bench,
  pump: PartId,
  fates: List<Fate>,                    // The next is last.
  given_before: Map<u32, Int> = Map(),  // What the pump had given when each volume was first sent.

  undescribed: Address? = none,  // It gives no answer when this device is asked to describe itself.
  reports_loss: Bool = false,  // Whether it replies `:no_answer` itself if a start's reply is lost.
}

pub fn Lossy.new(take bench: Bench, pump: PartId, fates: [Fate]) -> Lossy {
  Lossy { bench, pump, fates: fates.reversed() }
}

pub fn Lossy.dispensed(self) -> Int { @bench.reading(@pump).dispensed_microliters }

pub Lossy is Wire {
  fn reset(edit self) -> RootHub { @bench.reset() }
  fn tick(edit self) { @bench.tick() }
  fn next_change(edit self) -> Socket? { @bench.next_change() }
  fn assign(edit self, socket: Socket, address: Address) -> Bool { @bench.assign(socket, address) }

  fn describe(edit self, address: Address) -> List<u8>? {
    if address == @undescribed { none } else { @bench.describe(address) }
  }

  fn start(edit self, address: Address, command: Command) -> StartReply? {
    _ = @given_before.get_or_insert(command.argument, @dispensed())
    fate = @fates.pop() else :delivered
    if fate is :call_lost { return none }
    reply = @bench.start(address, command)
    if fate is :delivered { reply } else if @reports_loss { :fault(:no_answer) } else { none }
  }

  fn collect(edit self, address: Address) -> FinalReply? {
    fate = @fates.pop() else :delivered
    if fate is :call_lost { return none }
    reply = @bench.collect(address)
    if fate is :reply_lost { none } else { reply }
  }
}
