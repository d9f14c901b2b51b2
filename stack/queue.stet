// One device's transfers. They go to the device one at a time and in order, and none is sent twice.
// A transfer leaves the queue only as an Ending.

import ../description { Positive32 }
import ../protocol { Address, Command, Fault, Wire }

pub type TransferId = distinct Int

// A transfer that was cancelled in flight may have been carried out in part, in full or not at all.
pub type Stage = unsent | in_flight

pub type Outcome = completed | failed(Fault) | cancelled(Stage)

pub data Ending { transfer: TransferId, outcome: Outcome }
pub data Transfer { id: TransferId, command: Command }

// How far the first transfer has got. Silence usually means that the device was just pulled out, so
// an unanswered transfer waits a tick for the removal to cancel it, and only then fails.
type Progress = unsent | working(Positive32) | unanswered

pub type Queue { transfers: Deque<Transfer> = Deque(), first: Progress = :unsent }
  claim @first is :unsent or @transfers.size > 0

pub fn Queue.new() -> Queue { Queue {} }

pub fn Queue.push(edit self, transfer: Transfer) {
  claim @pending() == (old self).pending() + [transfer]

  @transfers.push_back(transfer)
}

// Asks for the result of the transfer that's in flight, if there is one.
pub fn Queue.collect<W: Wire>(edit self, edit wire: W, address: Address) -> Ending? {
  claim only_ended((old self).pending(), @pending(), result)

  match @first {
    :unsent => none
    :unanswered => @end_first(:failed(:no_answer))
    :working(_) => match wire.collect(address) {
      some(:done) => @end_first(:completed)
      some(:fault(fault)) => @end_first(:failed(fault))
      none => {
        @first = :unanswered
        none
      }
    }
  }
}

// Sends the next transfer, unless one is in flight. Returns its ending if the device refuses it.
pub fn Queue.start<W: Wire>(edit self, edit wire: W, address: Address) -> Ending? {
  claim only_ended((old self).pending(), @pending(), result)

  if @first is not :unsent { return none }
  command = try @transfers.first()?.command
  match wire.start(address, command) {
    some(:fault(fault)) => return @end_first(:failed(fault))
    some(:working(ticks)) => @first = :working(ticks)
    none => @first = :unanswered
  }

  none
}

// Returns how long the device should be left alone after `start`, or none if it has no more work.
pub fn Queue.ticks_to_next_turn(self) -> Positive32? {
  claim (result is none) == @pending().is_empty()

  if @first is :working(ticks) { ticks } else if @transfers.is_empty() { none } else { 1 }
}

// Ends every transfer, in order.
pub fn Queue.cancel_all(take self) -> List<Ending> {
  claim result.size == (old self).pending().size
  claim every i, transfer in (old self).pending() {
    result[i].transfer == transfer.id and result[i].outcome is :cancelled(_)
  }

  var endings =
    @transfers.map(transfer => Ending { transfer: transfer.id, outcome: :cancelled(:unsent) })
  if @first is not :unsent { endings[0].outcome = :cancelled(:in_flight) }
  endings
}

fn Queue.end_first(edit self, outcome: Outcome) -> Ending {
  transfer = @transfers.pop_front() else panic("a transfer is in flight")
  @first = :unsent
  Ending { transfer: transfer.id, outcome }
}

pub spec fn Queue.pending(self) -> [Transfer] { @transfers.into_list() }

// Either nothing ended and the queue is as it was, or its first transfer ended and the rest remain.
spec fn only_ended(before: [Transfer], after: [Transfer], ending: Ending?) -> Bool {
  if ending is some(ended) {
    before.size > 0 and ended.transfer == before[0].id and after == before[1..]
  } else {
    after == before
  }
}
