// One device's transfers. They go to the device one at a time and in order, and none is sent twice.
// A transfer leaves the queue only as an Ending.

import ../description { Positive32 }
import ../protocol { Address, Command, Fault, Wire }
import ./ledger { Ledger, Line, is_true }

pub type TransferId = distinct Int

// A transfer that was cancelled in flight may have been carried out in part, in full or not at all.
pub type Stage = unsent | in_flight

pub type Outcome = completed | failed(Fault) | cancelled(Stage)

pub data Ending { transfer: TransferId, outcome: Outcome }
pub data Transfer { id: TransferId, command: Command }

// How far the first transfer has got. Silence usually means that the device was just pulled out, so
// an unanswered transfer waits a tick for the removal to cancel it, and only then fails.
type Progress = unsent | working | unanswered

// A device that's working has said how long it should be left alone. A start has failed if its
// reply was any fault, which doesn't always mean that the device turned it away.
pub type Started = working(Positive32) | failed(Ending) | nothing

const smallest_ring = 4
const largest_spare_ring = 64  // A larger one is freed when its transfers are cancelled.

const filler = Transfer { id: TransferId(0), command: Command { opcode: :dose, argument: 0 } }

type Ring = List<Transfer> where it.size.is_power_of_two()

// The counts only go up, and a transfer's place in the ring is its count modulo the ring's size.
pub type Queue {
  ring: Ring,
  ended: Size = 0,
  pushed: Size = 0,
  first: Progress = :unsent,

  // The latest transfer that the device itself wouldn't start, and so did none of. That's any whose
  // start failed, apart from one that failed as `no_answer`.
  pub readonly turned_away: TransferId? = none,
}
  claim @ended <= @pushed <= @ended + @ring.size
  claim @first is :unsent or @ended < @pushed

pub fn Queue.new() -> Queue { Queue { ring: List.filled(smallest_ring, filler) } }

pub inline fn Queue.is_empty(self) -> Bool {
  claim result == @pending().is_empty()

  @ended == @pushed
}

pub inline fn Queue.is_full(self) -> Bool { @pushed - @ended == @ring.size }

pub inline fn Queue.push(edit self, transfer: Transfer) {
  claim @pending() == (old self).pending() + [transfer]

  if @is_full() { @grow() }
  pushed = @pushed
  prove every count in @ended..pushed { count % @ring.size != pushed % @ring.size } by {
    places_differ(count, pushed, @ring.size)
  }

  @pushed += 1
  @slot(pushed) = transfer
}

// The usual turn, in which the first transfer has completed and the device takes the second.
// Returns the first one's id, and the ticks that the second needs. If it returns none, nothing has
// happened.
pub inline fn Queue.start_next<W: Wire>(
  edit self,
  edit wire: W,
  edit ledger: Ledger,
  address: Address,
) -> (TransferId, Positive32)? {
  proved require @matches(ledger.line(address))
  claim @matches(ledger.line(address))
  claim ledger.follows(
    old ledger,
    address,
    if result is some((transfer, _)) { Ending { transfer, outcome: :completed } } else { none },
  )
  claim if result is some((transfer, _)) {
    only_ended((old self).pending(), @pending(), Ending { transfer, outcome: :completed })
  } else {
    @pending() == (old self).pending()
  }

  claim if result is none {
    identical(self, old self)
  } else {
    not @is_empty() and @turns_left() < (old self).turns_left()
  }

  if @first is not :working or @ended + 1 >= @pushed { return none }
  transfer = @slot(@ended).id
  ticks = try ledger.start_next(edit wire, address, transfer, @slot(@ended + 1).command)
  @ended += 1
  (transfer, ticks)
}

// Asks for the result of the transfer that's in flight, if there is one.
pub inline fn Queue.collect<W: Wire>(
  edit self,
  edit wire: W,
  edit ledger: Ledger,
  address: Address,
) -> Ending? {
  proved require @matches(ledger.line(address))
  claim @matches(ledger.line(address)) and ledger.follows(old ledger, address, result)
  claim only_ended((old self).pending(), @pending(), result)
  claim result?.outcome is not some(:cancelled(_))
  claim if (old ledger).line(address).is_sent {
    @turns_left() < (old self).turns_left()
  } else {
    identical(self, old self)
  }

  match @first {
    :working => match ledger.collect(edit wire, address) {
      some(:done) => @end_first(edit ledger, address, :completed)
      some(:fault(fault)) => @end_first(edit ledger, address, :failed(fault))
      none => {
        @first = :unanswered
        none
      }
    }
    :unsent => none
    :unanswered => @end_first(edit ledger, address, :failed(:no_answer))
  }
}

// Sends the next transfer, unless one is in flight.
pub inline fn Queue.start<W: Wire>(
  edit self,
  edit wire: W,
  edit ledger: Ledger,
  address: Address,
) -> Started {
  proved require @matches(ledger.line(address))
  claim @matches(ledger.line(address)) and ledger.follows(old ledger, address, result.ending())
  claim only_ended((old self).pending(), @pending(), result.ending())
  claim if result is :failed(ending) { ending.outcome is :failed(_) }
  claim if result is :working(_) { not @is_empty() }

  // It doesn't leave the first transfer unsent.
  claim result is :failed(_) or @is_empty() or ledger.line(address).is_sent
  claim identical(self, old self) or @turns_left() < (old self).turns_left()

  if @first is not :unsent or @is_empty() { return :nothing }
  match ledger.start(edit wire, address, @slot(@ended).command) {
    some(:working(ticks)) => {
      @first = :working
      :working(ticks)
    }
    some(:fault(fault)) => {
      // A Wire that replies `no_answer` can't know whether the device started.
      if fault is not :no_answer { @turned_away = @slot(@ended).id }
      :failed(@end_first(edit ledger, address, :failed(fault)))
    }
    none => {
      @first = :unanswered
      :nothing
    }
  }
}

// Cancels the first transfer. Returns none once there are none left.
pub inline fn Queue.cancel_first(edit self, edit ledger: Ledger, address: Address) -> Ending? {
  proved require @matches(ledger.line(address))
  claim @matches(ledger.line(address)) and ledger.follows(old ledger, address, result)
  claim only_ended((old self).pending(), @pending(), result)
  claim if result is some(ending) { ending.outcome is :cancelled(_) } else { @pending().is_empty() }

  if not @is_empty() {
    return @end_first(
      edit ledger,
      address,
      :cancelled(if @first is :unsent { :unsent } else { :in_flight }),
    )
  }

  if @ring.size > largest_spare_ring { self = Queue() }
  none
}

inline fn Queue.end_first(
  edit self,
  edit ledger: Ledger,
  address: Address,
  outcome: Outcome,
) -> Ending {
  spec line = (old ledger).line(address)
  proved require @ended < @pushed and line.waiting == @pending()
  proved require is_true(outcome, line.is_sent, line.answer, line.met_silence)
  proved require @turned_away is none or @turned_away == line.turned_away
  claim @first is :unsent
    and result.outcome == outcome
    and only_ended((old self).pending(), @pending(), result)
  claim @matches(ledger.line(address)) and ledger.follows(old ledger, address, result)

  ending = Ending { transfer: @slot(@ended).id, outcome }
  ledger.end(address, ending)
  @ended += 1
  @first = :unsent
  ending
}

fn Queue.slot(self, count: Int) -> edit Transfer { @ring[count & (@ring.size - 1)] }

// With two copies of the ring end to end, each transfer is at its place for the new size too.
fn Queue.grow(edit self) {
  claim @pending() == (old self).pending() and not @is_full()

  spec before = @ring
  @ring = @ring.repeat(2)
  prove every count in @ended..@pushed { @ring[count % @ring.size] == before[count % before.size] }
}

pub spec fn Queue.pending(self) -> [Transfer] {
  List.filled_by(@pushed - @ended, n => @ring[(@ended + n) % @ring.size])
}

// Whether the queue holds just what a line of the ledger does, and knows what has been sent, what
// has gone unanswered and what was turned away.
pub spec fn Queue.matches(self, line: Line) -> Bool {
  line.waiting == @pending()
    and line.is_sent == (@first is not :unsent)
    and line.answer is none
    and line.met_silence == (@first is :unanswered)
    and (@turned_away is none or @turned_away == line.turned_away)
}

// The most turns that the queue can need. A transfer has one to start, one to collect its result,
// and one more if that doesn't come.
pub spec fn Queue.turns_left(self) -> Int {
  claim result >= 0 and (result == 0) == @is_empty()

  3 * @pending().size - match @first {
    :unsent => 0
    :working => 1
    :unanswered => 2
  }
}

pub spec fn Started.ending(self) -> Ending? {
  if self is :failed(ending) { ending } else { none }
}

// Either nothing ended and the queue is as it was, or its first transfer ended and the rest remain.
spec fn only_ended(before: [Transfer], after: [Transfer], ending: Ending?) -> Bool {
  if ending is some(ended) {
    before.size > 0 and ended.transfer == before[0].id and after == before[1..]
  } else {
    after == before
  }
}

proof fn places_differ(a: Int, b: Int, size: Int) {
  require 0 <= a < b < a + size
  claim a % size != b % size
}
