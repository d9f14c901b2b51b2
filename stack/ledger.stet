// An account of every transfer, kept only for proofs, so that it costs nothing as the program runs.
//
// Whatever gives out an address, sends a command or asks for a result goes through here, and is
// entered as the wire saw it. A caller has to prove that what it's about to do is in order, and the
// claims on Ledger then say what can never have happened.

import ../description { Positive32 }
import ../protocol {
  Address, BenchNumber, Command, FinalReply, Socket, StartReply, Wire, root_address,
}
import ./addresses { DeviceId }
import ./queue { Ending, Outcome, Transfer, TransferId }

// One transfer that was accepted.
pub spec data Entry {
  device: DeviceId,
  command: Command,
  receivers: [Int] = [],  // Each time that it was sent, the arrival that had the address then.
  answer: FinalReply? = none,  // How the device said that it had gone.
  met_silence: Bool = false,  // Whether a `start` or `collect` for it returned none.
  was_turned_away: Bool = false,  // Whether its `start` got a fault other than `no_answer`.
  outcome: Outcome? = none,  // How the stack says that it ended.
}

pub spec fn Entry.is_cancelled(self) -> Bool { @outcome is some(:cancelled(_)) }

// One address: the arrival that was last given it, and the transfers there that haven't ended.
pub spec data Line {
  arrival: Int = 0,
  waiting: [Transfer] = [],
  is_sent: Bool = false,  // These three are about the first transfer.
  answer: FinalReply? = none,
  met_silence: Bool = false,
  turned_away: TransferId? = none,  // The latest that was, even for an earlier arrival.
}

// Arrivals are counted from the wire's side. The root hub is the first.
pub spec data Pages {
  bench_number: BenchNumber,
  entries: [Entry] = [],
  lines: SpecMap<Address, Line>,
  arrivals: Int,
}

pub type Ledger { pages: ProofOnly<Pages> }
  // A command goes out once at most, and only to the device that it was meant for.
  claim every entry in @pages.entries {
    entry.receivers.is_empty() or entry.receivers == [entry.device.arrival]
  }

  // Every transfer is for a device on this bench.
  claim every entry in @pages.entries { entry.device.bench_number == @pages.bench_number }

  // An outcome never misleads.
  claim every entry in @pages.entries {
    if entry.outcome is some(outcome) {
      is_true(outcome, not entry.receivers.is_empty(), entry.answer, entry.met_silence)
    }
  }

  // The lines hold each transfer that hasn't ended, once, and no other.
  claim every n, entry in @pages.entries {
    if entry.outcome is none {
      @pages.line(entry.device.address).waiting.any(transfer => Int(transfer.id) == n)
    }
  }
  claim every address: Address { @pages.is_in_order(address) }

  claim every address: Address {
    if @pages.line(address).turned_away is some(id) {
      @pages.entries.get(Int(id)) is some(entry) and entry.was_turned_away
    }
  }

// Whether an outcome is the truth about a transfer.
pub spec fn is_true(
  outcome: Outcome,
  is_sent: Bool,
  answer: FinalReply?,
  met_silence: Bool,
) -> Bool {
  match outcome {
    :completed => is_sent and answer is some(:done)
    :failed(fault) => is_sent
      and if answer is some(reply) {
        reply == :fault(fault)
      } else {
        fault is :no_answer and met_silence
      }
    :cancelled(:in_flight) => is_sent and answer is none
    :cancelled(:unsent) => not is_sent
  }
}

// These are in order of id.
pub spec fn Ledger.entries(self) -> [Entry] { @pages.entries }

pub spec fn Ledger.line(self, address: Address) -> Line { @pages.line(address) }
pub spec fn Ledger.bench_number(self) -> Int { @pages.bench_number }
pub spec fn Ledger.arrivals(self) -> Int { @pages.arrivals }
pub spec fn Ledger.open_count(self) -> Int { @pages.entries.count(entry => entry.outcome is none) }

pub spec fn Ledger.is_holder(self, device: DeviceId) -> Bool {
  device.bench_number == @bench_number() and @line(device.address).arrival == device.arrival
}

// An address is only given out once all that was meant for its last holder has ended.
pub spec fn Ledger.can_assign(self, address: Address) -> Bool { @line(address).waiting.is_empty() }

// Only the first command in a line may be sent, and only if it hasn't been.
pub spec fn Ledger.can_start(self, address: Address, command: Command) -> Bool {
  line = @line(address)
  line.waiting.size > 0 and line.waiting[0].command == command and not line.is_sent
}

pub spec fn Ledger.can_collect(self, address: Address) -> Bool {
  @line(address).is_sent and @line(address).answer is none and not @line(address).met_silence
}

pub spec fn Ledger.can_start_next(
  self,
  address: Address,
  finished: TransferId,
  command: Command,
) -> Bool {
  waiting = @line(address).waiting
  @can_collect(address)
    and waiting.size > 1
    and waiting[0].id == finished
    and waiting[1].command == command
}

pub fn Ledger.new(root_arrival: Size = 0, bench_number: BenchNumber = 0) -> Ledger {
  claim result.bench_number() == bench_number
  claim result.entries().is_empty() and result.arrivals() == root_arrival + 1
  claim every address: Address {
    result.line(address)
      == if address == root_address { Line { arrival: root_arrival } } else { Line {} }
  }

  Ledger {
    pages: proof_only(
      Pages {
        bench_number,
        lines: SpecMap<Address, Line>().with_entry(root_address, Line { arrival: root_arrival }),
        arrivals: root_arrival + 1,
      }
    ),
  }
}

pub inline fn Ledger.accept(edit self, device: DeviceId, transfer: Transfer) {
  spec before = (old self).line(device.address)
  proved require @is_holder(device) and Int(transfer.id) == @entries().size
  claim @entries() == (old self).entries() + [Entry { device, command: transfer.command }]
  claim @line(device.address) == Line { ..before, waiting: before.waiting + [transfer] }
  claim @same_lines_except(old self, device.address) and @arrivals() == (old self).arrivals()

  @pages = proof_only(
    Pages {
      ..@pages,
      entries: @pages.entries + [Entry { device, command: transfer.command }],
      lines: @pages.lines.with_entry(device.address, Line {
        ..before,
        waiting: before.waiting + [transfer],
      }),
    }
  )
}

pub inline fn Ledger.assign<W: Wire>(
  edit self,
  edit wire: W,
  socket: Socket,
  address: Address,
) -> Bool {
  spec before = (old self).line(address)
  proved require @can_assign(address)
  claim @entries() == (old self).entries() and @same_lines_except(old self, address)
  claim @line(address)
    == if result {
      Line { arrival: (old self).arrivals(), turned_away: before.turned_away }
    } else {
      before
    }

  claim @arrivals() == (old self).arrivals() + Int(result)

  mark(:calling)
  is_assigned = wire.assign(socket, address)
  mark(:called)
  if not is_assigned { return false }
  @pages = proof_only(
    Pages {
      ..@pages,
      lines: @pages.lines.with_entry(address, Line {
        arrival: @pages.arrivals,
        turned_away: before.turned_away,
      }),
      arrivals: @pages.arrivals + 1,
    }
  )
  true
}

pub inline fn Ledger.start<W: Wire>(
  edit self,
  edit wire: W,
  address: Address,
  command: Command,
) -> StartReply? {
  spec before = (old self).line(address)
  proved require @can_start(address, command)
  claim @follows(old self, address, none)
  claim @line(address) == Line {
    ..before,
    is_sent: true,
    answer: if result is some(:fault(fault)) { some(FinalReply.fault(fault)) } else { none },
    met_silence: result is none,
    turned_away: if result is some(:fault(fault)) and fault is not :no_answer {
      some(before.waiting[0].id)
    } else {
      before.turned_away
    },
  }

  mark(:calling)
  reply = wire.start(address, command)
  mark(:called)
  @note_sent(address)
  if reply is some(:fault(fault)) {
    @note_answer(address, :fault(fault))
    if fault is not :no_answer { @note_turned_away(address) }
  }

  if reply is none { @note_silence(address) }
  reply
}

pub inline fn Ledger.collect<W: Wire>(edit self, edit wire: W, address: Address) -> FinalReply? {
  spec before = (old self).line(address)
  proved require @can_collect(address)
  claim @follows(old self, address, none)
  claim @line(address) == Line { ..before, answer: result, met_silence: result is none }

  mark(:calling)
  reply = wire.collect(address)
  mark(:called)
  if reply is some(answer) { @note_answer(address, answer) } else { @note_silence(address) }
  reply
}

// If this works, the first transfer has completed, and the second has been sent.
pub inline fn Ledger.start_next<W: Wire>(
  edit self,
  edit wire: W,
  address: Address,
  finished: TransferId,
  command: Command,
) -> Positive32? {
  spec before = (old self).line(address)
  proved require @can_start_next(address, finished, command)
  claim if result is none {
    identical(self, old self)
  } else {
    @follows(old self, address, Ending { transfer: finished, outcome: :completed })
      and @line(address) == Line { ..before, waiting: before.waiting[1..] }
  }

  mark(:calling)
  reply = wire.start_next(address, command)
  mark(:called)
  ticks = try reply
  @note_answer(address, :done)
  @end(address, Ending { transfer: finished, outcome: :completed })
  @note_sent(address)
  ticks
}

// Only the first transfer in a line may end.
pub inline fn Ledger.end(edit self, address: Address, ending: Ending) {
  spec before = (old self).line(address)
  proved require before.waiting.size > 0 and before.waiting[0].id == ending.transfer
  proved require is_true(ending.outcome, before.is_sent, before.answer, before.met_silence)
  claim @follows(old self, address, ending)
  claim @line(address) == before.without_first()

  @pages = proof_only(
    @pages.with_first(
      address,
      Entry { ..@pages.first(address), outcome: ending.outcome },
      before.without_first(),
    )
  )
}

pub type Edge = calling | called

// This does nothing. It stands on each side of the calls on the wire here, so that proved.stet can
// show that the bus makes no others.
inline fn mark(_edge: Edge) {}

inline fn Ledger.note_sent(edit self, address: Address) {
  spec before = (old self).line(address)
  proved require before.waiting.size > 0 and not before.is_sent
  claim @follows(old self, address, none)
    and @line(address) == Line { ..before, is_sent: true, answer: none }

  spec entry = @pages.first(address)
  @pages = proof_only(
    @pages.with_first(
      address,
      Entry { ..entry, receivers: entry.receivers + [before.arrival] },
      Line { ..before, is_sent: true },
    )
  )
}

// An answer is about the command that was last sent to that address.
inline fn Ledger.note_answer(edit self, address: Address, answer: FinalReply) {
  spec before = (old self).line(address)
  proved require before.is_sent
  claim @follows(old self, address, none) and @line(address) == Line { ..before, answer }

  @pages = proof_only(
    @pages.with_first(address, Entry { ..@pages.first(address), answer }, Line { ..before, answer })
  )
}

inline fn Ledger.note_silence(edit self, address: Address) {
  spec before = (old self).line(address)
  proved require before.is_sent
  claim @follows(old self, address, none) and @line(address) == Line { ..before, met_silence: true }

  @pages = proof_only(
    @pages.with_first(
      address,
      Entry { ..@pages.first(address), met_silence: true },
      Line { ..before, met_silence: true },
    )
  )
}

inline fn Ledger.note_turned_away(edit self, address: Address) {
  spec before = (old self).line(address)
  proved require before.is_sent and before.waiting.size > 0
  claim @follows(old self, address, none)
    and @line(address) == Line { ..before, turned_away: before.waiting[0].id }

  @pages = proof_only(
    @pages.with_first(
      address,
      Entry { ..@pages.first(address), was_turned_away: true },
      Line { ..before, turned_away: before.waiting[0].id },
    )
  )
}

pub spec fn Ledger.same_lines_except(self, earlier: Ledger, changed: Address) -> Bool {
  @bench_number() == earlier.bench_number() and every address: Address {
    address == changed or @line(address) == earlier.line(address)
  }
}

// Whether all that has happened since is that transfers at one address were sent, answered or
// ended.
pub spec fn Ledger.is_after_work_at(self, earlier: Ledger, address: Address) -> Bool {
  @same_lines_except(earlier, address)
    and @line(address).arrival == earlier.line(address).arrival
    and @arrivals() == earlier.arrivals()
    and @has_same_transfers(earlier)
}

pub spec fn Ledger.has_same_transfers(self, earlier: Ledger) -> Bool {
  @entries().size == earlier.entries().size and @extends(earlier)
}

// Whether each earlier transfer is still here, and no sending or outcome has been forgotten.
pub spec fn Ledger.extends(self, earlier: Ledger) -> Bool {
  @entries().size >= earlier.entries().size and every n, was in earlier.entries() {
    entry = @entries()[n]
    entry.device == was.device
      and entry.command == was.command
      and entry.receivers.size >= was.receivers.size
      and (entry.was_turned_away or not was.was_turned_away)
      and (was.outcome is none or entry.outcome == was.outcome)
  }
}

// The same, where just this transfer of the address's holder ended, or none did.
pub spec fn Ledger.follows(self, earlier: Ledger, address: Address, ending: Ending?) -> Bool {
  @is_after_work_at(earlier, address)
    and @open_count() == earlier.open_count() - Int(ending is not none)
    and (every n, entry in @entries() {
      entry.outcome
        == if ending is some(ended) and Int(ended.transfer) == n {
          ended.outcome
        } else {
          earlier.entries()[n].outcome
        }
    })
    and if ending is some(ended) {
      earlier.entries().get(Int(ended.transfer)) is some(entry)
        and entry.outcome is none
        and entry.device.address == address
        and earlier.is_holder(entry.device)
    } else {
      true
    }
}

spec fn Line.without_first(self) -> Line {
  require @waiting.size > 0

  Line { arrival: @arrival, waiting: @waiting[1..], turned_away: @turned_away }
}

spec fn Pages.line(self, address: Address) -> Line { @lines.get(address) else Line {} }

// A user's release on a Wire with effects checks each `require` here on its own, so none may index
// a list on the strength of another.
spec fn Pages.first(self, address: Address) -> Entry {
  require @line(address).waiting.first() is some(transfer) and 0 <= Int(transfer.id) < @entries.size

  @entries[Int(@line(address).waiting[0].id)]
}

// Replaces an address's line, and the entry of the transfer that was first in it.
spec fn Pages.with_first(self, address: Address, entry: Entry, line: Line) -> Pages {
  require @line(address).waiting.first() is some(transfer) and 0 <= Int(transfer.id) < @entries.size

  first = Int(@line(address).waiting[0].id)
  Pages {
    ..self,
    entries: @entries.with_item_at(first, entry),
    lines: @lines.with_entry(address, line),
  }
}

// Whether an address's line agrees with its transfers' entries, and has them in order of id.
spec fn Pages.is_in_order(self, address: Address) -> Bool {
  line = @line(address)
  (line.waiting.size > 0 or not line.is_sent)
    and (line.is_sent or (line.answer is none and not line.met_silence))
    and (every i in 0..line.waiting.size {
      every j in 0..i { Int(line.waiting[j].id) < Int(line.waiting[i].id) }
    })
    and every i, transfer in line.waiting {
      @entries.get(Int(transfer.id)) is some(entry)
        and entry.device.address == address
        and entry.device.arrival == line.arrival
        and entry.command == transfer.command
        and entry.receivers.is_empty() == (i > 0 or not line.is_sent)
        and entry.answer == (if i == 0 { line.answer } else { none })
        and entry.met_silence == (i == 0 and line.met_silence)
        and entry.outcome is none
    }
}
