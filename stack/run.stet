// One procedure, from when it's accepted until it ends.

part proofs/run

import ../benchbus { Bus, DeviceId, TransferId }
import ../drivers { Request }
import ../procedure { Action, Outcome, Procedure, Stage, has_device }
import ../protocol { Fault, Opcode, Wire }
import ./ledger { Entry }
import ./reservations { Reservations }

type Phase = waiting | in_stage | closing | ended

// How far one closing request has got. It's closed once one of its tries has completed.
type ClosingState = unclosed | closed

// A try at a request that's still to be queued. The request is known by its index in the current
// stage or in the closing.
type DueTry { index: Size, retries_used: u8 = 0 }

// A try that has been queued, so that its command is known.
type QueuedTry { index: Size, retries_used: u8, is_dose: Bool }

pub type Run {
  pub readonly number: Int,
  pub readonly procedure: Procedure,
  pub readonly devices: List<DeviceId>,

  // How many of those it has to itself. A reserved device gets no new work from outside, so one
  // that's been found free needn't be looked at again.
  held_count: Size = 0,

  phase: Phase = :waiting,
  pub readonly finished_stages: Size = 0,
  stage_began: Int = 0,
  awaited: Map<TransferId, QueuedTry> = Map(),
  due_retries: Deque<DueTry> = Deque(),  // For this step's failures, in the order they came.
  has_lost_request: Bool = false,  // Whether one didn't complete, and won't be tried again.
  closing_states: List<ClosingState> = [],  // By closing request, once the closing has begun.
  begun: ProofOnly<List<Begun>> = proof_only([]),

  // How it will end, unless something stops it.
  pub readonly outcome: Outcome = :completed,
}
  // It only begins once it holds every device that it names.
  claim every device: DeviceId { @devices.has(device) == @procedure.names(device) }
  claim if @phase is :in_stage | :closing { @held_count >= @devices.size }

  claim if @phase is :waiting | :ended { @awaited.is_empty() and @due_retries.is_empty() }
  claim if @has_lost_request { @outcome is not :completed }

  // Once it has stopped, it stays stopped, and keeps that cause.
  claim every method { old @outcome is :completed or @outcome == old @outcome }
  claim every method { identical(@procedure, old @procedure) }

pub fn Run.new(number: Int, take procedure: Procedure) -> Run {
  claim result.is_new(old procedure)

  devices = procedure.devices()
  Run { number, procedure, devices }
}

pub fn Run.has_ended(self) -> Bool { @phase is :ended }
pub fn Run.has_pending(self) -> Bool { not @awaited.is_empty() }
pub fn Run.has_retries_due(self) -> Bool { not @due_retries.is_empty() }
fn Run.has_stopped(self) -> Bool { @outcome is not :completed }

// Returns the requests that it's working on.
fn Run.requests(self) -> [Action] {
  if @phase is :closing { return @procedure.closing }
  if @procedure.stages[@finished_stages] is :requests(requests) { requests } else { [] }
}

// Returns the tick on which its pause is over. It's none if it isn't pausing, or if the clock can't
// count that far.
pub fn Run.pause_end(self) -> Int? {
  if @phase is not :in_stage { return none }
  :pause(ticks) = @procedure.stages[@finished_stages] else return none
  @stage_began.checked_add(ticks)
}

// Returns the devices whose closing request didn't complete, once it has ended.
pub fn Run.unclosed(self, transfers: ProofOnly<List<Entry>>) -> List<DeviceId> {
  proved require @has_ended() and @knows_what_closed(transfers)
  claim @has_left_unclosed(result, transfers)

  var devices = List<DeviceId>()
  for at, state in @closing_states {
    invariant devices == incomplete(@procedure.closing, @tries(), at, transfers)

    if state is :unclosed { devices.push(@procedure.closing[at].0) }
  }

  devices
}

// Only the first cause counts.
pub fn Run.stop(edit self, cause: Outcome) {
  if not @has_stopped() { @outcome = cause }
}

// Takes note that a transfer has ended, if it's one of this procedure's.
pub fn Run.note_ending<W: Wire + Owned>(
  edit self,
  device: DeviceId,
  transfer: TransferId,
  how: benchbus.Outcome,
  bus: Bus<W>,
) {
  proved require @is_on_course(bus.transfers(), bus.now())
  proved require bus.transfers().get(Int(transfer))?.outcome == how
  claim @is_on_course(bus.transfers(), bus.now())
  claim every id: TransferId {
    @awaited.has(id) == (id != transfer and (old @awaited).has(id))
  }

  // A request that falls short is either due a retry or lost. With no retries, it's always lost.
  spec fell_short = (old @awaited).has(transfer) and how is not :completed
  claim if @due_retries.size > (old @due_retries).size {
    fell_short
      and @procedure.retries > 0
      and @has_lost_request == old @has_lost_request
      and @outcome == old @outcome
  } else {
    @has_lost_request == (old @has_lost_request or fell_short)
  }

  queued = @awaited.swap_remove(transfer) else return

  // The steps here keep the search short enough for a user's release.
  prove @tracks_each_try(bus.transfers()) and not @is_due(queued.index)
  match how {
    :completed => if @phase is :closing { @closing_states[queued.index] = :closed }
    :failed(fault) if @can_retry(queued, transfer, fault, bus) => @add_retry(queued)
    :failed(fault) => @lose_request(:failed(device, fault))
    :cancelled(_) => @lose_request(:removed(device))
  }

  // Each part of `is_on_course` is proved by itself.
  proof {
    prove @tracks_each_try(bus.transfers()) and @knows_what_closed(bus.transfers())
    prove @counts_only_finished_stages(bus.transfers(), bus.now())
    prove if (old self).forgets_no_request(@planned_requests(), bus.transfers()) {
      @forgets_no_request(@planned_requests(), bus.transfers())
    }
  }
}

fn Run.add_retry(edit self, failed: QueuedTry) {
  proved require @is_working()
  claim every n: Int { @is_due(n) == (n == failed.index or (old self).is_due(n)) }

  @due_retries.push_back(DueTry { index: failed.index, retries_used: failed.retries_used + 1 })
}

// A turn or a spin goes to a setting, so repeating it does no harm. But a dose adds to whatever
// the failed one gave, and the bus can't know how much that was unless the pump never started. A
// pump that's busy is giving some other dose, which would go into this one's vial.
fn Run.can_retry<W: Wire + Owned>(
  self,
  queued: QueuedTry,
  failed: TransferId,
  fault: Fault,
  bus: Bus<W>,
) -> Bool {
  device = @requests()[queued.index].0
  queued.retries_used < @procedure.retries
    and (not queued.is_dose or (fault is not :busy and bus.was_turned_away(device, failed)))
}

// A driver may make any command of any request, so both have a say.
table is_dose(request: Request, opcode: Opcode) -> Bool {
  :dose(_) | _              => true
  _        | :dose or :push => true
  _        | :turn or :spin => false
}

fn Run.lose_request(edit self, cause: Outcome) {
  proved require cause is not :completed

  @stop(cause)
  @has_lost_request = true
}

// Goes as far as it can. That's one stage at most, since each takes at least a tick.
pub fn Run.advance<W: Wire + Owned>(edit self, edit bus: Bus<W>, reservations: Reservations) {
  proved require @is_undisturbed(bus.transfers())
  proved require @is_on_course(bus.transfers(), bus.now()) and @has_what_it_needs(bus)
  claim @is_on_course(bus.transfers(), bus.now())
  claim @is_undisturbed(bus.transfers()) and @has_queued(old self, old bus, bus)
  claim every device: DeviceId {
    if @holds(device) {
      (old self).holds(device) or reservations.is_oldest(device, @number)
    }
  }

  @retry(edit bus)
  if @has_pending() { return }
  match @phase {
    :waiting => if @has_stopped() {
      @phase = :ended
    } else if @take_devices(bus, reservations) {
      @begin_stage(edit bus)
    }
    :in_stage => @leave_stage(edit bus)
    :closing | :ended => @phase = :ended
  }
}

// Returns whether it now has all its devices to itself.
fn Run.take_devices<W: Wire + Owned>(edit self, bus: Bus<W>, reservations: Reservations) -> Bool {
  proved require @is_undisturbed(bus.transfers())
  claim @is_undisturbed(bus.transfers()) and if result { @held_count >= @devices.size }
  claim every device: DeviceId {
    if @holds(device) {
      (old self).holds(device) or reservations.is_oldest(device, @number)
    }
  }

  while @devices.get(@held_count) is some(device) {
    if reservations.oldest(device) != @number or bus.has_pending(device) { return false }
    @held_count += 1
  }

  true
}

fn Run.begin_stage<W: Wire + Owned>(edit self, edit bus: Bus<W>) {
  proved require @held_count >= @devices.size and @is_at_rest()

  // Every stage before this one has finished, this one hasn't begun, and nothing has stopped it.
  proved require @counts_only_finished_stages(bus.transfers(), bus.now())
    and @begun.size == @finished_stages
  proved require not @has_stopped() and @has_what_it_needs(bus) and @closing_states.is_empty()
  claim @has_queued(old self, old bus, bus) and @is_on_course(bus.transfers(), bus.now())

  @begun =
    proof_only(@begun + [beginning(requests_of(@procedure.stages.get(@finished_stages)), bus)])
  @phase = :in_stage
  @stage_began = bus.now()

  // This keeps the search short enough for a user's release.
  prove are_present(@planned_requests(), bus)
  @queue_all(edit bus)
}

fn Run.leave_stage<W: Wire + Owned>(edit self, edit bus: Bus<W>) {
  proved require @held_count >= @devices.size
  proved require @phase is :in_stage and @is_at_rest()
  proved require @is_on_course(bus.transfers(), bus.now()) and @has_what_it_needs(bus)
  claim @has_queued(old self, old bus, bus) and @is_on_course(bus.transfers(), bus.now())

  is_finished = match @procedure.stages[@finished_stages] {
    :requests(_) => not @has_lost_request
    :pause(ticks) => bus.now() - @stage_began >= ticks
  }

  if is_finished { @finished_stages += 1 }
  if @has_stopped() or @finished_stages == @procedure.stages.size {
    @begin_closing(edit bus)
  } else if is_finished {
    @begin_stage(edit bus)
  }
}

// It ends at once if the closing has no request for a device that's still there.
fn Run.begin_closing<W: Wire + Owned>(edit self, edit bus: Bus<W>) {
  proved require @held_count >= @devices.size and @is_at_rest()
  proved require @counts_only_finished_stages(bus.transfers(), bus.now())
    and @begun.size >= @finished_stages

  // Either something has stopped it, or every stage has finished and the closing hasn't begun.
  proved require @has_stopped()
    or (@finished_stages == @procedure.stages.size and @begun.size == @finished_stages)
  proved require @has_what_it_needs(bus)
  claim @has_queued(old self, old bus, bus) and @is_on_course(bus.transfers(), bus.now())

  @begun = proof_only(@begun + [beginning(@procedure.closing, bus)])
  @phase = :closing
  @closing_states = List.filled(@procedure.closing.size, ClosingState.unclosed)
  @queue_all(edit bus)
  if not @has_pending() { @phase = :ended }
}

fn Run.retry<W: Wire + Owned>(edit self, edit bus: Bus<W>) {
  proved require @is_on_course(bus.transfers(), bus.now()) and @has_what_it_needs(bus)
  claim @has_queued(old self, old bus, bus) and @is_on_course(bus.transfers(), bus.now())
  claim @due_retries.is_empty()

  while @has_retries_due() {
    // Each pass leaves it on course, and only adds transfers of its own.
    invariant @has_queued(old self, old bus, bus) and @is_on_course(bus.transfers(), bus.now())

    @retry_first(edit bus)
  }
}

// It may have stopped since a failure was noted, so this is where a stage's retries are dropped.
fn Run.retry_first<W: Wire + Owned>(edit self, edit bus: Bus<W>) {
  proved require @has_retries_due()
  proved require @is_on_course(bus.transfers(), bus.now()) and @has_what_it_needs(bus)
  claim @has_queued(old self, old bus, bus) and @is_on_course(bus.transfers(), bus.now())

  due = @take_retry(proof_only(bus.transfers()))
  if @has_stopped() and @phase is not :closing {
    @has_lost_request = true
  } else {
    @queue(due, edit bus)
    prove @has_stopped() or @forgets_no_request(@planned_requests(), bus.transfers())
    prove @counts_only_finished_stages(bus.transfers(), bus.now())
  }
}

// This is kept apart from the bus, whose claims would make its proof too long for a user's release.
fn Run.take_retry(edit self, transfers: ProofOnly<List<Entry>>) -> DueTry {
  proved require @tracks_each_try(transfers)
  claim @tracks_each_try(transfers) and @allows(result, transfers)
  claim every at in 0..@due_retries.size { @due_retries[at].index != result.index }
  claim every n: Int { (old self).is_due(n) == (n == result.index or @is_due(n)) }

  due = @due_retries.pop_front() else panic("a retry is due")
  prove every at in 1..(old @due_retries).size { @due_retries[at - 1] == (old @due_retries)[at] }
  due
}

fn Run.queue_all<W: Wire + Owned>(edit self, edit bus: Bus<W>) {
  spec requests = (old self).planned_requests()
  proved require @may_queue(bus) and @is_at_rest()
  proved require @begun.size > @finished_stages
    and @begun[@begun.size - 1] == beginning(requests, bus)
  proved require @knows_what_closed(bus.transfers())
  claim @has_queued(old self, old bus, bus) and @tracks_each_try(bus.transfers())
  claim @has_same_stages(old self) and @knows_what_closed(bus.transfers())
  claim if are_present(requests, old bus) { @has_queued_in_order(requests.size, old bus, bus) }
  claim if are_present(requests, old bus) { @awaits_first(requests.size) }

  for index in 0..@requests().size {
    invariant @has_queued(old self, old bus, bus) and @tracks_each_try(bus.transfers())
    invariant @has_same_stages(old self) and @knows_what_closed(bus.transfers())
    invariant every n in index..requests.size { @tries()[n] == Tries {} }
    invariant if are_present(requests, old bus) { @has_queued_in_order(index, old bus, bus) }
    invariant if are_present(requests, old bus) { @awaits_first(index) }

    @queue(DueTry { index }, edit bus)
  }
}

// Every transfer of a procedure is queued here. A device can only be missing in the closing, since
// its removal stops the procedure.
fn Run.queue<W: Wire + Owned>(edit self, due: DueTry, edit bus: Bus<W>) {
  // A stage gets no transfers once its procedure has stopped. No request gets more retries than are
  // allowed, and a dose only gets one if the pump turned its last try away, and not as busy.
  proved require @may_queue(bus) and @allows(due, bus.transfers())
  proved require @tracks_each_try(bus.transfers()) and @knows_what_closed(bus.transfers())
  proved require every at in 0..@due_retries.size { @due_retries[at].index != due.index }
  claim @has_queued(old self, old bus, bus) and @tracks_each_try(bus.transfers())
  claim @knows_what_closed(bus.transfers())

  // It becomes its driver's command, and is counted.
  spec planned = (old self).planned_requests()[due.index]
  spec next = (old bus).transfers().size
  claim if (old bus).is_present(planned.0) {
    bus.transfers().size == next + 1
      and bus.transfers()[next].device == planned.0
      and (old bus).command_for(planned.0, planned.1) == bus.transfers()[next].command
      and @begun == with_try(old @begun, due.index, TransferId((old bus).accepted_count))
  } else {
    identical(self, old self) and identical(bus, old bus)
  }

  (device, request) = @requests()[due.index]
  if not bus.is_present(device) { return }
  (command, transfer) = {
    (bus.preview_command(device, request), bus.submit(device, request))
  } catch _ {
    panic("its driver accepted this before")
  }

  @awaited[transfer] = QueuedTry {
    index: due.index,
    retries_used: due.retries_used,
    is_dose: is_dose(request, command.opcode),
  }

  @begun = proof_only(with_try(@begun, due.index, transfer))
}
