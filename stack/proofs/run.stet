// The terms in which a procedure's claims are written.

part of run

// Whether a procedure's own records agree with the bus's ledger and clock. It has four parts, which
// follow:
// - `counts_only_finished_stages` is about the stages that are behind it.
// - `tracks_each_try` says that each try it has on record, queued or due, is a right one.
// - `forgets_no_request` says that no try is missing, so a stage with none left has finished.
// - `knows_what_closed` is about the closing, and is what a report's `unclosed` rests on.
pub spec fn Run.is_on_course(self, transfers: [Entry], now: Int) -> Bool {
  opaque
  @counts_only_finished_stages(transfers, now)
    and @knows_what_closed(transfers)
    and (not @is_working() or @tracks_each_try(transfers))
    and match @phase {
      :waiting => @begun.is_empty()
      :in_stage => @forgets_no_request(
        requests_of(@procedure.stages.get(@finished_stages)),
        transfers,
      ) and @begun[@finished_stages].tick == @stage_began
      :closing | :ended => @has_stopped()
        or (@finished_stages == @procedure.stages.size
          and @forgets_no_request(@procedure.closing, transfers))
    }
}

// Whether the stages that it counts as finished really are, by the bus's ledger and clock.
spec fn Run.counts_only_finished_stages(self, transfers: [Entry], now: Int) -> Bool {
  every n in 0..@finished_stages {
    @procedure.stages.get(n) is some(stage) and @begun.get(n) is some(begun) and match stage {
      :requests(requests) => begun.is_complete(requests, transfers)
      :pause(ticks) => now >= begun.tick + ticks
    }
  }
}

// Whether each transfer that it waits for is its request's latest try and is known for a dose if it
// is one, and it has one retry due at most for each of the other requests.
spec fn Run.tracks_each_try(self, transfers: [Entry]) -> Bool {
  @begun.size > @finished_stages
    and @begun[@begun.size - 1].is_for(@planned_requests(), transfers)
    and (every id, queued in @awaited {
      @tries().get(queued.index) is some(tried)
        and tried.latest == id
        and tried.count == queued.retries_used + 1
        and @planned_requests().get(queued.index) is some((_, request))
        and transfers.get(Int(id)) is some(entry)
        and queued.is_dose == counts_as_dose(request, entry)
    })
    and (every at in 0..@due_retries.size { @allows(@due_retries[at], transfers) })
    and every at in 0..@due_retries.size {
      every other in 0..at { @due_retries[other].index != @due_retries[at].index }
    }
}

// Whether these requests are the latest to have begun, and each that hasn't completed is waited for
// or has a retry due.
spec fn Run.forgets_no_request(self, requests: [Action], transfers: [Entry]) -> Bool {
  @begun.size == @finished_stages + 1
    and @begun[@finished_stages].is_for(requests, transfers)
    and (@has_lost_request or every n, tried in @begun[@finished_stages].tries {
      tried.has_completed(transfers)
        or (tried.latest is some(id) and @awaited.has(id))
        or @is_due(n)
    })
}

// Whether it has marked just the closing requests that it has heard complete.
spec fn Run.knows_what_closed(self, transfers: [Entry]) -> Bool {
  if @phase is :in_stage or @begun.is_empty() { return @closing_states.is_empty() }
  @begun[@begun.size - 1].is_for(@procedure.closing, transfers)
    and @closing_states.size == @tries().size
    and every n, tried in @tries() {
      if @closing_states[n] is :closed {
        tried.has_completed(transfers)
      } else if tried.latest is some(id) {
        @awaited.has(id) or transfers.get(Int(id))?.outcome is some(:failed(_) | :cancelled(_))
      } else {
        true
      }
    }
}

pub spec fn Run.is_new(self, plan: Procedure) -> Bool {
  identical(@procedure, plan)
    and @phase is :waiting
    and @held_count == 0
    and @finished_stages == 0
    and @begun.is_empty()
    and @closing_states.is_empty()
}

pub spec fn Run.holds(self, device: DeviceId) -> Bool {
  any n, named in @devices { n < @held_count and named == device }
}

// Whether each pending transfer for a device that it holds is its own. The ledger lets no command
// go out but a pending transfer's.
pub spec fn Run.is_undisturbed(self, transfers: [Entry]) -> Bool {
  every id: TransferId {
    if transfers.get(Int(id)) is some(entry) and entry.outcome is none and @holds(entry.device) {
      @awaited.has(id)
    }
  }
}

// Whether it has only added transfers, for devices that it holds, and waits for just those besides.
spec fn Run.has_queued<W: Wire + Owned>(self, earlier: Run, before: Bus<W>, after: Bus<W>) -> Bool {
  after.has_only_accepted(before)
    and awaits_the_new(earlier.awaited, @awaited, before.transfers(), after.transfers())
    and every n in before.transfers().size..after.transfers().size {
      @holds(after.transfers()[n].device)
    }
}

spec fn awaits_the_new(
  earlier: Map<TransferId, QueuedTry>,
  awaited: Map<TransferId, QueuedTry>,
  before: [Entry],
  after: [Entry],
) -> Bool {
  every id: TransferId {
    awaited.has(id) == (earlier.has(id) or before.size <= Int(id) < after.size)
  }
}

// The transfers that one request has had.
spec data Tries { count: Int = 0, latest: TransferId? = none }

spec fn Tries.has_completed(self, transfers: [Entry]) -> Bool {
  @latest is some(id) and transfers.get(Int(id))?.outcome is some(:completed)
}

// A stage or the closing that has begun, with the tries of each of its requests.
spec data Begun { tick: Int, first_transfer: Int, tries: [Tries] }

spec fn beginning<W: Wire + Owned>(requests: [Action], bus: Bus<W>) -> Begun {
  Begun {
    tick: bus.now(),
    first_transfer: bus.transfers().size,
    tries: requests.map(_ => Tries {}),
  }
}

spec fn requests_of(stage: Stage?) -> [Action] {
  if stage is some(:requests(requests)) { requests } else { [] }
}

// Whether each request's latest transfer is for its device, is no other's and came after it began.
spec fn Begun.is_for(self, requests: [Action], transfers: [Entry]) -> Bool {
  @tries.size == requests.size
    and @first_transfer <= transfers.size
    and (every n, tried in @tries {
      if tried.latest is some(id) {
        Int(id) >= @first_transfer
          and transfers.get(Int(id)) is some(entry)
          and entry.device == requests[n].0
      }
    })
    and every n, tried in @tries {
      every other in 0..n { tried.latest is none or @tries[other].latest != tried.latest }
    }
}

spec fn Begun.is_complete(self, requests: [Action], transfers: [Entry]) -> Bool {
  @is_for(requests, transfers) and every tried in @tries { tried.has_completed(transfers) }
}

// The tries of the requests that it's working on.
spec fn Run.tries(self) -> [Tries] {
  if @begun.is_empty() { [] } else { @begun[@begun.size - 1].tries }
}

// The requests that it's working on. The code finds them for itself, in `Run.requests`.
spec fn Run.planned_requests(self) -> [Action] {
  if @phase is :closing {
    @procedure.closing
  } else {
    requests_of(@procedure.stages.get(@finished_stages))
  }
}

spec fn with_try(begun: [Begun], index: Int, transfer: TransferId) -> [Begun] {
  require begun.size > 0, 0 <= index < begun[begun.size - 1].tries.size

  last = begun[begun.size - 1]
  tried = Tries { count: last.tries[index].count + 1, latest: transfer }
  begun.with_item_at(begun.size - 1, Begun { ..last, tries: last.tries.with_item_at(index, tried) })
}

// Whether a request was asked as a dose, or went out as any command but one that goes to a setting.
spec fn counts_as_dose(request: Request, entry: Entry) -> Bool {
  request is :dose(_) or entry.command.opcode is not :turn | :spin
}

// Whether a request's transfer failed, and another wouldn't add to what its device has given or is
// giving.
spec fn is_repeatable(request: Request, id: TransferId, transfers: [Entry]) -> Bool {
  transfers.get(Int(id)) is some(entry)
    and entry.outcome is some(:failed(fault))
    and (not counts_as_dose(request, entry) or (entry.was_turned_away and fault is not :busy))
}

// Whether a try is the one that its request would have next, and the procedure allows it.
spec fn Run.allows(self, due: DueTry, transfers: [Entry]) -> Bool {
  @tries().get(due.index) is some(tried)
    and @planned_requests().get(due.index) is some((_, request))
    and tried.count == due.retries_used
    and tried.count <= @procedure.retries
    and if tried.latest is some(id) {
      not @awaited.has(id) and is_repeatable(request, id, transfers)
    } else {
      true
    }
}

// Whether it's closing, or is in a stage and nothing has stopped it.
spec fn Run.may_queue<W: Wire + Owned>(self, bus: Bus<W>) -> Bool {
  @phase is :closing or (@phase is :in_stage and not @has_stopped() and @has_what_it_needs(bus))
}

// Whether nothing more has begun, and only the latest to begin has had any more tries.
spec fn Run.has_same_stages(self, earlier: Run) -> Bool {
  @begun.size == earlier.begun.size and every n, begun in @begun {
    begun.tick == earlier.begun[n].tick and (n == @begun.size - 1 or begun == earlier.begun[n])
  }
}

spec fn are_present<W: Wire + Owned>(requests: [Action], bus: Bus<W>) -> Bool {
  every request in requests { bus.is_present(request.0) }
}

// Whether the new transfers are its first few requests, in order and as their drivers' commands.
spec fn Run.has_queued_in_order<W: Wire + Owned>(
  self,
  count: Int,
  before: Bus<W>,
  after: Bus<W>,
) -> Bool {
  after.transfers().size == before.transfers().size + count and every n in 0..count {
    @planned_requests().get(n) is some((device, request))
      and @tries().get(n) is some(tried)
      and tried.latest is some(id)
      and Int(id) == before.transfers().size + n
      and after.transfers().get(Int(id)) is some(entry)
      and entry.device == device
      and before.command_for(device, request) == entry.command
  }
}

// Whether it waits for a transfer for each of its first few requests.
spec fn Run.awaits_first(self, count: Int) -> Bool {
  every n, tried in @tries() {
    n >= count or (tried.latest is some(id) and @awaited.has(id))
  }
}

spec fn Run.is_due(self, index: Int) -> Bool {
  any at in 0..@due_retries.size { @due_retries[at].index == index }
}

spec fn Run.is_working(self) -> Bool { @phase is :in_stage | :closing }
spec fn Run.is_at_rest(self) -> Bool { @awaited.is_empty() and @due_retries.is_empty() }

// Whether it names a device and hasn't stopped.
pub spec fn Run.relies_on(self, device: DeviceId) -> Bool {
  not @has_stopped() and @devices.has(device)
}

pub spec fn Run.has_what_it_needs<W: Wire + Owned>(self, bus: Bus<W>) -> Bool {
  every device: DeviceId {
    if @relies_on(device) { bus.is_present(device) }
  }
}

// Whether every stage really finished, and every closing request's transfer completed.
pub spec fn Run.was_carried_out(self, transfers: [Entry], now: Int) -> Bool {
  @finished_stages == @procedure.stages.size
    and @counts_only_finished_stages(transfers, now)
    and @begun.get(@finished_stages) is some(closing)
    and closing.is_complete(@procedure.closing, transfers)
}

// Whether these are just the devices whose closing request didn't complete, by the bus's ledger, or
// there are none if it never began. Only a request's latest try can have completed.
pub spec fn Run.has_left_unclosed(self, devices: [DeviceId], transfers: [Entry]) -> Bool {
  closing = @begun.last() else return devices.is_empty()
  closing.is_for(@procedure.closing, transfers)
    and devices == incomplete(@procedure.closing, closing.tries, closing.tries.size, transfers)
}

// The devices of those among the first few requests that haven't completed, in order.
spec fn incomplete(
  requests: [Action],
  tries: [Tries],
  count: Int,
  transfers: [Entry],
) -> [DeviceId] {
  require count <= requests.size, count <= tries.size

  if count <= 0 { return [] }
  earlier = incomplete(requests, tries, count - 1, transfers)
  if tries[count - 1].has_completed(transfers) {
    earlier
  } else {
    earlier + [requests[count - 1].0]
  }
}

// The dispatcher's proofs use these two lemmas, so that they never have to look inside
// `is_on_course`. That takes a search which a user's release may not finish.

pub proof fn Run.stays_on_course(self, before: [Entry], after: [Entry], now: Int) {
  require @is_on_course(before, now), before.is_prefix_of(after)
  claim @is_on_course(after, now)
}

pub proof fn Run.stops_on_course(self, earlier: Run, transfers: [Entry], now: Int) {
  require earlier.is_on_course(transfers, now), @has_only_stopped(earlier)
  claim @is_on_course(transfers, now)
}

pub spec fn Run.has_only_stopped(self, earlier: Run) -> Bool {
  identical(self, Run { ..earlier, outcome: @outcome })
    and (@has_stopped() or not earlier.has_stopped())
}
