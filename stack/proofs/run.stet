// The terms in which a procedure's claims are written.

part of run

pub spec fn Run.is_new(self, plan: Procedure) -> Bool {
  identical(@procedure, plan)
    and @phase is :waiting
    and @held_count == 0
    and @finished_stages == 0
    and @begun.is_empty()
}

pub spec fn Run.holds(self, device: DeviceId) -> Bool {
  any n, named in @devices { n < @held_count and named == device }
}

// Whether each pending transfer for a device that it holds is its own. The ledger lets no command
// go out but a pending transfer's.
pub spec fn Run.is_undisturbed(self, transfers: [Entry]) -> Bool {
  every id: TransferId {
    if transfers.get(Int(id)) is some(entry) and entry.outcome is none and @holds(entry.device) {
      @awaited.has(id)
    }
  }
}

// Whether it has only added transfers, for devices that it holds, and waits for just those besides.
spec fn Run.has_queued<W: Wire + Owned>(self, earlier: Run, before: Bus<W>, after: Bus<W>) -> Bool {
  after.has_only_accepted(before)
    and awaits_the_new(earlier.awaited, @awaited, before.transfers(), after.transfers())
    and every n in before.transfers().size..after.transfers().size {
      @holds(after.transfers()[n].device)
    }
}

spec fn awaits_the_new(
  earlier: Map<TransferId, Attempt>,
  awaited: Map<TransferId, Attempt>,
  before: [Entry],
  after: [Entry],
) -> Bool {
  every id: TransferId {
    awaited.has(id) == (earlier.has(id) or before.size <= Int(id) < after.size)
  }
}

// A stage or the closing, as it began. Its transfers are numbered in a row.
spec data Begun { tick: Int, first_transfer: Int, size: Int }

spec fn beginning<W: Wire + Owned>(actions: [Action], bus: Bus<W>) -> Begun {
  Begun { tick: bus.now(), first_transfer: bus.transfers().size, size: actions.size }
}

spec fn actions_of(stage: Stage?) -> [Action] {
  if stage is some(:requests(actions)) { actions } else { [] }
}

// Whether each request became a transfer for its device, in order.
spec fn Begun.has_queued(self, actions: [Action], transfers: [Entry]) -> Bool {
  @size == actions.size and every n, action in actions {
    transfers.get(@first_transfer + n) is some(entry) and entry.device == action.0
  }
}

// Whether a transfer is one of these, and hasn't completed.
spec fn Begun.lacks(self, id: TransferId, transfers: [Entry]) -> Bool {
  @first_transfer <= Int(id) < @first_transfer + @size
    and transfers.get(Int(id))?.outcome is not some(:completed)
}

spec fn Begun.is_complete(self, actions: [Action], transfers: [Entry]) -> Bool {
  @has_queued(actions, transfers) and every id: TransferId { not @lacks(id, transfers) }
}

// Whether the stages that it counts as finished really are, by the bus's ledger and clock.
spec fn Run.counts_truly(self, transfers: [Entry], now: Int) -> Bool {
  every n in 0..@finished_stages {
    @procedure.stages.get(n) is some(stage) and @begun.get(n) is some(begun) and match stage {
      :requests(actions) => begun.is_complete(actions, transfers)
      :pause(ticks) => now >= begun.tick + ticks
    }
  }
}

// Whether these requests are the latest to have begun, and it waits for all that haven't completed.
spec fn Run.is_watching(self, actions: [Action], transfers: [Entry]) -> Bool {
  @begun.size == @finished_stages + 1
    and @begun[@finished_stages].has_queued(actions, transfers)
    and (@has_lost_request or every id: TransferId {
      if @begun[@finished_stages].lacks(id, transfers) { @awaited.has(id) }
    })
}

pub spec fn Run.is_on_course(self, transfers: [Entry], now: Int) -> Bool {
  @counts_truly(transfers, now) and match @phase {
    :waiting => @begun.is_empty()
    :in_stage => @is_watching(actions_of(@procedure.stages.get(@finished_stages)), transfers)
      and @begun[@finished_stages].tick == @stage_began
    :closing | :ended => @has_stopped()
      or (@finished_stages == @procedure.stages.size
        and @is_watching(@procedure.closing, transfers))
  }
}

// Whether it names a device and hasn't stopped.
pub spec fn Run.relies_on(self, device: DeviceId) -> Bool {
  not @has_stopped() and @devices.has(device)
}

pub spec fn Run.has_what_it_needs<W: Wire + Owned>(self, bus: Bus<W>) -> Bool {
  every device: DeviceId {
    if @relies_on(device) { bus.is_present(device) }
  }
}

// Whether every stage really finished, and every closing request's transfer completed.
pub spec fn Run.was_carried_out(self, transfers: [Entry], now: Int) -> Bool {
  @finished_stages == @procedure.stages.size
    and @counts_truly(transfers, now)
    and @begun.get(@finished_stages) is some(closing)
    and closing.is_complete(@procedure.closing, transfers)
}
