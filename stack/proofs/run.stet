// The terms in which a procedure's claims are written.

part of run

pub spec fn Run.holds(self, device: DeviceId) -> Bool {
  any n, named in @devices { n < @held_count and named == device }
}

// Whether each pending transfer for a device that it holds is its own. The ledger lets no command
// go out but a pending transfer's.
pub spec fn Run.is_undisturbed(self, transfers: [Entry]) -> Bool {
  every id: TransferId {
    if transfers.get(Int(id)) is some(entry) and entry.outcome is none and @holds(entry.device) {
      @awaited.has(id)
    }
  }
}

// Whether it has only added transfers, for devices that it holds, and waits for just those besides.
spec fn Run.has_queued<W: Wire + Owned>(self, earlier: Run, before: Bus<W>, after: Bus<W>) -> Bool {
  after.has_only_accepted(before)
    and awaits_the_new(earlier.awaited, @awaited, before.transfers(), after.transfers())
    and every n in before.transfers().size..after.transfers().size {
      @holds(after.transfers()[n].device)
    }
}

spec fn awaits_the_new(
  earlier: Set<TransferId>,
  awaited: Set<TransferId>,
  before: [Entry],
  after: [Entry],
) -> Bool {
  every id: TransferId {
    awaited.has(id) == (earlier.has(id) or before.size <= Int(id) < after.size)
  }
}
