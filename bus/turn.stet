// One device's turn, in which the bus collects its result and starts its next transfer.

part of benchbus

// Tries the quick way first, in which one call on the wire completes a transfer and starts the
// next, and otherwise takes the general way. Returns how long the device should then be left alone,
// or none if it has no more work.
inline fn take_turn<W: Wire>(
  edit devices: Addresses<Device>,
  edit wire: W,
  edit ledger: Ledger,
  address: Address,
  edit events: Inbox<Event>,
) -> Positive32? {
  proved require is_accounted_for(devices, ledger) and is_reported(events.history(), ledger)
  claim (result is not none) == has_work(devices, address)
  claim if has_work(old devices, address) {
    turns_left(devices, address) < turns_left(old devices, address)
  }

  claim only_queue_changed(old devices, devices, address) and is_accounted_for(devices, ledger)
  claim is_reported(events.history(), ledger)
    and only_endings_added(old events, old ledger, events, ledger)

  id = holder(devices, address)
  edit work = devices.record_at(address).queue
  if work.start_next(edit wire, edit ledger, address) is some((transfer, ticks)) {
    proof one_to_report(events.history(), old ledger, ledger, id, Ending {
      transfer,
      outcome: :completed,
    })

    events.push(:ended(id, transfer, :completed))
    return ticks
  }

  proof nothing_to_report(events.history(), old ledger, ledger, address)
  take_general_turn(edit work, edit wire, edit ledger, id, edit events)
}

// Takes the same turn with separate calls to collect and start, whatever state the queue is in.
fn take_general_turn<W: Wire>(
  edit work: Queue,
  edit wire: W,
  edit ledger: Ledger,
  id: DeviceId,
  edit events: Inbox<Event>,
) -> Positive32? {
  proved require work.matches(ledger.line(id.address)) and ledger.is_holder(id)
  proved require is_reported(events.history(), ledger)
  claim (result is none) == work.is_empty()
  claim (old work).is_empty() or work.turns_left() < (old work).turns_left()
  claim work.matches(ledger.line(id.address)) and ledger.is_after_work_at(old ledger, id.address)
  claim is_reported(events.history(), ledger)
    and only_endings_added(old events, old ledger, events, ledger)

  if work.collect(edit wire, edit ledger, id.address) is some(ending) {
    // Each ending in the ledger is matched by one event.
    proof one_to_report(events.history(), old ledger, ledger, id, ending)
    events.push(:ended(id, ending.transfer, ending.outcome))
  } else {
    proof nothing_to_report(events.history(), old ledger, ledger, id.address)
  }

  spec collected = ledger
  started = work.start(edit wire, edit ledger, id.address)
  if started is :failed(ending) {
    proof one_to_report(events.history(), collected, ledger, id, ending)
    events.push(:ended(id, ending.transfer, ending.outcome))
  } else {
    proof nothing_to_report(events.history(), collected, ledger, id.address)
  }

  if started is :working(ticks) { ticks } else if work.is_empty() { none } else { 1 }
}
