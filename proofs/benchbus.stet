// The terms in which the bus's claims are written.

part of benchbus

// The number in every id that the bus gives out.
pub spec fn Bus.bench_number(self) -> Int { @devices.bench_number }

// Every event so far, in order, whether or not it has been read.
pub spec fn Bus.history(self) -> [Event] { @events.history() }

// How many of those `next_event` has returned.
pub spec fn Bus.read_count(self) -> Int { @events.delivered() }

// Every transfer that has been accepted, in order of id.
internal spec fn Bus.transfers(self) -> [Entry] { @ledger.entries() }

// The command that a device's best driver makes of a request. It's none if the device has gone, was
// refused or has no driver, or if the driver rejects the request.
pub spec fn Bus.command_for(self, id: DeviceId, request: Request) -> Command? {
  if @devices.get(id) is none { return none }
  described = try @directory.get(id)
  driver = try driver_for(@drivers, described)
  @drivers[driver].translate(described, request) catch _ { none }
}

// Whether the bus has taken on just one more transfer, which has a new id and hasn't been sent.
pub spec fn Bus.has_accepted(
  self,
  earlier: Bus<W>,
  device: DeviceId,
  command: Command,
  transfer: TransferId,
) -> Bool {
  Int(transfer) == earlier.accepted_count
    and @ledger.entries() == earlier.ledger.entries() + [Entry { device, command }]
    and @history() == earlier.history()
    and @has_same_devices(earlier)
}

// Whether no time has passed, no device has come or gone, and each takes the same requests.
spec fn Bus.has_same_devices(self, earlier: Bus<W>) -> Bool {
  @now() == earlier.now()
    and identical(@drivers, earlier.drivers)
    and identical(@directory, earlier.directory)
    and every id: DeviceId { @is_present(id) == earlier.is_present(id) }
}

// Whether all that has happened since is that transfers were accepted.
internal spec fn Bus.has_only_accepted(self, earlier: Bus<W>) -> Bool {
  @has_same_devices(earlier)
    and @history() == earlier.history()
    and @read_count() == earlier.read_count()
    and earlier.transfers().is_prefix_of(@transfers())
}

// Whether each device that has gone since has a new `removed` event.
internal spec fn Bus.has_reported_removals(self, earlier: Bus<W>) -> Bool {
  every id: DeviceId {
    if earlier.is_present(id) and not @is_present(id) {
      any n in earlier.history().size..@history().size { @history()[n] == :removed(id) }
    }
  }
}

spec fn driver_for(all: [Driver], described: Description) -> Size? {
  if described.function is :hub(_) { none } else { drivers.best(all, described) }
}

spec fn are_bound(
  all: [Driver],
  devices: Addresses<Device>,
  tree: [Node],
  directory: Directory,
) -> Bool {
  (every id: DeviceId { devices.get(id) is not none or directory.get(id) is none })
    and (every address: Address {
      driver = tree.get(address)?.driver
      shortcut = devices.records().get(address)?.shortcut else Shortcut.empty()
      if devices.id_at(address) is some(id) and directory.get(id) is some(described) {
        driver == driver_for(all, described)
          and if driver is some(chosen) {
            chosen < all.size and shortcut == all[chosen].shortcut(described)
          } else {
            shortcut == Shortcut.empty()
          }
      } else {
        driver is none and shortcut == Shortcut.empty()
      }
    })
}

spec fn is_cancellation(event: Event, device: DeviceId, transfer: TransferId) -> Bool {
  event is :ended(whose, which, :cancelled(_)) and whose == device and which == transfer
}

spec fn pending_at(devices: Addresses<Device>, address: Address) -> [Transfer] {
  if devices.records().get(address) is some(device) { device.queue.pending() } else { [] }
}

spec fn has_work(devices: Addresses<Device>, address: Address) -> Bool {
  devices.records().get(address) is some(device) and not device.queue.is_empty()
}

spec fn Device.is_blank(self) -> Bool { @queue.is_empty() and @shortcut == Shortcut.empty() }

spec fn are_vacancies_blank(devices: Addresses<Device>) -> Bool {
  every address: Address {
    if devices.records().get(address) is some(device) and devices.id_at(address) is none {
      device.is_blank()
    }
  }
}

// Whether each address has the holder that the wire last gave it to, and the queue that the ledger
// has for it.
spec fn is_accounted_for(devices: Addresses<Device>, ledger: Ledger) -> Bool {
  devices.bench_number == ledger.bench_number()
    and devices.arrivals == ledger.arrivals()
    and (every address: Address {
      if devices.id_at(address) is some(id) { ledger.is_holder(id) }
    })
    and every address: Address {
      if devices.records().get(address) is some(device) {
        device.queue.matches(ledger.line(address))
      } else {
        ledger.line(address).waiting.is_empty()
      }
    }
}

// How many `ended` events the transfer with this number has.
pub spec fn ending_count(history: [Event], transfer: Int) -> Int {
  history.count(event => event is :ended(_, which, _) and Int(which) == transfer)
}

// Whether the `ended` events are just the ledger's outcomes, once each.
spec fn is_reported(history: [Event], ledger: Ledger) -> Bool {
  (every n, entry in ledger.entries() {
    ending_count(history, n) == Int(entry.outcome is not none)
  })
    and every event in history {
      if event is :ended(device, transfer, outcome) {
        ledger.entries().get(Int(transfer)) is some(entry)
          and entry.device == device
          and entry.outcome == outcome
      }
    }
}

// Whether there's one more event for each transfer that has ended since, and no other change. None
// of those was cancelled.
spec fn only_endings_added(
  events_before: Inbox<Event>,
  before: Ledger,
  events: Inbox<Event>,
  ledger: Ledger,
) -> Bool {
  events_before.history().is_prefix_of(events.history())
    and events.delivered() == events_before.delivered()
    and events.history().size - events_before.history().size
      == before.open_count() - ledger.open_count()
    and ledger.has_same_transfers(before)
    and every n, entry in ledger.entries() {
      entry.is_cancelled() == before.entries()[n].is_cancelled()
    }
}

spec fn only_queue_changed(
  before: Addresses<Device>,
  after: Addresses<Device>,
  changed: Address,
) -> Bool {
  after.records().size == before.records().size
    and after.id_at(changed) is not none
    and (every address: Address { after.id_at(address) == before.id_at(address) })
    and every address, device in after.records() {
      was = before.records()[address]
      device.shortcut == was.shortcut and (address == changed or identical(device.queue, was.queue))
    }
}

spec fn none_came_back(before: Addresses<Device>, after: Addresses<Device>) -> Bool {
  every id: DeviceId {
    if before.has_departed(id) { after.has_departed(id) }
  }
}

spec fn Bus.comes_after(self, earlier: Bus<W>) -> Bool {
  earlier.history().is_prefix_of(@history())
    and @read_count() == earlier.read_count()
    and @bench_number() == earlier.bench_number()
    and @ledger.extends(earlier.ledger)
    and none_came_back(earlier.devices, @devices)
}

// Whether devices have only come and gone, and those that stayed have the same work and turns.
spec fn Bus.only_replugged(self, earlier: Bus<W>) -> Bool {
  @comes_after(earlier)
    and @has_reported_removals(earlier)
    and @schedule.now == earlier.schedule.now
    and every id: DeviceId {
      if earlier.devices.get(id) is not none and not @devices.has_departed(id) {
        identical(@devices.get(id), earlier.devices.get(id))
          and @schedule.due(id.address) == earlier.schedule.due(id.address)
      }
    }
}

spec fn is_vacated(before: Addresses<Device>, after: Addresses<Device>, address: Address) -> Bool {
  before.id_at(address) is not none and after.id_at(address) is none
}

spec fn is_child(tree: [Node], hub: Address, address: Address) -> Bool {
  tree.get(hub) is some(node) and any child in node.children { child == address }
}

// Whether a list starts with the top of a branch, and has the hub of each other device before it.
spec fn descends_from(tree: [Node], top: Address, branch: [Address]) -> Bool {
  branch.first() == top and every n in 1..branch.size {
    any earlier in 0..n { is_child(tree, branch[earlier], branch[n]) }
  }
}

// Whether a list has everything that's plugged straight into its first few devices.
spec fn has_children_of_first(tree: [Node], branch: [Address], count: Int) -> Bool {
  0 <= count <= branch.size and every n in 0..count {
    every address: Address {
      if is_child(tree, branch[n], address) { branch.has(address) }
    }
  }
}

spec fn turns_left(devices: Addresses<Device>, address: Address) -> Int {
  if devices.records().get(address) is some(device) { device.queue.turns_left() } else { 0 }
}

// Whether each device has either had this tick's turn and got further, or is as it was.
spec fn has_progressed(
  before: Addresses<Device>,
  booked: Schedule,
  after: Addresses<Device>,
  schedule: Schedule,
) -> Bool {
  after.arrivals == before.arrivals and every address: Address {
    had_turn = booked.due(address) == schedule.now and schedule.due(address) != schedule.now
    after.id_at(address) == before.id_at(address)
      and if had_turn {
        turns_left(after, address) < turns_left(before, address)
      } else {
        identical(after.records().get(address), before.records().get(address))
          and schedule.due(address) == booked.due(address)
      }
  }
}

proof fn accepting_reports_nothing(history: [Event], before: Ledger, after: Ledger) {
  require is_reported(history, before), after.entries().size == before.entries().size + 1
  require before.entries().is_prefix_of(after.entries()),
    after.entries()[before.entries().size].outcome is none
  claim is_reported(history, after)
}

proof fn nothing_to_report(history: [Event], before: Ledger, after: Ledger, address: Address) {
  require is_reported(history, before), after.follows(before, address, none)
  claim is_reported(history, after)
}

proof fn one_to_report(
  history: [Event],
  before: Ledger,
  after: Ledger,
  id: DeviceId,
  ending: Ending,
) {
  require is_reported(history, before),
    after.follows(before, id.address, ending),
    before.is_holder(id)
  claim is_reported(history + [Event.ended(id, ending.transfer, ending.outcome)], after)
}

proof fn each_has_ended(history: [Event], ledger: Ledger) {
  require is_reported(history, ledger), ledger.open_count() <= 0
  claim every transfer in 0..ledger.entries().size { ending_count(history, transfer) == 1 }
}
