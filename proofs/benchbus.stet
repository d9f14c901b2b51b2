// The terms in which the bus's claims are written.

part of benchbus

// Every event so far, in order, whether or not it has been read.
pub spec fn Bus.history(self) -> [Event] { @events.history() }

// How many of those `next_event` has returned.
pub spec fn Bus.read_count(self) -> Int { @events.delivered() }

spec fn is_cancellation(event: Event, device: DeviceId, transfer: TransferId) -> Bool {
  event is :ended(whose, which, :cancelled(_)) and whose == device and which == transfer
}

spec fn pending_at(devices: Addresses<Device>, address: Address) -> [Transfer] {
  if devices.records().get(address) is some(device) { device.queue.pending() } else { [] }
}

spec fn has_work(devices: Addresses<Device>, address: Address) -> Bool {
  devices.records().get(address) is some(device) and not device.queue.is_empty()
}

spec fn Device.is_blank(self) -> Bool { @queue.is_empty() and @shortcut == Shortcut.empty() }

spec fn are_vacancies_blank(devices: Addresses<Device>) -> Bool {
  every address: Address {
    if devices.records().get(address) is some(device) and devices.id_at(address) is none {
      device.is_blank()
    }
  }
}

// Whether each address has the holder that the wire last gave it to, and the queue that the ledger
// has for it.
spec fn is_accounted_for(devices: Addresses<Device>, ledger: Ledger) -> Bool {
  devices.arrivals == ledger.arrivals()
    and (every address: Address {
      if devices.id_at(address) is some(id) { ledger.is_holder(id) }
    })
    and every address: Address {
      if devices.records().get(address) is some(device) {
        device.queue.matches(ledger.line(address))
      } else {
        ledger.line(address).waiting.is_empty()
      }
    }
}
