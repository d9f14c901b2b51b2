// The terms in which the bus's claims are written.

part of benchbus

spec fn has_work(devices: Addresses<Device>, address: Address) -> Bool {
  devices.records().get(address) is some(device) and not device.queue.is_empty()
}

spec fn Device.is_blank(self) -> Bool { @queue.is_empty() and @shortcut == Shortcut.empty() }

spec fn are_vacancies_blank(devices: Addresses<Device>) -> Bool {
  every address: Address {
    if devices.records().get(address) is some(device) and devices.id_at(address) is none {
      device.is_blank()
    }
  }
}
