// What a runner and its procedures ask of a bus, beyond its public calls. None of these changes it.

part of benchbus

// Fails as `submit` would, or returns the command that it would queue. It never queues anything.
internal fn Bus.preview_command(self, id: DeviceId, request: Request) -> Command
    fails Unavailable | Rejection {
  claim if @command_for(id, request) is some(command) {
    succeeds and result == command
  } else {
    fails
  }

  _ = @look_up(id)
  @ask_driver(id, request)
}

// No earlier bus that had a device gave its root hub this id.
internal fn Bus.root_hub(self) -> DeviceId { holder(@devices, root_address) }

internal inline fn Bus.unread(self) -> [Event] {
  claim result == @history()[@read_count()..]

  @events.unread()
}

internal fn Bus.is_present(self, id: DeviceId) -> Bool { @devices.get(id) is not none }

internal fn Bus.has_pending(self, id: DeviceId) -> Bool {
  claim result or every entry in @transfers() { entry.device != id or entry.outcome is not none }

  @devices.get(id) is some(device) and not device.queue.is_empty()
}

// Whether a transfer failed before its device began any of it. Only a device's latest is
// remembered.
internal fn Bus.was_turned_away(self, id: DeviceId, transfer: TransferId) -> Bool {
  claim if result {
    @transfers().get(Int(transfer)) is some(entry) and entry.was_turned_away
  }

  @devices.get(id) is some(device) and device.queue.turned_away == transfer
}
