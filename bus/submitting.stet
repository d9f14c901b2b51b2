// How a request becomes a transfer in its device's queue.

part of benchbus

// Returns the device that a request is for. These two failures come ahead of any other.
inline fn Bus.look_up(self, id: DeviceId) -> read Device fails Unavailable {
  if id.bench_number != @devices.bench_number { fail :other_bench }
  @devices.get(id) else fail :departed
}

fn Bus.submit_by_driver(edit self, id: DeviceId, request: Request) -> TransferId
    fails Unavailable | Rejection {
  proved require @devices.get(id) is not none
  claim if (old self).command_for(id, request) is some(command) {
    succeeds and @has_accepted(old self, id, command, result)
  } else {
    fails and identical(self, old self)
  }

  @enqueue(id, @ask_driver(id, request))
}

inline fn Bus.ask_driver(self, id: DeviceId, request: Request) -> Command
    fails Unavailable | Rejection {
  driver = @tree[id.address].driver else fail Unavailable.no_driver
  described = @directory.get(id) else panic("a device with a driver has a description")
  @drivers[driver].translate(described, request)
}

inline fn Bus.enqueue(edit self, id: DeviceId, command: Command) -> TransferId {
  claim @has_accepted(old self, id, command, result)

  transfer = Transfer { id: TransferId(@accepted_count), command }
  edit work = @device(id).queue
  if work.is_empty() { @schedule.book(id.address, 1) }
  work.push(transfer)
  @ledger.accept(id, transfer)
  proof accepting_reports_nothing(@events.history(), old @ledger, @ledger)
  @accepted_count += 1
  @pending_count += 1
  transfer.id
}
