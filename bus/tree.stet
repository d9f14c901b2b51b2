// The tree of hubs: the walk that admits newcomers, and the removal of a branch.

part of benchbus

// A device's place in the tree. The root hub has no socket. A refused device keeps its place and
// its address until it's pulled out, since it may still answer to it.
type Node { socket: Socket? = none, driver: Size? = none, children: List<Address?> = [] }

fn Bus.node(self, id: DeviceId) -> read Node? {
  if @devices.get(id) is none { none } else { @tree[id.address] }
}

// Even if the socket looks as it did, its device may have been swapped, so it's never kept.
fn Bus.handle_change(edit self, socket: Socket) {
  claim @only_replugged(old self)

  edit hub = @tree[holder(@devices, socket.hub).address]

  // A refused hub has no ports that the bus uses, and another may have more than it describes.
  if socket.port >= hub.children.size { return }

  if hub.children[socket.port].take() is some(departed) { @remove_branch(departed) }
  @discover(socket)
}

// Walks the tree from a socket down, depth first, and admits each device that it finds.
fn Bus.discover(edit self, top: Socket) {
  claim @only_replugged(old self)

  @unvisited.push(top)
  while @unvisited.pop() is some(socket) {
    invariant @only_replugged(old self)

    id = @admit(socket) else continue
    for port in reverse 0..@tree[id.address].children.size {
      @unvisited.push(Socket { hub: id.address, port: u8(port) })
    }
  }
}

// Addresses the device in a socket, reads its description and binds its driver. Returns none if the
// socket is empty.
fn Bus.admit(edit self, socket: Socket) -> DeviceId? {
  claim @only_replugged(old self)

  // A newcomer has an id that nobody has had, and no work.
  claim if result is some(id) {
    (old @devices).get(id) is none
      and not (old @devices).has_departed(id)
      and @devices.get(id) is some(device)
      and device.queue.is_empty()
  }

  // It's reported once. If it's refused it has no description, and so can't be given work.
  spec start = (old self).history().size
  claim if result is some(id) {
    @history().size == start + 1 and match @history()[start] {
      :attached(whose) => whose == id and @directory.get(id) is not none
      :refused(whose, _) => whose == id and @directory.get(id) is none
      else => false
    }
  } else {
    @history().size == start
  }

  if not @ledger.assign(edit @bench, socket, @devices.next_address()) { return none }
  id = @devices.add(() => Device {})
  if id.address == @tree.size {
    @tree.push(Node {})
    @schedule.make_room(id.address)
  }

  @tree[id.address].socket = socket
  @tree[socket.hub].children[socket.port] = id.address

  described = @read_description(id) catch refusal {
    @events.push(:refused(id, refusal))
    return id
  }

  if described.function is :hub(port_count) {
    @tree[id.address].children.grow_to(port_count, none)
  } else if drivers.best(@drivers, described) is some(driver) {
    @tree[id.address].driver = driver
    @devices.record_at(id.address).shortcut = @drivers[driver].shortcut(described)
  }

  @directory.put(id, described)
  @events.push(:attached(id))
  id
}

fn Bus.read_description(edit self, id: DeviceId) -> Description fails Refusal {
  bytes = @bench.describe(id.address) else fail :no_answer
  description.parse(bytes) catch problem { fail :malformed(problem) }
}

// Removes a device and everything beneath it, deepest first. It looks at nothing outside the
// branch.
fn Bus.remove_branch(edit self, top: Address) {
  claim @only_replugged(old self)

  // A device goes just if it's the top one, or its hub goes.
  claim every address: Address {
    is_vacated(old @devices, @devices, address)
      == (address == top or any hub: Address {
        is_vacated(old @devices, @devices, hub) and is_child(old @tree, hub, address)
      })
  }

  list_branch(@tree, top, edit @branch)
  spec listed = @branch
  while @branch.pop() is some(address) {
    invariant @only_replugged(old self) and @branch.is_prefix_of(listed)
    invariant every n in @branch.size..listed.size { is_vacated(old @devices, @devices, listed[n]) }
    invariant every other: Address {
      @devices.id_at(other) == (old @devices).id_at(other)
        or (@devices.id_at(other) is none and listed.has(other))
    }

    @remove(holder(@devices, address))
  }
}

// Lists a device and everything beneath it, each after its hub.
fn list_branch(tree: [Node], top: Address, edit branch: List<Address>) {
  claim descends_from(tree, top, branch) and has_children_of_first(tree, branch, branch.size)

  branch.clear()
  branch.push(top)
  var at = 0
  while at < branch.size {
    // The devices before `at` have had their children listed.
    invariant descends_from(tree, top, branch) and has_children_of_first(tree, branch, at)

    hub = branch[at]
    for port, child in tree[hub].children {
      invariant every earlier in 0..port {
        if tree[hub].children[earlier] is some(address) { branch.has(address) }
      }

      if child is some(address) { branch.push(address) }
    }

    at += 1
  }
}

// Leaves a device's records as new, for the next holder of its address.
fn Bus.remove(edit self, id: DeviceId) {
  // Every transfer in its queue is cancelled, in order, and then it's reported as removed.
  spec queued = pending_at(old @devices, id.address)
  spec start = (old self).history().size
  claim @history().size == start + queued.size + 1 and (old self).history().is_prefix_of(@history())
  claim every n, transfer in queued { is_cancellation(@history()[start + n], id, transfer.id) }
  claim @history()[start + queued.size] == :removed(id) and @devices.has_departed(id)

  // Every other device stays as it was.
  claim @only_replugged(old self)
  claim @devices.id_at(id.address) is none
    and @devices.same_holders_except(old @devices, id.address)
  claim every other: DeviceId {
    other == id or identical(@devices.get(other), (old @devices).get(other))
  }

  edit device = @device(id)
  device.shortcut = Shortcut.empty()
  if not device.queue.is_empty() { @schedule.cancel(id.address) }
  loop {
    spec done = @events.history().size - start

    // There's one new event for each transfer that has been cancelled so far.
    invariant (old self).history().is_prefix_of(@events.history()) and done <= queued.size
    invariant device.queue.pending() == queued[done..]
    invariant device.queue.matches(@ledger.line(id.address))
      and @ledger.is_after_work_at(old @ledger, id.address)
    invariant is_reported(@events.history(), @ledger) and @pending_count == @ledger.open_count()
    invariant every entry in @ledger.entries() {
      if entry.is_cancelled() {
        entry.device == id or (old @devices).has_departed(entry.device)
      }
    }

    invariant every n in 0..done {
      is_cancellation(@events.history()[start + n], id, queued[n].id)
    }

    spec before = @ledger
    ending = device.queue.cancel_first(edit @ledger, id.address) else break
    proof one_to_report(@events.history(), before, @ledger, id, ending)
    @pending_count -= 1
    @events.push(:ended(id, ending.transfer, ending.outcome))
  }

  @tree[id.address].driver = none
  @tree[id.address].children.clear()
  @directory.clear(id.address)
  _ = @devices.remove(id)
  @events.push(:removed(id))
}
