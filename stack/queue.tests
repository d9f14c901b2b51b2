import ../protocol { FinalReply, RootHub, Socket, StartReply }

// A wire that gives the same replies every time, and notes each command's argument.
type Scripted { start_reply: StartReply?, final_reply: FinalReply?, sent: List<u32> = [] }

Scripted is Wire {
  fn reset(edit self) -> RootHub { RootHub { port_count: 0, assigned_count: 0 } }
  fn tick(edit self) {}
  fn next_change(edit self) -> Socket? { none }
  fn assign(edit self, _socket: Socket, _address: Address) -> Bool { false }
  fn describe(edit self, _address: Address) -> List<u8>? { none }
  fn collect(edit self, _address: Address) -> FinalReply? { @final_reply }

  fn start(edit self, _address: Address, command: Command) -> StartReply? {
    @sent.push(command.argument)
    @start_reply
  }
}

fn two_doses() -> Queue {
  var queue = Queue()
  for n in 0..2 {
    queue.push(Transfer { id: TransferId(n), command: Command { opcode: :dose, argument: u32(n) } })
  }

  queue
}

fn cancel_all(take queue: Queue) -> List<Ending> {
  var rest = take queue, ledger = Ledger(), endings = List<Ending>()
  while rest.cancel_first(edit ledger, 1) is some(cancelled) { endings.push(cancelled) }
  expect rest.is_empty() and rest.ring.size <= largest_spare_ring
  endings
}

fn ending(id: Int, outcome: Outcome) -> Ending { Ending { transfer: TransferId(id), outcome } }

test "transfers go one at a time, in order" {
  var queue = two_doses(), ledger = Ledger()
  var wire = Scripted { start_reply: :working(9), final_reply: :done }
  for n in 0..2 {
    expect queue.start(edit wire, edit ledger, 1) == :working(9)
      and queue.start(edit wire, edit ledger, 1) == :nothing
    expect queue.collect(edit wire, edit ledger, 1) == ending(n, :completed)
  }

  expect wire.sent == [0, 1] and queue.is_empty()
}

test "a transfer whose start gets a fault fails, and the next is left waiting" {
  var queue = two_doses(), ledger = Ledger()
  var wire = Scripted { start_reply: :fault(:empty), final_reply: none }
  expect queue.start(edit wire, edit ledger, 1) == :failed(ending(0, :failed(:empty)))
  expect wire.sent == [0] and not queue.is_empty()
}

test "a transfer only counts as turned away if the device itself wouldn't start it" {
  fault = each(protocol.Fault.all)
  is_started = each(false, true)
  var queue = two_doses(), ledger = Ledger()
  var wire = Scripted { start_reply: :fault(fault), final_reply: :fault(fault) }
  if is_started { wire.start_reply = :working(9) }
  _ = queue.start(edit wire, edit ledger, 1)
  if is_started {
    expect queue.collect(edit wire, edit ledger, 1) == ending(0, :failed(fault))
  }

  expect queue.turned_away == if is_started or fault is :no_answer { none } else { TransferId(0) }
}

test "a transfer that meets silence is never sent again, and fails on its next turn" {
  is_started = each(false, true)
  var queue = two_doses(), ledger = Ledger()
  var wire = Scripted { start_reply: none, final_reply: none }
  if is_started { wire.start_reply = :working(9) }
  expect queue.start(edit wire, edit ledger, 1) == if is_started { :working(9) } else { :nothing }
  if is_started { expect queue.collect(edit wire, edit ledger, 1) is none }

  expect queue.start(edit wire, edit ledger, 1) == :nothing and not queue.is_empty()
  expect queue.collect(edit wire, edit ledger, 1) == ending(0, :failed(:no_answer))
    and wire.sent == [0]
  expect queue.turned_away is none
}

test "cancelling says which transfer may have reached the device" {
  var queue = two_doses(), ledger = Ledger()
  var wire = Scripted { start_reply: none, final_reply: none }
  if each(false, true) { wire.start_reply = :working(9) }
  expect cancel_all(two_doses()) == [ending(0, :cancelled(:unsent)), ending(1, :cancelled(:unsent))]

  _ = queue.start(edit wire, edit ledger, 1)
  expect cancel_all(queue) == [ending(0, :cancelled(:in_flight)), ending(1, :cancelled(:unsent))]
}

test "a queue keeps its order as it grows, wherever in the ring it had got to" {
  done = each(0..9)
  waiting = each(4, 5, 9, 100)
  var queue = Queue(), ledger = Ledger()
  for n in 0..done + waiting {
    queue.push(Transfer { ..filler, id: TransferId(n) })
    if n < done { _ = queue.cancel_first(edit ledger, 1) }
  }

  expect cancel_all(queue) == List.filled_by(waiting, n => ending(done + n, :cancelled(:unsent)))
}
