import benchbus { Bus, DeviceId, Event }
import ../bench { Bench }
import ../description { Positive32 }
import ../protocol { Address, Command, FinalReply, RootHub, Socket, StartReply, Wire }

pub fn drain<W: Wire + Owned>(edit bus: Bus<W>) -> List<Event> {
  var events = List<Event>()
  while bus.next_event() is some(event) { events.push(event) }
  events
}

pub fn by_serial<W: Wire + Owned>(bus: Bus<W>, serial: u32) -> DeviceId {
  bus.find(device => device.serial == serial)
}

// A wire that passes every call on, and notes each command that it's given.
pub data Relay { bench: Bench, commands: List<Command> = [] }

pub Relay is Wire {
  fn reset(edit self) -> RootHub { @bench.reset() }
  fn tick(edit self) { @bench.tick() }
  fn next_change(edit self) -> Socket? { @bench.next_change() }
  fn assign(edit self, socket: Socket, address: Address) -> Bool { @bench.assign(socket, address) }
  fn describe(edit self, address: Address) -> List<u8>? { @bench.describe(address) }
  fn collect(edit self, address: Address) -> FinalReply? { @bench.collect(address) }

  fn start(edit self, address: Address, command: Command) -> StartReply? {
    @commands.push(command)
    @bench.start(address, command)
  }

  fn start_next(edit self, address: Address, command: Command) -> Positive32? {
    @commands.push(command)
    @bench.start_next(address, command)
  }
}
