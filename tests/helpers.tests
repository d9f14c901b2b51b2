import benchbus { Bus, DeviceId, Event }
import ../protocol { Wire }

pub fn drain<W: Wire + Owned>(edit bus: Bus<W>) -> List<Event> {
  var events = List<Event>()
  while bus.next_event() is some(event) { events.push(event) }
  events
}

pub fn by_serial<W: Wire + Owned>(bus: Bus<W>, serial: u32) -> DeviceId {
  bus.find(device => device.serial == serial)
}
