// A timing wheel that says whose turn it is on each tick, so that a device that's idle or busy
// costs next to nothing. Each tick of the coming lap has a ring of linked turns, so booking or
// cancelling one takes a few stores. Turns that are further off wait on a second wheel, where each
// is looked at once a lap.

import ../description { Positive32 }
import ../protocol { Address }

const lap_ticks = 256

// The links begin with the heads of the near wheel's rings, and then those of the far wheel's.
// After them comes one for each address.
const first_far_head = lap_ticks
const first_turn = 2 * lap_ticks

type Link { next: u32, previous: u32 }
type Links = List<Link> where first_turn <= it.size <= 1 << 32

pub type Schedule {
  links: Links,
  far_due: List<Int> = [],  // By address, for the turns on the far wheel.
  pub readonly now: Int where it >= 0 = 0,
}

pub fn Schedule.new() -> Schedule { Schedule { links: List.filled_by(first_turn, empty_ring) } }

// An address needs room before its first turn is booked.
pub fn Schedule.make_room(edit self, address: Address) {
  @links.grow_to(first_turn + Int(address) + 1, empty_ring(0))
}

// An address may have only one turn booked at a time.
pub inline fn Schedule.book(edit self, address: Address, ticks_from_now: Positive32) {
  book_in(edit @links, edit @far_due, @now, address, ticks_from_now)
}

// The address has to have a turn booked.
pub fn Schedule.cancel(edit self, address: Address) {
  unlink(edit @links, first_turn + Int(address))
}

// Moves on one tick, and gives the turns that are due, in the order they were booked. Each returns
// how long it is until that address's next turn, if it wants one.
pub inline fn Schedule.advance(edit self, take_turn: fn(Address) -> Positive32?) {
  @now += 1
  now = @now
  @bring_near(now + lap_ticks - 1)

  edit links = @links[..]
  head = now % lap_ticks
  var at = Int(links[head].next)
  links[head] = empty_ring(head)
  while at >= first_turn {
    address = Address(at - first_turn)
    at = links[at].next
    if take_turn(address) is some(ticks) { book_in(edit links, edit @far_due, now, address, ticks) }
  }
}

// Moves a tick's turns to the near wheel. That's done before any other turn can be booked there for
// that tick, so they keep their order.
inline fn Schedule.bring_near(edit self, due: Int) {
  var at = Int(@links[first_far_head + due % lap_ticks].next)
  while at >= first_turn {
    next = @links[at].next
    if @far_due[at - first_turn] == due {
      unlink(edit @links, at)
      append(edit @links, due % lap_ticks, at)
    }

    at = next
  }
}

inline fn book_in(
  edit links: [Link],
  edit far_due: List<Int>,
  now: Int,
  address: Address,
  ticks: Positive32,
) {
  var head = (now % lap_ticks + ticks) % lap_ticks
  if ticks >= lap_ticks {
    note_due(edit far_due, address, now + ticks)
    head += first_far_head
  }

  append(edit links, head, first_turn + Int(address))
}

fn note_due(edit far_due: List<Int>, address: Address, due: Int) {
  far_due.grow_to(Int(address) + 1, 0)
  far_due[address] = due
}

fn empty_ring(head: Int) -> Link { Link { next: u32(head), previous: u32(head) } }

inline fn append(edit links: [Link], head: Int, turn: Int) {
  last = links[head].previous
  links[turn] = Link { next: u32(head), previous: last }
  links[last].next = u32(turn)
  links[head].previous = u32(turn)
}

fn unlink(edit links: [Link], turn: Int) {
  Link { next, previous } = links[turn]
  links[previous].next = next
  links[next].previous = previous
}
