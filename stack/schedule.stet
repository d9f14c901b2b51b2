// A timing wheel that says whose turn it is on each tick, so that a device that's idle or busy
// costs next to nothing. Each tick of the coming lap has a ring of linked turns, so booking or
// cancelling one takes a few stores. Turns that are further off wait on a second wheel, where each
// is looked at once a lap.

import ../description { Positive32 }
import ../protocol { Address }

const lap_ticks = 256

// The links begin with the heads of the near wheel's rings, and then those of the far wheel's.
// After them comes one for each address.
const first_far_head = lap_ticks
const first_turn = 2 * lap_ticks

type Link { next: u32, previous: u32 }
type Links = List<Link> where first_turn <= it.size <= 1 << 32

pub type Schedule {
  links: Links,
  far_due: List<Int> = [],  // By address, for the turns on the far wheel.
  upcoming: u32 = 0,        // This tick's next turn, or a head if it has no more.
  pub readonly now: Int where it >= 0 = 0,
}

pub fn Schedule.new() -> Schedule { Schedule { links: List.filled_by(first_turn, empty_ring) } }

// An address needs room before its first turn is booked.
pub fn Schedule.make_room(edit self, address: Address) {
  @links.grow_to(first_turn + Int(address) + 1, empty_ring(0))
}

// An address may have only one turn booked at a time.
pub inline fn Schedule.book(edit self, address: Address, ticks_from_now: Positive32) {
  var head = (@now % lap_ticks + ticks_from_now) % lap_ticks
  if ticks_from_now >= lap_ticks {
    note_due(edit @far_due, address, @now + ticks_from_now)
    head += first_far_head
  }

  append(edit @links, head, first_turn + Int(address))
}

// The address has to have a turn booked.
pub fn Schedule.cancel(edit self, address: Address) {
  unlink(edit @links, first_turn + Int(address))
}

// Moves on one tick. All of the last tick's turns have to have been taken.
pub inline fn Schedule.advance(edit self) {
  @now += 1
  @bring_near(@now + lap_ticks - 1)

  head = @now % lap_ticks
  @upcoming = @links[head].next
  @links[head] = empty_ring(head)
}

// Takes the next of this tick's turns, in the order they were booked.
pub inline fn Schedule.next_turn(edit self) -> Address? {
  turn = @upcoming
  if turn < first_turn { return none }
  @upcoming = @links[turn].next
  turn - first_turn
}

// Moves a tick's turns to the near wheel. That's done before any other turn can be booked there for
// that tick, so they keep their order.
inline fn Schedule.bring_near(edit self, due: Int) {
  var at = Int(@links[first_far_head + due % lap_ticks].next)
  while at >= first_turn {
    next = @links[at].next
    if @far_due[at - first_turn] == due {
      unlink(edit @links, at)
      append(edit @links, due % lap_ticks, at)
    }

    at = next
  }
}

fn note_due(edit far_due: List<Int>, address: Address, due: Int) {
  far_due.grow_to(Int(address) + 1, 0)
  far_due[address] = due
}

fn empty_ring(head: Int) -> Link { Link { next: u32(head), previous: u32(head) } }

inline fn append(edit links: [Link], head: Int, turn: Int) {
  last = links[head].previous
  links[turn] = Link { next: u32(head), previous: last }
  links[last].next = u32(turn)
  links[head].previous = u32(turn)
}

fn unlink(edit links: [Link], turn: Int) {
  Link { next, previous } = links[turn]
  links[previous].next = next
  links[next].previous = previous
}
