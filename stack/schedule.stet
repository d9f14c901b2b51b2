// A timing wheel that says whose turn it is on each tick, so that a device that's idle or busy
// costs next to nothing. Each tick of the coming lap has a ring of linked turns, so booking or
// cancelling one takes a few stores. Turns that are further off wait on a second wheel, where each
// is looked at once a lap.

part proofs/schedule

import ../description { Positive32 }
import ../protocol { Address }

const lap_ticks = 256

// The links begin with the heads of the near wheel's rings, and then those of the far wheel's.
// After them comes one for each address.
const first_far_head = lap_ticks
const first_turn = 2 * lap_ticks

type Link { next: u32, previous: u32 }
type Links = List<Link> where first_turn <= it.size <= 1 << 32

pub type Schedule {
  links: Links,
  far_due: List<Int> = [],  // By address, for the turns on the far wheel.
  upcoming: u32 = 0,        // This tick's next turn, or a head if it has no more.
  pub readonly now: Int where it >= 0 = 0,
  seats: ProofOnly<List<Seat>>,  // By link.
}
  claim are_linked(@links, @seats)
  claim is_first_of(@seats, this_tick, 0, @upcoming)
  claim every turn in first_turn..@seats.size { is_on_time(@seats[turn], @now) }
  claim are_noted(@seats, @far_due)

// Returns the tick of an address's turn, or none if it has none booked.
pub spec fn Schedule.due(self, address: Address) -> Int? {
  claim if result is some(tick) { tick >= @now }

  seat = try @seats.get(first_turn + Int(address))
  if seat.ring == unbooked { none } else { seat.due }
}

pub fn Schedule.new() -> Schedule {
  claim every address: Address { result.due(address) is none }

  Schedule {
    links: List.filled_by(first_turn, empty_ring),
    seats: proof_only(range_list(0, first_turn).map(head => Seat { ring: head })),
  }
}

// An address needs room before its first turn is booked.
pub fn Schedule.make_room(edit self, address: Address) {
  claim @now == old @now and every other: Address { @due(other) == (old self).due(other) }

  @links.grow_to(first_turn + Int(address) + 1, empty_ring(0))
  @seats =
    proof_only(@seats + range_list(@seats.size, @links.size).map(_ => Seat { ring: unbooked }))
}

pub inline fn Schedule.book(edit self, address: Address, ticks_from_now: Positive32) {
  proved require @due(address) is none
  claim @due(address) == @now + ticks_from_now and @agrees_except(old self, address)

  var head = (@now % lap_ticks + ticks_from_now) % lap_ticks
  if ticks_from_now >= lap_ticks {
    note_due(edit @far_due, address, @now + ticks_from_now)
    head += first_far_head
  }

  append(
    edit @links,
    edit @seats,
    head,
    first_turn + Int(address),
    proof_only(Tick { value: @now + ticks_from_now }),
  )
}

pub fn Schedule.cancel(edit self, address: Address) {
  proved require @due(address) is some(tick) and tick > @now
  claim @due(address) is none and @agrees_except(old self, address)

  unlink(edit @links, edit @seats, first_turn + Int(address))
}

// Moves on one tick.
pub inline fn Schedule.advance(edit self) {
  proved require every address: Address { @due(address) != @now }
  claim @now == old @now + 1 and every address: Address { @due(address) == (old self).due(address) }

  @now += 1
  bring_near(edit @links, edit @seats, @far_due, @now + lap_ticks - 1)
  @upcoming = detach(edit @links, edit @seats, @now % lap_ticks)
}

// Takes the next of this tick's turns, in the order they were booked.
pub inline fn Schedule.next_turn(edit self) -> Address? {
  claim if result is some(address) {
    (old self).due(address) == @now and @due(address) is none and @agrees_except(old self, address)
  } else {
    identical(self, old self) and every address: Address { @due(address) != @now }
  }

  turn = @upcoming
  if turn < first_turn { return none }
  @upcoming = @links[turn].next
  @seats = proof_only(@seats.with_item_at(turn, Seat { ring: unbooked }))
  turn - first_turn
}

// Whether the time is the same in both, and so is every other address's turn.
pub spec fn Schedule.agrees_except(self, other: Schedule, changed: Address) -> Bool {
  @now == other.now
    and every address: Address { address == changed or @due(address) == other.due(address) }
}

// Moves a tick's turns to the near wheel. That's done before any other turn can be booked there for
// that tick, so they keep their order.
inline fn bring_near(
  edit links: [Link],
  edit seats: ProofOnly<List<Seat>>,
  far_due: [Int],
  due: Int,
) {
  spec far_head = first_far_head + due % lap_ticks
  proved require due >= 0 and are_linked(links, seats) and are_noted(seats, far_due)
  claim are_linked(links, seats) and seats.size == (old seats).size
  claim every turn in first_turn..seats.size { is_brought((old seats)[turn], seats[turn], due) }

  var at = Int(links[first_far_head + due % lap_ticks].next)
  spec var passed = 0
  while at >= first_turn {
    invariant are_linked(links, seats) and seats.size == (old seats).size
    invariant passed >= 0 and is_first_of(seats, far_head, passed, at)
    invariant every turn in first_turn..seats.size {
      if seats[turn].ring == far_head and seats[turn].order > passed {
        seats[turn] == (old seats)[turn]
      } else {
        is_brought((old seats)[turn], seats[turn], due)
      }
    }

    spec passed = seats[at].order
    next = links[at].next
    if far_due[at - first_turn] == due {
      unlink(edit links, edit seats, at)
      append(edit links, edit seats, due % lap_ticks, at, proof_only(Tick { value: due }))
    }

    at = next
  }
}

// Empties a ring, whose turns become this tick's. Returns the first, or a head if there's none.
inline fn detach(edit links: [Link], edit seats: ProofOnly<List<Seat>>, head: Int) -> u32 {
  proved require 0 <= head < first_turn and are_linked(links, seats)
  proved require every seat in seats { seat.ring != this_tick }
  claim are_linked(links, seats)
    and seats.size == (old seats).size
    and is_first_of(seats, this_tick, 0, result)
  claim every turn in first_turn..seats.size { seats[turn] == (old seats)[turn].detached(head) }

  first = links[head].next
  links[head] = empty_ring(head)
  seats = proof_only(seats.map(seat => seat.detached(head)))
  first
}

fn note_due(edit far_due: List<Int>, address: Address, due: Int) {
  far_due.grow_to(Int(address) + 1, 0)
  far_due[address] = due
}

fn empty_ring(head: Int) -> Link { Link { next: u32(head), previous: u32(head) } }

inline fn append(
  edit links: [Link],
  edit seats: ProofOnly<List<Seat>>,
  head: Int,
  turn: Int,
  due: ProofOnly<Tick>,
) {
  proved require are_linked(links, seats) and 0 <= head < first_turn <= turn
  proved require turn >= seats.size or seats[turn].ring == unbooked
  claim are_linked(links, seats) and turn < seats.size
  claim seats
    == (old seats).with_item_at(turn, Seat { ring: head, order: seats[turn].order, due: due.value })

  last = links[head].previous
  links[turn] = Link { next: u32(head), previous: last }
  links[last].next = u32(turn)
  links[head].previous = u32(turn)
  seats = proof_only(
    seats.with_item_at(turn, Seat { ring: head, order: seats[last].order + 1, due: due.value })
  )
}

fn unlink(edit links: [Link], edit seats: ProofOnly<List<Seat>>, turn: Int) {
  proved require are_linked(links, seats)
    and first_turn <= turn < seats.size
    and seats[turn].ring >= 0
  claim are_linked(links, seats)
    and seats == (old seats).with_item_at(turn, Seat { ring: unbooked })

  Link { next, previous } = links[turn]
  links[previous].next = next
  links[next].previous = previous
  seats = proof_only(seats.with_item_at(turn, Seat { ring: unbooked }))
}
