// What the schedule's links stand for. Each link has a seat, which only proofs can see. It says
// which ring the link is on and how far along, so no proof has to follow a chain of links.

part of schedule

// A ring is known by its head, and these stand for two other places that a turn can be.
const unbooked = -1
const this_tick = -2

// A head's order is 0, and the orders rise along its ring.
spec data Seat { ring: Int, order: Int = 0, due: Int = 0 }
spec data Tick { value: Int }

spec fn are_linked(links: [Link], seats: [Seat]) -> Bool {
  links.size == seats.size >= first_turn
    and (every at, seat in seats {
      if at < first_turn {
        seat.ring == at and seat.order == 0
      } else {
        seat.ring == unbooked or (this_tick <= seat.ring < first_turn and seat.order > 0)
      }
    })
    and (every at, seat in seats {
      if seat.ring != unbooked { is_first_of(seats, seat.ring, seat.order, links[at].next) }
    })
    and (every at, seat in seats {
      if seat.ring >= 0 { is_joined(links, seats, at) }
    })
    and every at, seat in seats {
      every other in 0..at {
        seat.ring == unbooked or seats[other].ring != seat.ring or seats[other].order != seat.order
      }
    }
}

// Whether a link is a ring's first turn after some order, or a head if the ring has no more.
spec fn is_first_of(seats: [Seat], ring: Int, after: Int, at: Int) -> Bool {
  0 <= at < seats.size
    and (at < first_turn or (seats[at].ring == ring and seats[at].order > after))
    and every seat in seats {
      if seat.ring == ring and seat.order > after {
        at >= first_turn and seats[at].order <= seat.order
      }
    }
}

// Whether a link's neighbors are on its ring, and point back at it.
spec fn is_joined(links: [Link], seats: [Seat], at: Int) -> Bool {
  require 0 <= at < links.size == seats.size

  Link { next, previous } = links[at]
  next < links.size
    and previous < links.size
    and seats[next].ring == seats[at].ring
    and links[next].previous == at
    and seats[previous].ring == seats[at].ring
    and links[previous].next == at
}

// Whether a turn is on the ring where it will be found when it's due.
spec fn is_on_time(seat: Seat, now: Int) -> Bool {
  if seat.ring == unbooked { return true }
  if seat.due == now { return seat.ring == this_tick }
  first_head = if seat.due < now + lap_ticks { 0 } else { first_far_head }
  seat.due > now and seat.ring == first_head + seat.due % lap_ticks
}

spec fn are_noted(seats: [Seat], far_due: [Int]) -> Bool {
  every turn in first_turn..seats.size {
    if seats[turn].ring >= first_far_head {
      turn - first_turn < far_due.size and far_due[turn - first_turn] == seats[turn].due
    }
  }
}

// Whether a turn has moved to the near wheel if it was waiting for a tick, and else stayed put.
spec fn is_brought(before: Seat, after: Seat, due: Int) -> Bool {
  if before.ring == first_far_head + due % lap_ticks and before.due == due {
    after.ring == due % lap_ticks and after.due == due
  } else {
    after == before
  }
}

spec fn Seat.detached(self, head: Int) -> Seat {
  if @ring == head and @order > 0 { Seat { ..self, ring: this_tick } } else { self }
}
