// Says which procedures have to be looked at on each tick, so that a step needn't visit the others.
// A procedure is known by its number, and has one booking at most.

import sorted { SortedSet }

pub type Agenda {
  ticks: Map<Int, Int> = Map(),
  in_order: SortedSet<(Int, Int)> = SortedSet.new(),  // A tick, and then a number.
}

pub fn Agenda.new() -> Agenda { Agenda {} }

// This replaces any booking that the procedure had.
pub fn Agenda.book(edit self, number: Int, tick: Int) {
  if @ticks.put(number, tick) is some(replaced) { _ = @in_order.remove((replaced, number)) }
  _ = @in_order.add((tick, number))
}

// Takes the oldest procedure of those whose tick has come.
pub fn Agenda.next_due(edit self, now: Int) -> Int? {
  (tick, number) = try @in_order.first()
  if tick > now { return none }
  _ = @in_order.pop_first()
  @ticks.swap_remove(number)
  number
}
