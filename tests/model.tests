// Compares the whole package, tick by tick, with a plain model that has no addresses, no wire and
// no schedule, and looks at every part on every tick.

import benchbus { Bus, DeviceId, Outcome, TransferId }
import random
import ../bench { Bench, PartId, root }
import ../catalog
import ./helpers { by_serial, drain }

const supply = 40_000
const microliters_per_tick = 50

// A part's serial number is its position here. Every hub has two ports.
type Sort = hub | corrupt_hub | pump

const sorts: List<Sort> = [:hub, :hub, :hub, :corrupt_hub, :pump, :pump, :pump]

type Dose { transfer: TransferId, microliters: Int }

type ModelPart {
  place: (Int, Int)? = none,  // A hub and a port.
  is_known: Bool = false,     // To the bus.
  was_cut_off: Bool = false,  // Since the last tick.
  doses: List<Dose> = [],
  left_to_give: Int? = none,  // Of the first dose, once it has started.
  dispensed: Int = 0,
}

type Model { parts: List<ModelPart> }

// Returns a part, its hub, that hub's hub and so on.
fn Model.path(self, part: Int) -> List<Int> {
  (hub, _) = @parts[part].place else return [part]
  [part].list() + @path(hub)
}

fn Model.plug(edit self, part: Int, hub: Int, port: Int) -> Bool {
  if @parts[part].place is not none or @path(hub).has(part) { return false }
  if @parts.any(other => other.place == (hub, port)) { return false }
  @parts[part].place = (hub, port)
  true
}

fn Model.unplug(edit self, part: Int) -> Bool {
  if @parts[part].place is none { return false }
  for other in 0..@parts.size {
    if @path(other).has(part) { @parts[other].was_cut_off = true }
  }

  @parts[part].place = none
  true
}

fn Model.can_be_found(self, part: Int) -> Bool {
  path = @path(part)
  path.has(0) and path.all(above => sorts[above] != :corrupt_hub)
}

// The old bus's work goes with it, and the new one walks the tree at once.
fn Model.restart(edit self) {
  for index in 1..@parts.size {
    ModelPart { place, dispensed, .. } = @parts[index]
    @parts[index] = ModelPart { place, dispensed, is_known: @can_be_found(index) }
  }
}

fn Model.tick(edit self) -> Map<TransferId, Outcome> {
  var outcomes = Map<TransferId, Outcome>()
  for index in 1..@parts.size {
    @parts[index].is_known = @can_be_found(index)
    if @parts[index].was_cut_off { @parts[index].cancel(edit outcomes) }
    @parts[index].work(edit outcomes)
  }

  outcomes
}

fn ModelPart.cancel(edit self, edit outcomes: Map<TransferId, Outcome>) {
  for position, dose in @doses {
    has_started = position == 0 and @left_to_give is not none
    outcomes[dose.transfer] = :cancelled(if has_started { :in_flight } else { :unsent })
  }

  @doses.clear()
  @left_to_give = none
  @was_cut_off = false
}

fn ModelPart.work(edit self, edit outcomes: Map<TransferId, Outcome>) {
  if @left_to_give is some(left) {
    @dispensed += min(left, microliters_per_tick)
    @left_to_give = if left > microliters_per_tick { left - microliters_per_tick } else { none }
    if @left_to_give is not none { return }
    outcomes[@doses.remove(0).transfer] = :completed
  }

  next = @doses.first() else return
  if next.microliters <= supply - @dispensed {
    @left_to_give = next.microliters
  } else {
    outcomes[@doses.remove(0).transfer] = :failed(:empty)
  }
}

type Movable = Int where 1 <= it <= 6
type Hub = Int where 0 <= it <= 3
type Pump = Int where 4 <= it <= 6
type Port = Int where 0 <= it <= 1
type Ticks = Int where 1 <= it <= 300

type Step =
  | plug(Movable, Hub, Port)
  | unplug(Movable)
  | dose(Pump, u16)
  | wait(Ticks)
  | cut_power
  | restart

fn compare(steps: [Step]) {
  var bus = Bus.new(Bench(2)), model = Model { parts: List.filled(sorts.size, ModelPart {}) }
  var parts: List<PartId> = [root], last_ids = Map<Int, DeviceId>()
  var serials = Map<DeviceId, Int>()  // For every id that a part has had, on any bus.
  for serial in 1..sorts.size {
    parts.push(bus.bench.add(match sorts[serial] {
      :hub => catalog.hub(u32(serial), 2)
      :corrupt_hub => catalog.corrupted(catalog.hub(u32(serial), 2))
      :pump => catalog.pump(u32(serial), supply)
    }))
  }

  for step in steps {
    match step {
      :plug(part, hub, port) => if model.plug(part, hub, port) {
        bus.bench.plug(parts[part], parts[hub], u8(port))
      } else {
        expect bus.bench.plug(parts[part], parts[hub], u8(port)) fails _
      }
      :unplug(part) => if model.unplug(part) {
        bus.bench.unplug(parts[part])
      } else {
        expect bus.bench.unplug(parts[part]) fails :not_plugged
      }
      :dose(pump, microliters) => {
        id = last_ids.get(pump) else continue
        if model.parts[pump].is_known {
          model.parts[pump].doses.push(Dose {
            transfer: bus.submit(id, :dose(microliters)),
            microliters,
          })
        } else {
          expect bus.submit(id, :dose(microliters)) fails benchbus.Unavailable.departed
        }
      }
      :wait(ticks) => {
        for _ in 0..ticks { expect step_outcomes(edit bus) == model.tick() }
        expect bus.attached().size == model.parts.count(part => part.is_known)
        expect bus.pending_count == model.parts.sum(part => part.doses.size)
        for serial, part in model.parts {
          expect bus.bench.reading(parts[serial]).dispensed_microliters == part.dispensed
        }
      }
      :cut_power => {
        _ = bus.bench.reset()
        for edit part in model.parts { part.was_cut_off = true }
      }
      :restart => {
        earlier = serials.keys()
        bus = Bus.new(take bus.bench)
        model.restart()
        for id in earlier {
          expect bus.submit(id, :dose(1)) fails benchbus.Unavailable.departed
        }
      }
    }

    // An id never comes to mean another part.
    for serial, part in model.parts {
      if not part.is_known { continue }
      id = by_serial(bus, u32(serial))
      expect serials.get_or_insert(id, serial) == serial
      last_ids[serial] = id
    }
  }
}

fn step_outcomes(edit bus: Bus<Bench>) -> Map<TransferId, Outcome> {
  bus.step()
  var outcomes = Map<TransferId, Outcome>()
  for event in drain(edit bus) {
    :ended(_, transfer, outcome) = event else continue
    expect not outcomes.has(transfer)
    outcomes[transfer] = outcome
  }

  outcomes
}

type Steps = List<Step> where it.size <= 40

test "the bus agrees with a plain model" (steps: Steps) {
  start: List<Step> = [:plug(1, 0, 0), :plug(4, 1, 0), :plug(5, 0, 1), :wait(1)]
  compare(start + steps + [Step.wait(1)].list())
}

// Generated lists are too short for addresses to change hands many times, or for pumps to run dry.
test "the bus agrees with the model through a long, busy session" {
  var rng = random.new(each(0..8)), steps = List<Step>()
  for _ in 0..1500 {
    if rng.chance(0.003) { steps.push(:cut_power) }
    if rng.chance(0.003) { steps.push(:restart) }
    steps.push(match rng.below(20) {
      0..=7 => :plug(1 + rng.below(6), rng.below(4), rng.below(2))
      8..=9 => :unplug(1 + rng.below(6))
      10..=14 =>
        :dose(4 + rng.below(3), u16(rng.below(if rng.chance(0.05) { 20_000 } else { 400 })))
      else => :wait(1 + rng.below(if rng.chance(0.02) { 300 } else { 4 }))
    })
  }

  compare(steps)
}
