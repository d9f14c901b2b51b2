const limits = description.PumpLimits { microliters_per_tick: 10, max_microliters: 100 }

fn dose(microliters: u32) -> Command { Command { opcode: :dose, argument: microliters } }

test "a pump delivers steadily, and no more than the dose" {
  var pump = Instrument(:pump(limits), :standard, 1000)
  expect pump.start(dose(25), 7) == :working(3)
  expect [7, 8, 9, 10, 99].map(now => pump.reading(now).dispensed_microliters)
    == [0, 10, 20, 25, 25]
  expect pump.collect(10) == :done
  expect pump.start(dose(0), 10) == :working(1)
  expect pump.reading(11).dispensed_microliters == 25
}

test "a pump turns away a dose that it can't give in full" {
  var pump = Instrument(:pump(limits), :standard, 130)
  expect pump.start(dose(101), 0) == :fault(:out_of_range)
  expect pump.start(dose(100), 0) == :working(10) and pump.collect(10) == :done
  expect pump.start(dose(31), 10) == :fault(:empty)
  expect pump.start(dose(30), 10) == :working(3)
}

test "a stepping pump takes steps, and not microliters" {
  var pump = Instrument(:pump(limits), :stepping(5), 1000)
  expect pump.start(dose(20), 0) == :fault(:unsupported)
  expect pump.start(Command { opcode: :push, argument: 4 }, 0) == :working(2)
  expect pump.reading(2).dispensed_microliters == 20
}

test "a pump that loses power keeps what it had delivered, and forgets the rest" {
  var pump = Instrument(:pump(limits), :standard, 1000)
  _ = pump.start(dose(100), 0)
  pump.power_off(4)
  expect pump.reading(50).dispensed_microliters == 40
  expect pump.start(dose(10), 50) == :working(1)
}

test "a jam stops a dose halfway, even if it's cleared at once" {
  var pump = Instrument(:pump(limits), :standard, 1000)
  _ = pump.start(dose(100), 0)
  pump.set_jammed(true, 3)
  pump.set_jammed(false, 3)
  expect pump.collect(10) == :fault(:jammed) and pump.reading(10).dispensed_microliters == 30
}

test "a jam spares a dose that's finished, and turns the next away" {
  var pump = Instrument(:pump(limits), :standard, 1000)
  _ = pump.start(dose(10), 0)
  pump.set_jammed(true, 1)
  expect pump.collect(1) == :done and pump.start(dose(10), 1) == :fault(:jammed)
}

test "a valve turns through its positions, and closes without power" {
  var valve = Instrument(:valve(6), :standard, 0)
  expect valve.start(dose(1), 0) == :fault(:unsupported)
  expect valve.start(Command { opcode: :turn, argument: 7 }, 0) == :fault(:out_of_range)
  expect valve.start(Command { opcode: :turn, argument: 6 }, 0) == :working(12)
  expect valve.reading(11).position == 0 and valve.reading(12).position == 6
  expect valve.collect(12) == :done
  expect valve.start(Command { opcode: :turn, argument: 5 }, 12) == :working(2)
  valve.power_off(13)
  expect valve.reading(20) == Reading {}
}

test "a stirrer takes time to change speed, and stops without power" {
  var stirrer = Instrument(:stirrer(1500), :standard, 0)
  expect stirrer.start(Command { opcode: :spin, argument: 1501 }, 0) == :fault(:out_of_range)
  expect stirrer.start(Command { opcode: :spin, argument: 450 }, 0) == :working(5)
  expect stirrer.collect(5) == :done and stirrer.reading(99).rpm == 450
  stirrer.power_off(99)
  expect stirrer.reading(99) == Reading {}
}

test "a pace gives the rounded-up quotient" (distance: u32, per_tick: Positive16) {
  // The distances around a whole number of ticks are those that a rounding error would get wrong.
  whole = Int(distance) / per_tick * per_tick
  for near in [distance, whole - 1, whole, whole + 1, u32.max_value()].filter_map(u32.of) {
    expect ticks_for(near, pace_of(1, per_tick)) == max(Int(near).ceil_div(per_tick), 1)
  }
}
