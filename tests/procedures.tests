// How procedures begin, move on, stop and share devices, as a program sees it.

import ../procedure { Action, BadRequest, Malformed, Procedure }
import ../runner { Conflict }
import ./lab { Lab, valve_and_pump }
import ./mixing { Kit, mix }

test "each stage waits for the one before, and the closing comes last" {
  var lab = Lab()
  _ = lab.runner.start(mix(lab.kit()))
  expect lab.runner.accepted_count() == 0
  expect lab.run_to(1).is_empty() and lab.runner.pending_count() == 1
  expect lab.run_to(50) == [
    "6: valve completed",
    "12: dye completed",
    "17: water completed",
    "21: stirrer completed",
    "35: stirrer completed",
    "36: valve completed",
    "36: procedure 0 completed with 4",
  ]
  expect lab.dispensed() == (500, 50) and lab.is_safe()
}

test "running until idle waits for a procedure, even through its pause" {
  var lab = Lab()
  _ = lab.runner.start(mix(lab.kit()))
  lab.runner.run_until_idle()
  expect lab.runner.now() == 36 and lab.runner.accepted_count() == 6
}

test "a procedure can begin with pauses, one after another" {
  var lab = Lab(valve_and_pump())
  _ = lab.runner.start(Procedure {
    stages: [:pause(3), :pause(2), :requests([(lab.id(:valve), :switch(1))])],
  })

  expect lab.run_to(50) == ["9: valve completed", "9: procedure 0 completed with 3"]
}

test "events keep their order if they're left unread" {
  var eager = Lab(), lazy = Lab()
  for _ in 0..3 {
    _ = eager.runner.start(mix(eager.kit()))
    _ = lazy.runner.start(mix(lazy.kit()))
  }

  lazy.runner.run_until_idle()
  expect lazy.read_events() == eager.run_to(106).map(line => "{line.cut(' ').1 else ""}")
}

test "no dose follows a switch that jammed" {
  var lab = Lab()
  lab.jam(:valve)
  _ = lab.runner.start(mix(lab.kit()))
  expect lab.run_to(50) == [
    "2: valve failed(the device is jammed)",
    "3: valve failed(the device is jammed)",
    "4: stirrer completed",
    "4: procedure 0 failed(valve, jammed) with 0",
  ]
  expect lab.dispensed() == (0, 0)
}

test "replugging an idle valve stops the procedure, and the newcomer gets nothing" {
  var lab = Lab()
  _ = lab.runner.start(mix(lab.kit()))
  lab.run_to(8)
  lab.replug(:valve)
  expect lab.run_to(50) == [
    "9: valve removed",
    "12: dye completed",
    "17: water completed",
    "19: stirrer completed",
    "19: procedure 0 removed(valve) with 2",
  ]
  expect lab.dispensed() == (500, 50) and lab.is_safe() and lab.runner.accepted_count() == 4
}

test "a procedure for a valve that was just pulled is accepted, and ends on the next step" {
  var lab = Lab(valve_and_pump())
  lab.unplug(:valve)
  id = lab.runner.start(lab.visit())
  is_aborted = each(false, true)
  if is_aborted { lab.runner.abort(id) }
  cause = if is_aborted { "aborted" } else { "removed(valve)" }
  expect lab.run_to(50) == ["1: valve removed", "1: procedure 0 {cause} with 0"]
  expect lab.unclosed() == [[]] and lab.runner.accepted_count() == 0
}

test "a jam or a removal counts even on the last tick of the closing" {
  var lab = Lab()
  _ = lab.runner.start(mix(lab.kit()))
  lab.run_to(35)
  if each(true, false) {
    lab.jam(:valve)
    expect lab.run_to(50).last() == "36: procedure 0 failed(valve, jammed) with 4"
  } else {
    lab.unplug(:dye)
    expect lab.run_to(50).last() == "36: procedure 0 removed(dye) with 4"
  }
}

test "a procedure that's refused changes nothing" {
  var lab = Lab()
  expect lab.runner.start(mix(lab.kit(), dye_microliters: 52)) fails BadRequest(bad)
    and bad.place == :stage(1, 1)
    and "{bad}" == "stage 2, request 2: the device can't do exactly that much"
  expect lab.runner.start(Procedure { ..mix(lab.kit()), stages: [] }) fails Malformed.no_requests
  expect lab.runner.accepted_count() == 0 and lab.runner.procedure_count() == 0
  _ = lab.runner.submit(lab.id(:valve), :switch(1))
  expect lab.run_to(50) == ["3: valve completed"]
}

test "a power cut ends a running procedure and a waiting one, and reserves no newcomer" {
  var lab = Lab()
  for _ in 0..2 { _ = lab.runner.start(mix(lab.kit())) }
  lab.run_to(8)
  lab.cut_power()
  expect lab.run_to(9) == [
    "9: valve removed",
    "9: water cancelled(in_flight)",
    "9: water removed",
    "9: dye cancelled(in_flight)",
    "9: dye removed",
    "9: stirrer removed",
    "9: procedure 0 removed(valve) with 1",
    "9: procedure 1 removed(valve) with 0",
  ]

  _ = lab.runner.submit(lab.runner.find(device => device.serial == 2), :dose(50))
  expect lab.run_to(50) == ["11: newcomer completed"] and lab.runner.accepted_count() == 4
}

fn one_by_one(actions: [Action]) -> Procedure {
  Procedure { stages: actions.map(action => :requests([action])) }
}

test "a procedure waits for plain work and earlier procedures, and reserves its devices meanwhile" {
  var lab = Lab()
  Kit { valve, water, stirrer, .. } = lab.kit()
  _ = lab.runner.submit(water, :dose(500))
  _ = lab.runner.start(one_by_one([(water, :dose(100)), (valve, :switch(1))]))
  _ = lab.runner.start(one_by_one([(valve, :switch(3))]))
  _ = lab.runner.start(one_by_one([(stirrer, :stir(100))]))

  var log = List<Text>()
  for tick in 1..=22 {
    expect lab.runner.submit(valve, :switch(0)) fails Conflict(why)
      and "{why}" == "the device is reserved by a procedure"
    expect lab.runner.submit(valve, :switch(7)) fails :out_of_range
    log += lab.run_to(tick)
  }

  expect log.filter(line => line.contains("procedure")) == [
    "3: procedure 2 completed with 1",
    "17: procedure 0 completed with 2",
    "22: procedure 1 completed with 1",
  ]
  expect lab.runner.submit(valve, :switch(7)) fails :out_of_range
  expect Int(lab.runner.submit(valve, :switch(0))) == 5
}

test "a device that's only named in the closing is reserved too" {
  var lab = Lab()
  Kit { water, dye, stirrer, .. } = lab.kit()
  _ = lab.runner.start(Procedure {
    ..one_by_one([(water, :dose(1))]),
    closing: [(stirrer, :stir(0))],
  })

  expect lab.runner.submit(stirrer, :stir(100)) fails :reserved
  _ = lab.runner.submit(dye, :dose(5))
}

test "a reserved device's request fails as the bus would fail it, ahead of being reserved" {
  var lab = Lab(valve_and_pump())
  pump = lab.id(:water)
  _ = lab.runner.start(Procedure { ..lab.visit(), closing: [(pump, :dose(50))] })
  lab.run_to(2)
  expect lab.runner.submit(pump, :dose(50)) fails :reserved
  expect lab.runner.submit(pump, :stir(100)) fails :wrong_kind
  foreign = Lab(valve_and_pump(), number: 2).id(:water)
  expect lab.runner.submit(foreign, :dose(50)) fails :other_bench

  lab.unplug(:water)
  lab.run_to(3)
  expect lab.runner.submit(pump, :dose(50)) fails :departed
  expect lab.runner.procedure_count() == 1
  expect lab.run_to(50) == ["6: valve completed", "6: procedure 0 removed(water) with 1"]
  expect lab.unclosed() == [[pump]]
}

test "a plain transfer that fails doesn't stop the procedure behind it" {
  var lab = Lab()
  lab.jam(:valve)
  _ = lab.runner.submit(lab.id(:valve), :switch(1))
  _ = lab.runner.start(mix(lab.kit()))
  expect lab.run_to(1) == ["1: valve failed(the device is jammed)"]
  lab.free(:valve)
  expect lab.run_to(50).last() == "36: procedure 0 completed with 4"
}

test "an abort cuts a pause short, and ends a waiting procedure without its closing" {
  var lab = Lab()
  both = [lab.runner.start(mix(lab.kit())), lab.runner.start(mix(lab.kit()))]
  lab.run_to(25)
  for id in both { lab.runner.abort(id) }
  expect lab.run_to(50) == [
    "26: procedure 1 aborted with 0",
    "30: stirrer completed",
    "31: valve completed",
    "31: procedure 0 aborted with 3",
  ]
  expect lab.is_safe() and lab.runner.accepted_count() == 6
  for id in both { expect lab.runner.abort(id) fails :ended }
}

test "aborting a procedure that has stopped keeps its first cause" {
  var lab = Lab()
  lab.jam(:valve)
  id = lab.runner.start(mix(lab.kit()))
  lab.run_to(2)
  lab.runner.abort(id)
  expect lab.run_to(50).last() == "4: procedure 0 failed(valve, jammed) with 0"
}

test "a new bus drops the old one's procedures, and their ids abort none of its own" {
  var lab = Lab()
  dropped = lab.runner.start(mix(lab.kit()))
  lab.run_to(8)
  lab = lab.restarted()
  expect lab.runner.procedure_count() == 0

  id = lab.runner.start(mix(lab.kit()))
  expect id != dropped and id.number == dropped.number
  expect lab.runner.abort(dropped) fails :earlier_bus
  expect lab.run_to(50).last() == "36: procedure 0 completed with 4"
  expect lab.runner.accepted_count() == 6
}

test "an id from another bench aborts nothing" {
  var here = Lab(number: 2), there = Lab()
  id = here.runner.start(mix(here.kit()))
  foreign = there.runner.start(mix(there.kit()))
  expect id != foreign and here.runner.abort(foreign) fails :other_bench
  expect here.run_to(50).last() == "36: procedure 0 on bench 2 completed with 4"
}
