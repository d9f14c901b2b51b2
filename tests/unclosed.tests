// Which devices a procedure's report lists as unclosed.

import ../procedure { Procedure }
import ../runner { ProcedureId }
import ./lab { Lab, second_reply_lost, valve_and_pump }
import ./mixing { Kit }

// Fills vial 2, and runs until its dose is under way.
fn Lab.begin_filling(edit self) -> ProcedureId {
  id = @runner.start(@fill(2, 500, retries: 2))
  @run_to(10)
  id
}

test "an aborted procedure's report tells whether its valve closed" {
  var sound = Lab(), jammed = Lab()
  sound.runner.abort(sound.begin_filling())
  jammed.runner.abort(jammed.begin_filling())
  jammed.jam(:valve)
  expect sound.finish() == [(22, :aborted)] and sound.reading(:valve).position == 0
  expect jammed.finish() == [(20, :aborted)] and jammed.reading(:valve).position == 2
  expect sound.unclosed() == [[]] and jammed.unclosed() == [[jammed.id(:valve)]]
}

test "a valve that was pulled out is listed, but not by a procedure that was still waiting" {
  var lab = Lab()
  _ = lab.runner.start(lab.fill(2, 500, retries: 2))
  _ = lab.runner.start(lab.fill(3, 500, retries: 2))
  lab.run_to(10)
  lab.unplug(:valve)
  expect lab.finish() == [(11, :removed(lab.id(:valve))), (17, :removed(lab.id(:valve)))]
  expect lab.reports()[0].id.number == 1 and lab.unclosed() == [[], [lab.id(:valve)]]
}

test "a valve whose closing went unanswered is listed, though it closes all the same" {
  var lab = Lab(valve_and_pump(), fates: second_reply_lost)
  _ = lab.runner.start(lab.visit())
  expect lab.run_to(11) == [
    "6: valve completed",
    "8: valve failed(the device didn't answer)",
    "8: procedure 0 failed(valve, no_answer) with 1",
  ]
  expect lab.unclosed() == [[lab.id(:valve)]] and lab.reading(:valve).position == 0
}

test "devices are listed in the closing's order, and not in that of their failures" {
  var lab = Lab()
  Kit { valve, water, dye, .. } = lab.kit()
  _ = lab.runner.start(Procedure {
    stages: [:requests([(valve, :switch(2))])],
    closing: [(dye, :dose(500)), (valve, :switch(0)), (water, :dose(5))],
    retries: 2,
  })

  // The water uses up its retries, the valve needs one, and the dye's dose is cancelled.
  lab.run_to(6)
  lab.jam(:water)
  lab.jam(:valve)
  lab.run_to(7)
  lab.free(:valve)
  lab.run_to(20)

  // The valve has closed by now, so its removal doesn't list it.
  lab.unplug(:valve)
  lab.unplug(:dye)
  expect lab.finish() == [(21, :failed(water, :jammed))]
  expect lab.endings_of(:valve)[1..] == [(7, :failed(:jammed)), (12, :completed)]
  expect lab.unclosed() == [[dye, water]]
}
