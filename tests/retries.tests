// How many retries a request gets, and when. dose_retries.tests has the further rules for doses.

import ../procedure { Procedure }
import ./lab { Lab, jams }
import ./mixing { Kit, mix }

test "a procedure that needed retries can complete" {
  var lab = Lab()
  lab.jam(:valve)
  _ = lab.runner.start(mix(lab.kit(), retries: 2))
  expect lab.run_to(3) == jams(:valve, [2, 3])
  lab.free(:valve)
  expect lab.run_to(8) == ["8: valve completed"]
  expect lab.run_to(50).last() == "38: procedure 0 completed with 4"
  expect lab.runner.accepted_count() == 8
}

test "a failure with no retry left stops the procedure, and the closing has its own retries" {
  var lab = Lab()
  lab.jam(:valve)
  _ = lab.runner.start(mix(lab.kit(), retries: 2))
  expect lab.run_to(5) == jams(:valve, [2, 3, 4, 5])
  expect lab.run_to(50) == [
    "6: stirrer completed",
    "6: valve failed(the device is jammed)",
    "7: valve failed(the device is jammed)",
    "7: procedure 0 failed(valve, jammed) with 0",
  ]
  expect lab.runner.accepted_count() == 7 and lab.dispensed() == (0, 0)
}

test "a procedure has no retries unless it gives some" {
  var lab = Lab()
  lab.jam(:valve)
  Procedure { stages, closing, .. } = mix(lab.kit())
  _ = lab.runner.start(Procedure { stages, closing })
  expect lab.run_to(50).last() == "4: procedure 0 failed(valve, jammed) with 0"
  expect lab.runner.accepted_count() == 3
}

test "a retry doesn't wait for the stage's other transfers" {
  var lab = Lab()
  lab.jam(:water)
  _ = lab.runner.start(mix(lab.kit(), retries: 2))
  expect lab.run_to(8) == ["6: valve completed"] + jams(:water, [7, 8])
  lab.free(:water)
  expect lab.run_to(19) == ["12: dye completed", "19: water completed"]
  expect lab.run_to(50).last() == "38: procedure 0 completed with 4"
  expect lab.runner.accepted_count() == 8 and lab.dispensed() == (500, 50)
}

test "a stir that jams while it runs is retried" {
  var lab = Lab()
  _ = lab.runner.start(mix(lab.kit(), retries: 2))
  lab.run_to(19)
  lab.jam(:stirrer)
  expect lab.run_to(20).is_empty()
  lab.free(:stirrer)
  expect lab.run_to(25) == jams(:stirrer, [21]) + ["25: stirrer completed"]
  expect lab.run_to(50).last() == "40: procedure 0 completed with 4"
  expect lab.runner.accepted_count() == 7
}

test "an abort ends a stage's retries, but not the closing's" {
  var lab = Lab()
  lab.jam(:stirrer)
  id = lab.runner.start(mix(lab.kit(), retries: 255))
  lab.run_to(17)
  expect lab.run_to(20) == jams(:stirrer, [18, 19, 20])
  lab.runner.abort(id)
  expect lab.run_to(23) == jams(:stirrer, [21, 22, 23])
  lab.free(:stirrer)
  expect lab.run_to(50)
    == ["25: stirrer completed", "26: valve completed", "26: procedure 0 aborted with 2"]
  expect lab.runner.accepted_count() == 11 and lab.is_safe()
}

test "retries go in the order of their failures, and not of their requests" {
  var lab = Lab()
  Kit { valve, stirrer, .. } = lab.kit()
  lab.jam(:valve)
  stage = procedure.Stage.requests([(valve, :switch(1)), (stirrer, :stir(100))])
  _ = lab.runner.start(Procedure { stages: [stage], retries: 3 })
  expect lab.run_to(2) == jams(:valve, [2])

  // The stir jams after it has started, so its turn on tick 3 was booked before the valve's.
  lab.jam(:stirrer)
  expect lab.run_to(4) == [3, 4].flat_map(tick => jams(:stirrer, [tick]) + jams(:valve, [tick]))
}

test "a retry that's due is dropped if another failure stops the procedure on that step" {
  var lab = Lab()
  Kit { valve, water, .. } = lab.kit()
  stage = procedure.Stage.requests([(valve, :switch(1)), (water, :dose(100))])
  _ = lab.runner.start(Procedure { stages: [stage], retries: 255 })
  lab.run_to(2)
  lab.jam(:valve)
  lab.jam(:water)
  expect lab.run_to(50)
    == jams(:valve, [4]) + jams(:water, [4]) + ["4: procedure 0 failed(water, jammed) with 0"]
}

test "a retry that's already queued runs to its end, and can finish its stage" {
  var lab = Lab()
  lab.jam(:valve)
  id = lab.runner.start(mix(lab.kit(), retries: 2))
  lab.run_to(2)
  lab.free(:valve)
  lab.runner.abort(id)
  expect lab.run_to(7) == ["7: valve completed"]
  expect lab.run_to(50).last() == "12: procedure 0 aborted with 1"
  expect lab.dispensed() == (0, 0) and lab.is_safe()
}

test "a removal ends a closing request's retries" {
  var lab = Lab()
  lab.jam(:valve)
  _ = lab.runner.start(mix(lab.kit(), retries: 2))
  lab.run_to(5)
  lab.replug(:valve)
  expect lab.run_to(50) == [
    "6: valve cancelled(unsent)",
    "6: valve removed",
    "6: stirrer completed",
    "6: procedure 0 failed(valve, jammed) with 0",
  ]
  expect lab.runner.accepted_count() == 6
}

test "each request gets every one of its retries, and a plain request gets none" {
  retries: u8 = each(0, 1, 254, 255)
  var lab = Lab()
  lab.jam(:valve)
  _ = lab.runner.submit(lab.id(:valve), :switch(1))
  _ = lab.runner.start(mix(lab.kit(), retries: retries))
  failures = lab.run_to(600).count(line => line.contains("valve failed"))
  expect failures == 1 + 2 * (Int(retries) + 1) and lab.runner.procedure_count() == 0
}

test "a switch that finds its valve busy keeps its retries" {
  var lab = Lab(fates: [:reply_lost])
  _ = lab.runner.start(lab.fill(2, 500, retries: 255))
  expect lab.finish() == [(23, :completed)]
  expect lab.endings_of(:valve)[..4]
    == [(3, :failed(:no_answer)), (4, :failed(:busy)), (5, :failed(:busy)), (7, :completed)]
  expect lab.runner.accepted_count() == 6 and lab.given(:water) == 500
  expect lab.unclosed() == [[]]
}
