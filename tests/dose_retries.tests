// When a dose may be retried: only if an idle pump turned it away, whatever request it was made of.

import ../catalog
import ../description { Description }
import ../drivers { Driver, Rejection, Request }
import ../procedure { Procedure }
import ../protocol { Command }
import ./lab { Lab, Role, dose_reply_lost, jams }
import ./mixing { kit_blueprints, mix }

test "a dose that the supply can't cover uses up its retries" {
  var lab = Lab(kit_blueprints(water: catalog.pump(2, 300)))
  _ = lab.runner.start(mix(lab.kit(), retries: 2))
  lab.run_to(6)
  expect lab.run_to(12) == [
    "7: water failed(the pump has too little liquid left)",
    "8: water failed(the pump has too little liquid left)",
    "9: water failed(the pump has too little liquid left)",
    "12: dye completed",
  ]
  expect lab.run_to(50).last() == "17: procedure 0 failed(water, empty) with 1"
  expect lab.runner.accepted_count() == 7
}

test "a dose that jams while it runs isn't retried, since some of it has been given" {
  var lab = Lab()
  _ = lab.runner.start(mix(lab.kit(), retries: 2))
  lab.run_to(11)
  lab.jam(:water)
  lab.free(:water)
  expect lab.run_to(50).last() == "22: procedure 0 failed(water, jammed) with 1"
  expect lab.dispensed() == (200, 50) and lab.is_safe() and lab.runner.accepted_count() == 5
}

test "a closing dose is only retried if the pump never started it" {
  var lab = Lab()
  flush = Procedure {
    stages: [:requests([(lab.id(:valve), :switch(1))])],
    closing: [(lab.id(:water), :dose(500))],
    retries: 255,
  }

  lab.jam(:water)
  _ = lab.runner.start(flush)
  expect lab.run_to(6) == ["4: valve completed"] + jams(:water, [5, 6])
  lab.free(:water)
  lab.run_to(9)
  lab.jam(:water)
  lab.free(:water)
  expect lab.run_to(50) == jams(:water, [17]) + ["17: procedure 0 failed(water, jammed) with 1"]
  expect lab.dispensed() == (100, 0)
}

test "a procedure whose pump is still giving the last vial's dose fails, and doesn't wait it out" {
  var lab = Lab(fates: dose_reply_lost)
  _ = lab.runner.start(lab.fill(2, 5000, retries: 0))
  _ = lab.runner.start(lab.fill(3, 500, retries: 255))
  expect lab.finish()
    == [(13, :failed(lab.id(:water), :no_answer)), (28, :failed(lab.id(:water), :busy))]
  expect lab.endings_of(:water).last() == (21, :failed(:busy))
  expect lab.reports()[1].finished_stages == 1 and lab.runner.accepted_count() == 6
  expect lab.unclosed() == [[], []]
}

test "a closing dose that finds its pump busy isn't retried either" {
  var lab = Lab(fates: dose_reply_lost)
  var plan = lab.fill(2, 5000, retries: 255)
  plan.closing.push((lab.id(:water), :dose(100)))
  _ = lab.runner.start(plan)
  expect lab.finish() == [(13, :failed(lab.id(:water), :no_answer))]
  expect lab.endings_of(:water).last() == (9, :failed(:busy))
  expect lab.runner.accepted_count() == 4 and lab.unclosed() == [[lab.id(:water)]]
}

// Primes a pump for a switch, and a syringe pump for a stir.
fn prime(_device: Description, request: Request) -> Command fails Rejection {
  match request {
    :switch(_) => Command { opcode: :dose, argument: 500 }
    :stir(_) => Command { opcode: :push, argument: 100 }
    :dose(_) => fail :wrong_kind
  }
}

fn priming_lab() -> Lab {
  Lab(with_drivers: [Driver { name: "priming", matches: [:kind(:pump)], translate: prime }])
}

// Starts a procedure of one request, whose device is jammed after one tick and freed after another.
fn Lab.run_with_jam(edit self, role: Role, request: Request, jammed_after: Int, freed_after: Int) {
  _ = @runner.start(Procedure { stages: [:requests([(@id(role), request)])], retries: 2 })
  @run_to(jammed_after)
  @jam(role)
  @run_to(freed_after)
  @free(role)
}

test "a switch that a driver makes a dose of isn't retried once the pump has started" {
  var lab = priming_lab()
  lab.run_with_jam(:water, :switch(1), jammed_after: 6, freed_after: 8)
  expect lab.finish() == [(12, :failed(lab.id(:water), :jammed))]
  expect lab.runner.accepted_count() == 1 and lab.given(:water) == 200
}

test "such a switch is retried if the pump turned it away" {
  var lab = priming_lab()
  lab.run_with_jam(:water, :switch(1), jammed_after: 0, freed_after: 2)
  expect lab.finish() == [(13, :completed)]
  expect lab.runner.accepted_count() == 2 and lab.given(:water) == 500
}

test "a stir that a driver makes a push of isn't retried once the syringe has started" {
  var lab = priming_lab()
  lab.run_with_jam(:dye, :stir(1), jammed_after: 6, freed_after: 8)
  expect lab.finish() == [(52, :failed(lab.id(:dye), :jammed))]
  expect lab.runner.accepted_count() == 1 and lab.given(:dye) == 40
}
