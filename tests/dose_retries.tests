// When a dose may be retried: only if an idle pump turned it away, whatever request it was made of.

import ../catalog
import ../description { Description }
import ../drivers { Driver, Rejection, Request }
import ../procedure { Procedure, Stage }
import ../protocol { Command, Opcode }
import ./lab { Lab, Role, jams, second_reply_lost, valve_and_pump }
import ./lossy_wire { Fate }
import ./mixing { kit_blueprints, mix }

test "a dose that the supply can't cover uses up its retries" {
  var lab = Lab(kit_blueprints(water: catalog.pump(2, 300)))
  _ = lab.runner.start(mix(lab.kit(), retries: 2))
  lab.run_to(6)
  expect lab.run_to(12) == [
    "7: water failed(the pump has too little liquid left)",
    "8: water failed(the pump has too little liquid left)",
    "9: water failed(the pump has too little liquid left)",
    "12: dye completed",
  ]
  expect lab.run_to(50).last() == "17: procedure 0 failed(water, empty) with 1"
  expect lab.runner.accepted_count() == 7
}

test "a dose that jams while it runs isn't retried, since some of it has been given" {
  var lab = Lab()
  _ = lab.runner.start(mix(lab.kit(), retries: 2))
  lab.run_to(11)
  lab.jam(:water)
  lab.free(:water)
  expect lab.run_to(50).last() == "22: procedure 0 failed(water, jammed) with 1"
  expect lab.dispensed() == (200, 50) and lab.is_safe() and lab.runner.accepted_count() == 5
}

test "a closing dose is only retried if the pump never started it" {
  var lab = Lab()
  flush = Procedure {
    stages: [:requests([(lab.id(:valve), :switch(1))])],
    closing: [(lab.id(:water), :dose(500))],
    retries: 255,
  }

  lab.jam(:water)
  _ = lab.runner.start(flush)
  expect lab.run_to(6) == ["4: valve completed"] + jams(:water, [5, 6])
  lab.free(:water)
  lab.run_to(9)
  lab.jam(:water)
  lab.free(:water)
  expect lab.run_to(50) == jams(:water, [17]) + ["17: procedure 0 failed(water, jammed) with 1"]
  expect lab.dispensed() == (100, 0)
}

test "a dose isn't retried if the Wire itself replies that there was no answer" {
  var lab = Lab(valve_and_pump(), fates: [:reply_lost, :reply_lost, :reply_lost])
  lab.runner.bench().reports_loss = true
  _ = lab.runner.start(Procedure {
    stages: [:requests([(lab.id(:water), :dose(500))])],
    retries: 2,
  })

  expect lab.run_to(20) == [
    "2: water failed(the device didn't answer)",
    "2: procedure 0 failed(water, no_answer) with 0",
  ]
  expect lab.runner.accepted_count() == 1 and lab.given(:water) == 500
}

test "a procedure whose pump is still giving the last vial's dose fails, and doesn't wait it out" {
  var lab = Lab(fates: second_reply_lost)
  _ = lab.runner.start(lab.fill(2, 5000, retries: 0))
  _ = lab.runner.start(lab.fill(3, 500, retries: 255))
  expect lab.finish()
    == [(13, :failed(lab.id(:water), :no_answer)), (28, :failed(lab.id(:water), :busy))]
  expect lab.endings_of(:water).last() == (21, :failed(:busy))
  expect lab.reports()[1].finished_stages == 1 and lab.runner.accepted_count() == 6
  expect lab.unclosed() == [[], []]
}

test "a closing dose that finds its pump busy isn't retried either" {
  var lab = Lab(fates: second_reply_lost)
  var plan = lab.fill(2, 5000, retries: 255)
  plan.closing.push((lab.id(:water), :dose(100)))
  _ = lab.runner.start(plan)
  expect lab.finish() == [(13, :failed(lab.id(:water), :no_answer))]
  expect lab.endings_of(:water).last() == (9, :failed(:busy))
  expect lab.runner.accepted_count() == 4 and lab.unclosed() == [[lab.id(:water)]]
}

// Primes a pump for a switch, and a syringe pump for a stir.
fn prime(_device: Description, request: Request) -> Command fails Rejection {
  match request {
    :switch(_) => Command { opcode: :dose, argument: 500 }
    :stir(_) => Command { opcode: :push, argument: 100 }
    :dose(_) => fail :wrong_kind
  }
}

fn priming_lab() -> Lab {
  Lab(with_drivers: [Driver { name: "priming", matches: [:kind(:pump)], translate: prime }])
}

// Starts a procedure of one request, whose device is jammed after one tick and freed after another.
fn Lab.run_with_jam(edit self, role: Role, request: Request, jammed_after: Int, freed_after: Int) {
  _ = @runner.start(Procedure { stages: [:requests([(@id(role), request)])], retries: 2 })
  @run_to(jammed_after)
  @jam(role)
  @run_to(freed_after)
  @free(role)
}

test "a switch that a driver makes a dose of isn't retried once the pump has started" {
  var lab = priming_lab()
  lab.run_with_jam(:water, :switch(1), jammed_after: 6, freed_after: 8)
  expect lab.finish() == [(12, :failed(lab.id(:water), :jammed))]
  expect lab.runner.accepted_count() == 1 and lab.given(:water) == 200
}

test "such a switch is retried if the pump turned it away" {
  var lab = priming_lab()
  lab.run_with_jam(:water, :switch(1), jammed_after: 0, freed_after: 2)
  expect lab.finish() == [(13, :completed)]
  expect lab.runner.accepted_count() == 2 and lab.given(:water) == 500
}

test "a stir that a driver makes a push of isn't retried once the syringe has started" {
  var lab = priming_lab()
  lab.run_with_jam(:dye, :stir(1), jammed_after: 6, freed_after: 8)
  expect lab.finish() == [(52, :failed(lab.id(:dye), :jammed))]
  expect lab.runner.accepted_count() == 1 and lab.given(:dye) == 40
}

// A driver of the program's own, which makes a dose or a push of every request.
data Disguise { asked_as: Verb, is_pushed: Bool }
type Verb = dose | switch | stir

fn as_dose(_device: Description, request: Request, opcode: Opcode) -> Command fails Rejection {
  match request {
    :dose(microliters) => Command { opcode, argument: microliters }
    :switch(position) => Command { opcode, argument: position }
    :stir(rpm) => Command { opcode, argument: rpm }
  }
}

fn request_for(microliters: u32, disguise: Disguise?) -> Request {
  match disguise?.asked_as else :dose {
    :dose => :dose(microliters)
    :switch => :switch(u8(microliters))
    :stir => :stir(u16(microliters))
  }
}

fn disguised_lab(fates: List<Fate>, disguise: Disguise?) -> Lab {
  Disguise { is_pushed, .. } = disguise else return Lab(fates: fates)
  opcode: Opcode = if is_pushed { :push } else { :dose }
  driver = Driver { name: "own", matches: [:kind(:pump)], translate: as_dose(_, _, opcode) }
  var water = catalog.pump(2, 1_000_000)
  if is_pushed { water.firmware = :stepping(1) }
  Lab(kit_blueprints(water), with_drivers: [driver], fates: fates)
}

// Runs a procedure with a stage for each dose and one more dose in its closing. The pump is jammed
// on each tick that's true in `jammed_ticks`. Returns how it ended, and what the pump gave in all.
fn give_doses(
  fates: List<Fate>,
  jammed_ticks: [Bool],
  volumes: [u32],
  closing: u32,
  retries: u8,
  disguise: Disguise? = none,
) -> (procedure.Outcome, Int) {
  var lab = disguised_lab(fates, disguise)
  pump = lab.id(:water)
  _ = lab.runner.start(Procedure {
    stages: volumes.map(microliters => Stage.requests([
      (pump, request_for(microliters, disguise)),
    ])),
    closing: [(pump, request_for(closing, disguise))],
    retries,
  })

  for is_jammed in jammed_ticks + [false] {
    lab.set_jammed(:water, is_jammed)
    lab.step()
  }

  endings = lab.finish()
  expect endings.size == 1
  (endings[0].1, lab.given(:water))
}

test "a dose that goes unanswered isn't retried, and nor is the next if the pump is busy" {
  (outcome, given) = give_doses([:reply_lost], [], [500], 7, retries: each(2, 255))
  expect outcome is :failed(_, :no_answer) and given == 500
}

test "whatever is lost or jams, retries never give more than a procedure asks for" (
  fates: List<Fate>,
  jammed_ticks: List<Bool>,
  retries: u8,
) {
  (outcome, given) = give_doses(fates, jammed_ticks, [150, 1, 200], 120, retries)
  expect given <= 471 and (outcome is not :completed or given == 471)

  (outcome_of_one, given_by_one) = give_doses(fates, jammed_ticks, [150], 0, retries)
  expect given_by_one <= 150 and (outcome_of_one is not :completed or given_by_one == 150)
}

test "nor do they if the pump's own driver makes the doses, of whatever request" (
  fates: List<Fate>,
  jammed_ticks: List<Bool>,
  retries: u8,
  disguise: Disguise,
) {
  (outcome, given) = give_doses(fates, jammed_ticks, [150], 120, retries, disguise)
  expect given <= 270 and (outcome is not :completed or given == 270)
}

test "once a procedure that completes has reached its pump, that gives its dose and no other's" (
  fates: List<Fate>,
  jammed_ticks: List<Bool>,
  retries: u8,
  disguise: Disguise?,
) {
  volumes: List<u32> = [250, 240, 230, 220]
  var lab = disguised_lab(fates, disguise)
  for microliters in volumes {
    dose = Stage.requests([(lab.id(:water), request_for(microliters, disguise))])
    _ = lab.runner.start(Procedure { stages: [dose], retries })
  }

  while lab.runner.procedure_count() > 0 {
    earlier_reports = lab.reports().size
    lab.set_jammed(:water, jammed_ticks.get(lab.runner.now()) == true)
    lab.step()
    for report in lab.reports()[earlier_reports..] {
      if report.outcome is :completed {
        microliters = volumes[report.id.number]
        expect lab.given(:water) - lab.runner.bench().given_before[microliters] == microliters
      }
    }
  }
}
