// Runs the bus on a wire that loses commands and replies while their device stays plugged in.

import benchbus { Bus, Outcome }
import ../bench { Bench, PartId, root }
import ../catalog { Blueprint }
import ../description { Description }
import ../drivers { Driver, Rejection, Request }
import ../procedure { Procedure, Stage }
import ../protocol { Address, Command, FinalReply, Opcode, RootHub, Socket, StartReply, Wire }
import ../runner { Runner }
import ./helpers { by_serial, drain }
import ./lossy_wire { Fate, Lossy }

fn lossy_pump(fates: [Fate], firmware: catalog.Firmware = :standard) -> Lossy {
  var bench = Bench(1)
  blueprint = Blueprint { ..catalog.pump(1, 100_000), firmware }
  pump = bench.plug_new(blueprint, root, 0) catch _ { panic("the port is free") }
  Lossy(bench, pump, fates)
}

// Queues all the doses at once, and returns how each ended.
fn run_doses(edit bus: Bus<Lossy>, volumes: [u32]) -> List<Outcome> {
  pump = by_serial(bus, 1)
  for microliters in volumes { _ = bus.submit(pump, :dose(microliters)) }
  bus.run_until_idle()
  drain(edit bus).filter_map(event => if event is :ended(_, _, outcome) { outcome } else { none })
}

test "a pump whose reply is lost finishes that dose, and turns the next away meanwhile" {
  var bus = Bus.new(lossy_pump([:reply_lost]))
  expect run_doses(edit bus, [500, 7]) == [:failed(:no_answer), :failed(:busy)]
  for _ in 0..10 { bus.step() }
  expect bus.bench.dispensed() == 500
}

test "a pump whose result is never collected still takes the next dose" {
  var bus = Bus.new(lossy_pump([:delivered, :call_lost]))
  expect run_doses(edit bus, [500, 7]) == [:failed(:no_answer), :completed]
  expect bus.bench.dispensed() == 507
}

// Each dose is one decimal digit of the total, so the total tells how often each was given.
test "whatever is lost, each outcome is true and no dose is given twice" (fates: List<Fate>) {
  volumes: List<u32> = [1000, 1, 10_000, 10, 100]
  var bus = Bus.new(lossy_pump(fates))
  outcomes = run_doses(edit bus, volumes)
  expect outcomes.size == volumes.size
  for _ in 0..200 { bus.step() }  // This is enough for the longest dose.

  total = bus.bench.dispensed()
  for n, microliters in volumes {
    times_given = total / microliters % 10
    match outcomes[n] {
      :completed => expect times_given == 1
      :failed(:no_answer) => expect times_given <= 1
      :failed(:busy) => expect times_given == 0 and outcomes[..n].has(:failed(:no_answer))
      :failed(_) | :cancelled(_) => panic("the pump is sound, and stays plugged in")
    }
  }

  // A transfer only goes unanswered if something was lost, and the pump works again afterward.
  expect outcomes.count(outcome => outcome == :failed(:no_answer))
    <= fates.count(fate => fate is not :delivered)
  bus.bench.fates.clear()
  expect run_doses(edit bus, [5]) == [Outcome.completed] and bus.bench.dispensed() == total + 5
}

// A driver of the program's own, which makes a dose or a push of every request.
data Disguise { asked_as: Verb, is_pushed: Bool }
type Verb = dose | switch | stir

fn as_dose(_device: Description, request: Request, opcode: Opcode) -> Command fails Rejection {
  match request {
    :dose(microliters) => Command { opcode, argument: microliters }
    :switch(position) => Command { opcode, argument: position }
    :stir(rpm) => Command { opcode, argument: rpm }
  }
}

fn lossy_bus(fates: [Fate], disguise: Disguise?) -> Bus<Lossy> {
  Disguise { is_pushed, .. } = disguise else return Bus.new(lossy_pump(fates))
  opcode: Opcode = if is_pushed { :push } else { :dose }
  driver = Driver { name: "own", matches: [:kind(:pump)], translate: as_dose(_, _, opcode) }
  Bus.new(lossy_pump(fates, if is_pushed { :stepping(1) } else { :standard }), [driver])
}

fn request_for(microliters: u32, disguise: Disguise?) -> Request {
  match disguise?.asked_as else :dose {
    :dose => :dose(microliters)
    :switch => :switch(u8(microliters))
    :stir => :stir(u16(microliters))
  }
}

// Runs a procedure with a stage for each dose and one more dose in its closing. The pump is jammed
// on each tick for which `jams` is true. Returns how it ended, and what the pump gave in the end.
fn run_procedure(
  fates: [Fate],
  jams: [Bool],
  volumes: [u32],
  closing: u32,
  retries: u8,
  disguise: Disguise? = none,
) -> (procedure.Outcome, Int) {
  bus = lossy_bus(fates, disguise)
  pump = by_serial(bus, 1)
  var lab = Runner.new(bus), outcomes = List<procedure.Outcome>()
  stages = volumes.map(microliters => Stage.requests([(pump, request_for(microliters, disguise))]))
  _ = lab.start(Procedure { stages, closing: [(pump, request_for(closing, disguise))], retries })
  for is_jammed in jams + [false] {
    edit wire = lab.bench()
    wire.bench.set_jammed(wire.pump, is_jammed)
    lab.step()
  }

  lab.run_until_idle()
  for _ in 0..200 { lab.step() }
  while lab.next_event() is some(event) {
    if event is :procedure_ended(report) { outcomes.push(report.outcome) }
  }

  expect outcomes.size == 1
  (outcomes[0], lab.bench().dispensed())
}

test "a dose that goes unanswered isn't retried, and nor is the next if the pump is busy" {
  (outcome, given) = run_procedure([:reply_lost], [], [500], 7, retries: each(2, 255))
  expect outcome is :failed(_, :no_answer) and given == 500
}

test "whatever is lost or jams, retries never give more than a procedure asks for" (
  fates: List<Fate>,
  jams: List<Bool>,
  retries: u8,
) {
  (outcome, given) = run_procedure(fates, jams, [150, 1, 200], 120, retries)
  expect given <= 471 and (outcome is not :completed or given == 471)

  (outcome_of_one, given_by_one) = run_procedure(fates, jams, [150], 0, retries)
  expect given_by_one <= 150 and (outcome_of_one is not :completed or given_by_one == 150)
}

test "nor do they if the pump's own driver makes the doses, of whatever request" (
  fates: List<Fate>,
  jams: List<Bool>,
  retries: u8,
  disguise: Disguise,
) {
  (outcome, given) = run_procedure(fates, jams, [150], 120, retries, disguise)
  expect given <= 270 and (outcome is not :completed or given == 270)
}

test "once a procedure that completes has reached its pump, that gives its dose and no other's" (
  fates: List<Fate>,
  jams: List<Bool>,
  retries: u8,
  disguise: Disguise?,
) {
  volumes: List<u32> = [250, 240, 230, 220]
  bus = lossy_bus(fates, disguise)
  pump = by_serial(bus, 1)
  var lab = Runner.new(bus)
  for microliters in volumes {
    dose = Stage.requests([(pump, request_for(microliters, disguise))])
    _ = lab.start(Procedure { stages: [dose], retries })
  }

  while lab.procedure_count() > 0 {
    is_jammed = jams.get(lab.now()) == true
    edit wire = lab.bench()
    wire.bench.set_jammed(wire.pump, is_jammed)
    lab.step()
    while lab.next_event() is some(event) {
      if event is :procedure_ended(report) and report.outcome is :completed {
        microliters = volumes[report.id.number]
        expect lab.bench().dispensed() - lab.bench().given_before[microliters] == microliters
      }
    }
  }
}
