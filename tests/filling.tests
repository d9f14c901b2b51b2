// A valve and two pumps on a Wire that can lose one reply, for tests of what gets into a vial.

import benchbus { Bus, DeviceId, Outcome }
import ../bench { Bench, PartId, root }
import ../catalog
import ../description { Description }
import ../drivers { Driver, Rejection, Request }
import ../procedure { Procedure }
import ../protocol { Address, Command, FinalReply, Opcode, RootHub, Socket, StartReply, Wire }
import ../runner { Report, Runner }
import ./helpers { by_serial }

// It loses the reply to the first start of a command with that opcode.
type Forgetful { bench: Bench, loses: Opcode? }

Forgetful is Wire {
  fn reset(edit self) -> RootHub { @bench.reset() }
  fn tick(edit self) { @bench.tick() }
  fn next_change(edit self) -> Socket? { @bench.next_change() }
  fn assign(edit self, socket: Socket, address: Address) -> Bool { @bench.assign(socket, address) }
  fn describe(edit self, address: Address) -> List<u8>? { @bench.describe(address) }
  fn collect(edit self, address: Address) -> FinalReply? { @bench.collect(address) }

  fn start(edit self, address: Address, command: Command) -> StartReply? {
    reply = @bench.start(address, command)
    if @loses != command.opcode { return reply }
    @loses = none
    none
  }
}

type Unit { part: PartId, id: DeviceId }

type Rig {
  runner: Runner<Forgetful>,
  valve: Unit,
  pump: Unit,
  syringe: Unit,

  // These have the tick of each.
  endings: List<(Int, DeviceId, Outcome)> = [],
  reports: List<(Int, Report)> = [],
}

fn Rig.new(loses: Opcode? = none, with_drivers: List<Driver> = drivers.standard()) -> Rig {
  var bench = Bench(3)
  valve = bench.plug_new(catalog.valve(1, 6), root, 0)
  pump = bench.plug_new(catalog.pump(2, 1_000_000), root, 1)
  syringe = bench.plug_new(catalog.syringe_pump(3, 1_000_000), root, 2)
  bus = Bus.new(Forgetful { bench, loses }, with_drivers)
  Rig {
    valve: Unit { part: valve, id: by_serial(bus, 1) },
    pump: Unit { part: pump, id: by_serial(bus, 2) },
    syringe: Unit { part: syringe, id: by_serial(bus, 3) },
    runner: Runner.new(bus),
  }
}

fn Rig.run_to(edit self, tick: Int) {
  while @runner.now() < tick {
    @runner.step()
    while @runner.next_event() is some(event) {
      if event is :ended(id, _, outcome) { @endings.push((@runner.now(), id, outcome)) }
      if event is :procedure_ended(report) { @reports.push((@runner.now(), report)) }
    }
  }
}

// Runs for longer than any of these tests need, and returns when and how each procedure ended.
fn Rig.finish(edit self) -> List<(Int, procedure.Outcome)> {
  @run_to(200)
  @reports.map(((tick, report)) => (tick, report.outcome))
}

fn Rig.unclosed(self) -> List<List<DeviceId>> { @reports.map(((_, report)) => report.unclosed) }

fn Rig.endings_of(self, unit: Unit) -> List<(Int, Outcome)> {
  @endings.filter_map(((tick, id, outcome)) => if id == unit.id { (tick, outcome) } else { none })
}

fn Rig.fill(self, vial: u8, microliters: u32, retries: u8) -> Procedure {
  Procedure {
    stages: [:requests([(@valve.id, :switch(vial))]), :requests([(@pump.id, :dose(microliters))])],
    closing: [(@valve.id, :switch(0))],
    retries,
  }
}

fn Rig.set_jammed(edit self, unit: Unit, is_jammed: Bool) {
  @runner.bench().bench.set_jammed(unit.part, is_jammed)
}

fn Rig.given(self, pump: Unit) -> Int {
  @runner.bench().bench.reading(pump.part).dispensed_microliters
}

// Primes a pump for a switch, and a syringe pump for a stir.
fn prime(_device: Description, request: Request) -> Command fails Rejection {
  match request {
    :switch(_) => Command { opcode: :dose, argument: 500 }
    :stir(_) => Command { opcode: :push, argument: 100 }
    :dose(_) => fail :wrong_kind
  }
}

fn priming_rig() -> Rig {
  Rig(with_drivers: [Driver { name: "priming", matches: [:kind(:pump)], translate: prime }])
}

// Starts a procedure of one request, whose device is jammed after one tick and freed after another.
fn Rig.run_with_jam(edit self, unit: Unit, request: Request, jammed_after: Int, freed_after: Int) {
  _ = @runner.start(Procedure { stages: [:requests([(unit.id, request)])], retries: 2 })
  @run_to(jammed_after)
  @set_jammed(unit, true)
  @run_to(freed_after)
  @set_jammed(unit, false)
}

test "a switch that a driver makes a dose of isn't retried once the pump has started" {
  var rig = priming_rig()
  rig.run_with_jam(rig.pump, :switch(1), jammed_after: 6, freed_after: 8)
  expect rig.finish() == [(12, :failed(rig.pump.id, :jammed))]
  expect rig.runner.accepted_count() == 1 and rig.given(rig.pump) == 200
}

test "such a switch is retried if the pump turned it away" {
  var rig = priming_rig()
  rig.run_with_jam(rig.pump, :switch(1), jammed_after: 0, freed_after: 2)
  expect rig.finish() == [(13, :completed)]
  expect rig.runner.accepted_count() == 2 and rig.given(rig.pump) == 500
}

test "a stir that a driver makes a push of isn't retried once the syringe has started" {
  var rig = priming_rig()
  rig.run_with_jam(rig.syringe, :stir(1), jammed_after: 6, freed_after: 8)
  expect rig.finish() == [(52, :failed(rig.syringe.id, :jammed))]
  expect rig.runner.accepted_count() == 1 and rig.given(rig.syringe) == 40
}

test "a procedure whose pump is still giving the last vial's dose fails, and doesn't wait it out" {
  var rig = Rig(loses: :dose)
  _ = rig.runner.start(rig.fill(2, 5000, retries: 0))
  _ = rig.runner.start(rig.fill(3, 500, retries: 255))
  expect rig.finish() == [(13, :failed(rig.pump.id, :no_answer)), (28, :failed(rig.pump.id, :busy))]
  expect rig.endings_of(rig.pump).last() == (21, :failed(:busy))
  expect rig.reports[1].1.finished_stages == 1 and rig.runner.accepted_count() == 6
  expect rig.unclosed() == [[], []]
}

test "a closing dose that finds its pump busy isn't retried either" {
  var rig = Rig(loses: :dose)
  var plan = rig.fill(2, 5000, retries: 255)
  plan.closing.push((rig.pump.id, :dose(100)))
  _ = rig.runner.start(plan)
  expect rig.finish() == [(13, :failed(rig.pump.id, :no_answer))]
  expect rig.endings_of(rig.pump).last() == (9, :failed(:busy))
  expect rig.runner.accepted_count() == 4 and rig.unclosed() == [[rig.pump.id]]
}

test "a switch that finds its valve busy keeps its retries" {
  var rig = Rig(loses: :turn)
  _ = rig.runner.start(rig.fill(2, 500, retries: 255))
  expect rig.finish() == [(23, :completed)]
  expect rig.endings_of(rig.valve)[..4]
    == [(3, :failed(:no_answer)), (4, :failed(:busy)), (5, :failed(:busy)), (7, :completed)]
  expect rig.runner.accepted_count() == 6 and rig.given(rig.pump) == 500
  expect rig.unclosed() == [[]]
}

// Fills vial 2, and runs until its dose is under way.
fn Rig.begin_filling(edit self) -> runner.ProcedureId {
  id = @runner.start(@fill(2, 500, retries: 2))
  @run_to(10)
  id
}

fn Rig.valve_position(self) -> Int { @runner.bench().bench.reading(@valve.part).position }

test "an aborted procedure's report tells whether its valve closed" {
  var sound = Rig(), jammed = Rig()
  sound.runner.abort(sound.begin_filling())
  jammed.runner.abort(jammed.begin_filling())
  jammed.set_jammed(jammed.valve, true)
  expect sound.finish() == [(22, :aborted)] and sound.valve_position() == 0
  expect jammed.finish() == [(20, :aborted)] and jammed.valve_position() == 2
  expect sound.unclosed() == [[]] and jammed.unclosed() == [[jammed.valve.id]]
}

test "a valve that was pulled out is listed, but not by a procedure that was still waiting" {
  var rig = Rig()
  _ = rig.runner.start(rig.fill(2, 500, retries: 2))
  _ = rig.runner.start(rig.fill(3, 500, retries: 2))
  rig.run_to(10)
  rig.runner.bench().bench.unplug(rig.valve.part)
  expect rig.finish() == [(11, :removed(rig.valve.id)), (17, :removed(rig.valve.id))]
  expect rig.reports[0].1.id.number == 1 and rig.unclosed() == [[], [rig.valve.id]]
}

test "devices are listed in the closing's order, and not in that of their failures" {
  var rig = Rig()
  Rig { valve, pump, syringe, .. } = copy rig
  _ = rig.runner.start(Procedure {
    stages: [:requests([(valve.id, :switch(2))])],
    closing: [(syringe.id, :dose(500)), (valve.id, :switch(0)), (pump.id, :dose(5))],
    retries: 2,
  })

  // The pump uses up its retries, the valve needs one, and the syringe's dose is cancelled.
  rig.run_to(6)
  for unit in [pump, valve] { rig.set_jammed(unit, true) }
  rig.run_to(7)
  rig.set_jammed(valve, false)
  rig.run_to(20)

  // The valve has closed by now, so its removal doesn't list it.
  for unit in [valve, syringe] { rig.runner.bench().bench.unplug(unit.part) }
  expect rig.finish() == [(21, :failed(pump.id, :jammed))]
  expect rig.endings_of(valve)[1..] == [(7, :failed(:jammed)), (12, :completed)]
  expect rig.unclosed() == [[syringe.id, pump.id]]
}
