// The one way for a test of procedures to build a bench, step it, jam it and see what happened.

import benchbus { Bus, DeviceId, Outcome }
import ../bench { Bench, PartId, Reading, root }
import ../catalog { Blueprint }
import ../drivers { Driver }
import ../procedure { Procedure }
import ../protocol { Address }
import ../runner { Event, Report, Runner }
import ./lossy_wire { Fate, Lossy }
import ./mixing { Kit, kit_blueprints, kit_of }

// What a test calls the part that started out on each port, from 0.
pub type Role = valve | water | dye | stirrer

pub type Lab {
  pub runner: Runner<Lossy>,
  parts: List<PartId>,               // By role.
  ids: List<DeviceId> = [],          // By role, as they were when the bus took over.
  history: List<(Int, Event)> = [],  // Each event, and the tick on which it was read.
}

// A smaller bench than the kit's.
pub fn valve_and_pump() -> List<Blueprint> { [catalog.valve(1, 6), catalog.pump(2, 50_000)] }

// The arrivals have been read, and no tick has passed.
pub fn Lab.new(
  blueprints: List<Blueprint> = kit_blueprints(),
  number: u16 = 0,
  with_drivers: List<Driver> = drivers.standard(),
  fates: List<Fate> = [],
  undescribed: Address? = none,
) -> Lab {
  var made = Bench(u8(blueprints.size), number: number), parts = List<PartId>()
  for port, blueprint in blueprints { parts.push(made.plug_new(blueprint, root, u8(port))) }
  var wire = Lossy(made, parts[Int(Role.water)], fates)
  wire.undescribed = undescribed
  lab_on(Bus.new(wire, with_drivers), parts)
}

// Has a new bus take the bench over.
pub fn Lab.restarted(take self) -> Lab {
  Lab { runner: earlier, parts, .. } = take self
  lab_on(Bus.new(earlier.into_bench()), parts)
}

fn lab_on(take bus: Bus<Lossy>, take parts: List<PartId>) -> Lab {
  var lab = Lab { runner: Runner.new(bus), parts }
  _ = lab.read_events()
  for (_, event) in lab.history {
    if event is :attached(id) | :refused(id, _) { lab.ids.push(id) }
  }

  lab
}

pub fn Lab.id(self, role: Role) -> DeviceId { @ids[Int(role)] }
pub fn Lab.kit(self) -> Kit<DeviceId> { kit_of(@ids) }

// A procedure that only switches the valve to 2, and closes it.
pub fn Lab.visit(self) -> Procedure {
  Procedure {
    stages: [:requests([(@id(:valve), :switch(2))])],
    closing: [(@id(:valve), :switch(0))],
  }
}

// A procedure that switches the valve to a vial, doses water into it, and closes the valve.
pub fn Lab.fill(self, vial: u8, microliters: u32, retries: u8) -> Procedure {
  (valve, water) = (@id(:valve), @id(:water))
  Procedure {
    stages: [:requests([(valve, :switch(vial))]), :requests([(water, :dose(microliters))])],
    closing: [(valve, :switch(0))],
    retries,
  }
}

// The fates that lose just the reply to the second transfer's start, such as a fill's dose.
pub const second_reply_lost: List<Fate> = [:delivered, :delivered, :reply_lost]

// What can be done to the hardware, and seen of it.

fn Lab.bench(self) -> edit Bench { @runner.bench().bench }
fn Lab.part(self, role: Role) -> PartId { @parts[Int(role)] }

pub fn Lab.set_jammed(edit self, role: Role, is_jammed: Bool) {
  @bench().set_jammed(@part(role), is_jammed)
}

pub fn Lab.jam(edit self, role: Role) { @set_jammed(role, true) }
pub fn Lab.free(edit self, role: Role) { @set_jammed(role, false) }
pub fn Lab.unplug(edit self, role: Role) { @bench().unplug(@part(role)) }
pub fn Lab.plug(edit self, role: Role, port: u8) { @bench().plug(@part(role), root, port) }
pub fn Lab.cut_power(edit self) { _ = @bench().reset() }

pub fn Lab.replug(edit self, role: Role) {
  @unplug(role)
  @plug(role, u8(Int(role)))
}

pub fn Lab.reading(self, role: Role) -> Reading { @bench().reading(@part(role)) }
pub fn Lab.given(self, pump: Role) -> Int { @reading(pump).dispensed_microliters }
pub fn Lab.dispensed(self) -> (Int, Int) { (@given(:water), @given(:dye)) }

pub fn Lab.is_safe(self) -> Bool {
  @reading(:stirrer).rpm == 0 and @reading(:valve).position == 0
}

// Steps until a tick, and returns the log of those steps. Each line begins with its tick.
pub fn Lab.run_to(edit self, tick: Int) -> ignorable List<Text> {
  var log = List<Text>()
  while @runner.now() < tick {
    @runner.step()
    for line in @read_events() { log.push("{@runner.now()}: {line}") }
  }

  log
}

pub fn Lab.step(edit self) { @run_to(@runner.now() + 1) }

// Runs until every procedure has ended, and then for as long as a stray dose could last. Returns
// when and how each ended.
pub fn Lab.finish(edit self) -> List<(Int, procedure.Outcome)> {
  while @runner.procedure_count() > 0 { @step() }
  @run_to(@runner.now() + 200)
  @history.filter_map(((tick, event)) => {
    if event is :procedure_ended(report) { (tick, report.outcome) } else { none }
  })
}

// Returns the events of one tick, as they print.
pub fn Lab.events_on(self, wanted: Int) -> List<Text> {
  @history.filter_map(((tick, event)) => if tick == wanted { "{event}" } else { none })
}

pub fn Lab.reports(self) -> List<Report> {
  @history.filter_map(((_, event)) => if event is :procedure_ended(report) { report } else { none })
}

pub fn Lab.unclosed(self) -> List<List<DeviceId>> { @reports().map(report => report.unclosed) }

// Returns when and how each of a device's transfers ended.
pub fn Lab.endings_of(self, role: Role) -> List<(Int, Outcome)> {
  @history.filter_map(((tick, event)) => {
    if event is :ended(id, _, outcome) and id == @id(role) { (tick, outcome) } else { none }
  })
}

// Returns a line for each unread event, apart from arrivals.
pub fn Lab.read_events(edit self) -> List<Text> {
  var lines = List<Text>()
  while @runner.next_event() is some(event) {
    if @line_for(event) is some(line) { lines.push(line) }
    @history.push((@runner.now(), event))
  }

  lines
}

fn Lab.line_for(self, event: Event) -> Text? {
  match event {
    :attached(_) | :refused(_, _) => none
    :ended(id, _, outcome) => "{@name(id)} {outcome}"
    :removed(id) => "{@name(id)} removed"
    :procedure_ended(report) => {
      outcome = match report.outcome {
        :failed(id, fault) => "failed({@name(id)}, {fault.name})"
        :removed(id) => "removed({@name(id)})"
        :completed | :aborted => "{report.outcome}"
      }

      "{report.id} {outcome} with {report.finished_stages}"
    }
  }
}

fn Lab.name(self, id: DeviceId) -> Str {
  at = @ids.find(id) else return "newcomer"
  Role.all[at].name
}

// Returns the log of a device's transfers that fail on these ticks because it's jammed.
pub fn jams(role: Role, ticks: [Int]) -> List<Text> {
  ticks.map(tick => "{tick}: {role} failed(the device is jammed)")
}
