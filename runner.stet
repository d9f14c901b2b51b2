// A Runner takes a bus over, offers all its calls, and runs procedures on it.
//
// It's apart from Bus so that a program with no procedures pays nothing for them. It never lends
// the bus out, since a request could then go round a reservation.

pub module

import ./benchbus { Bus, DeviceId, FindError, Refusal, TransferId, Unavailable }
import ./description { Description }
import ./drivers { Rejection, Request }
import ./procedure { BadRequest, Malformed, Procedure }
import ./protocol { Socket, Wire }
import ./stack/dispatcher { Dispatcher }
import ./stack/inbox { Inbox }
import ./stack/run { Run }

// Each runner numbers its procedures from 0, so an id has the root hub's to say which bus it means.
pub type ProcedureId { root_hub: DeviceId, pub readonly number: Int }

pub ProcedureId is Equal

ProcedureId is Shown {
  fn text(self) -> Text {
    bench = @root_hub.bench_number
    if bench == 0 { "procedure {@number}" } else { "procedure {@number} on bench {bench}" }
  }
}

// The first four are the bus's. A procedure's event comes after all of those from the same step.
pub type Event =
  | attached(DeviceId)
  | refused(DeviceId, Refusal)
  | ended(DeviceId, TransferId, benchbus.Outcome)
  | removed(DeviceId)
  | procedure_ended(Report)

// Another package can't print an event or a report by its parts, since a report holds a list.
Event is Shown {
  fn text(self) -> Text {
    match self {
      :attached(id) => "attached({id})"
      :refused(id, why) => "refused({id}, {why})"
      :ended(id, transfer, outcome) => "ended({id}, {transfer}, {outcome})"
      :removed(id) => "removed({id})"
      :procedure_ended(report) => "procedure_ended({report})"
    }
  }
}

pub data Report {
  id: ProcedureId,
  finished_stages: Size,
  outcome: procedure.Outcome,

  // The devices whose closing request didn't complete on any try, in the closing's order. A
  // procedure that stopped while it was waiting had no closing to run, and lists none.
  unclosed: List<DeviceId> = [],
}

Report is Shown {
  fn text(self) -> Text {
    Report { id, finished_stages, outcome, unclosed } = self
    "Report \{ id: {id}, finished_stages: {finished_stages}, outcome: {outcome}, "
      + "unclosed: {unclosed} }"
  }
}

pub table Conflict | meaning: Str {
  reserved         | "the device is reserved by a procedure"
}

Conflict is Shown {
  fn text(self) -> Text { @meaning }
}

pub table AbortError | meaning: Str {
  ended              | "the procedure has ended"
  earlier_bus        | "the procedure was started on an earlier bus"
  other_bench        | "the procedure is on another bench"
}

AbortError is Shown {
  fn text(self) -> Text { @meaning }
}

// The bus keeps its own events, so a report says how many of those come before it.
type PlacedReport { position: Int, report: Report }

pub type Runner<W: Wire + Owned> {
  bus: Bus<W>,
  procedures: Dispatcher = Dispatcher(),
  reports: Inbox<PlacedReport> = Inbox.new(),
  bus_events_read: Int = 0,
}
  // From a procedure's beginning to its end, its devices have no pending transfers but its own, and
  // each stage that it counts as finished really is.
  claim @procedures.agrees_with(@bus.transfers(), @bus.now())

  // A procedure has stopped if any device that it names has been removed.
  claim @procedures.has_what_it_needs(@bus)

  claim are_reported(@procedures, @reports.history())

// Whether each procedure that was accepted either hasn't ended or has just one report, and there
// are no other reports.
spec fn are_reported(procedures: Dispatcher, reports: [PlacedReport]) -> Bool {
  every number: Int {
    report_count(reports, number)
      == Int(0 <= number < procedures.started_count and not procedures.has(number))
  }
}

spec fn report_count(reports: [PlacedReport], number: Int) -> Int {
  reports.count(placed => placed.report.id.number == number)
}

// The bus keeps its time, its ids, its pending transfers and its unread events.
pub fn Runner.new(take bus: Bus<W>) -> Runner<W> { Runner { bus } }

pub fn Runner.bench(self) -> edit W { @bus.bench }

// Gives the bench up for a new bus. Pending transfers, procedures and unread events are dropped.
pub fn Runner.into_bench(take self) -> W { take @bus.bench }

// This is as on Bus, but a request that the bus would accept fails if its device is reserved.
pub inline fn Runner.submit(edit self, id: DeviceId, request: Request) -> TransferId
    fails Unavailable | Rejection | Conflict {
  spec is_acceptable = (old @bus).command_for(id, request) is not none
  claim succeeds == (is_acceptable and not @procedures.names(id))
  claim (fails Conflict.reserved) == (is_acceptable and @procedures.names(id))
  claim if fails { identical(self, old self) }

  if @procedures.is_reserved(id) {
    _ = @bus.preview_command(id, request)  // The bus's own reasons come first.
    fail Conflict.reserved
  }

  transfer = @bus.submit(id, request)
  proof dispatcher.all_stay_on_course(
    @procedures,
    (old @bus).transfers(),
    @bus.transfers(),
    @bus.now(),
  )
  transfer
}

// If this returns, one `procedure_ended` event will follow. If it fails, nothing has changed.
pub fn Runner.start(edit self, take plan: Procedure) -> ProcedureId fails Malformed | BadRequest {
  claim if succeeds {
    result.number == old @procedures.started_count and @procedures.plan(result.number) == old plan
  } else {
    identical(self, old self)
  }

  plan.check(@bus)
  ProcedureId { root_hub: @bus.root_hub(), number: @procedures.add(plan, @bus.now() + 1) }
}

// Stops a procedure. Its transfers that are already queued run to their end, and then it closes.
pub fn Runner.abort(edit self, id: ProcedureId) fails AbortError {
  claim succeeds == (id.root_hub == (old @bus).root_hub() and (old @procedures).has(id.number))
  claim if succeeds { @procedures.has_stopped(id.number) } else { identical(self, old self) }

  root_hub = @bus.root_hub()
  if id.root_hub.bench_number != root_hub.bench_number { fail :other_bench }
  if id.root_hub != root_hub { fail :earlier_bus }
  if not @procedures.has(id.number) { fail :ended }
  @procedures.stop(id.number, :aborted, @bus.now() + 1)
  proof dispatcher.agrees_once_stopped(old @procedures, @procedures, @bus.transfers(), @bus.now())
}

// Lets one tick pass on the bus, and then lets procedures begin, move on and end.
pub fn Runner.step(edit self) {
  @reports.tidy()
  earlier_events = @bus.unread().size
  @bus.step()
  proof dispatcher.still_agrees(
    @procedures,
    (old @bus).transfers(),
    @bus.transfers(),
    (old @bus).now(),
  )
  if @procedures.size() == 0 { return }

  events = @bus.unread()[earlier_events..]
  for at, event in events {
    invariant @procedures.agrees_with(@bus.transfers(), @bus.now())
      and @procedures.has_only_lost(old @procedures, none)
    invariant every device: DeviceId {
      if @procedures.relies_on(device) {
        (old @bus).is_present(device) and not events[..at].has(:removed(device))
      }
    }

    @procedures.note(event, @bus)
  }

  while @procedures.next_ending(edit @bus) is some(run) {
    invariant are_reported(@procedures, @reports.history())

    position = @bus_events_read + @bus.unread().size
    @reports.push(PlacedReport { position, report: report_of(run, @bus) })
  }
}

fn report_of<W: Wire + Owned>(run: Run, bus: Bus<W>) -> Report {
  proved require run.has_ended() and run.is_on_course(bus.transfers(), bus.now())
  claim result.id.number == run.number and result.finished_stages == run.finished_stages
  claim if result.outcome is :completed { run.was_carried_out(bus.transfers(), bus.now()) }
  claim run.has_left_unclosed(result.unclosed, bus.transfers())

  id = ProcedureId { root_hub: bus.root_hub(), number: run.number }
  Report {
    id,
    finished_stages: run.finished_stages,
    outcome: run.outcome,
    unclosed: run.unclosed(proof_only(bus.transfers())),
  }
}

// Steps once, and then until every transfer and every procedure has ended.
pub fn Runner.run_until_idle(edit self) {
  claim @pending_count() == 0
  claim every number in 0..@procedures.started_count {
    report_count(@reports.history(), number) == 1
  }

  @step()
  while @pending_count() > 0 or @procedure_count() > 0 { @step() }
}

// Returns the oldest event that hasn't been read. Events are kept until they're read.
pub inline fn Runner.next_event(edit self) -> Event? {
  // No report is passed over, and none is returned twice.
  spec delivered = (old @reports).delivered()
  claim if result is some(:procedure_ended(report)) {
    @reports.history().get(delivered)?.report == report and @reports.delivered() == delivered + 1
  } else {
    @reports.delivered() == delivered
  }

  if @reports.unread().first()?.position == @bus_events_read {
    return :procedure_ended((try @reports.pop()).report)
  }

  event = try @bus.next_event()
  @bus_events_read += 1
  match event {
    :attached(id) => :attached(id)
    :refused(id, why) => :refused(id, why)
    :ended(id, transfer, outcome) => :ended(id, transfer, outcome)
    :removed(id) => :removed(id)
  }
}

// Returns how many procedures were accepted and haven't ended.
pub fn Runner.procedure_count(self) -> Int { @procedures.size() }

// The rest are just as they are on Bus.

pub fn Runner.now(self) -> Int { @bus.now() }
pub fn Runner.accepted_count(self) -> Int { @bus.accepted_count }
pub fn Runner.pending_count(self) -> Int { @bus.pending_count }
pub fn Runner.attached(self) -> List<DeviceId> { @bus.attached() }
pub fn Runner.description(self, id: DeviceId) -> read Description? { @bus.description(id) }
pub fn Runner.driver_name(self, id: DeviceId) -> Str? { @bus.driver_name(id) }
pub fn Runner.socket(self, id: DeviceId) -> Socket? { @bus.socket(id) }

pub fn Runner.find(self, matches: fn(Description) -> Bool) -> DeviceId fails FindError {
  @bus.find(matches)
}
