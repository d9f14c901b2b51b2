// A runner's events and reports read just as Stet would print them by their parts.
// test/printing.sh checks that a program outside the package can print them.

import benchbus { DeviceId }
import ../procedure
import ../runner { ProcedureId }

// These have no text of their own.
type Event = procedure_ended(Report)

data Report {
  id: ProcedureId,
  finished_stages: Size,
  outcome: procedure.Outcome,
  unclosed: List<DeviceId>,
}

test "a report reads as its fields do, alone, in an event or in a list" (plain: Report) {
  Report { id, finished_stages, outcome, unclosed } = plain
  report = runner.Report { id, finished_stages, outcome, unclosed }
  expect "{report}" == "{plain}"
  expect "{[report, report]}" == "{[plain, plain]}"

  (event, plain_event) = (runner.Event.procedure_ended(report), Event.procedure_ended(plain))
  expect "{event}" == "{plain_event}"
  expect "{[event, event]}" == "{[plain_event, plain_event]}"
}

test "any of a bus's events reads the same from a runner" (event: benchbus.Event) {
  passed_on: runner.Event = match event {
    :attached(id) => :attached(id)
    :refused(id, why) => :refused(id, why)
    :ended(id, transfer, outcome) => :ended(id, transfer, outcome)
    :removed(id) => :removed(id)
  }

  expect "{passed_on}" == "{event}"
}
