# Notes

## Rules that must always hold
- Every transfer that the bus accepts ends exactly once, as completed, failed or cancelled, even if
  its device is pulled out halfway.
- An outcome is true. A transfer that completed was carried out in full, one that was cancelled unsent
  wasn't carried out at all, and none fails as `:no_answer` if its device answers every call.
- Every command that the bus sends belongs to a transfer that it accepted for that very device. So a
  departed pump's command never reaches a newcomer that inherits its address, even after a new bus has
  taken the bench over.
- An id from a bench with another number never moves or describes anything on this one.
- No dose is given twice. Whatever the driver, a dose is never retried if any of it may have been
  given, or if it found its pump already running.
- Pulling out a hub removes everything beneath it, stops the procedures that name those devices, and
  disturbs nothing else. It costs only as much as that branch and those procedures.
- A device with a malformed description is refused, and the rest of the bench carries on.
- A device gets the driver that fits it best.
- A stage never begins unless all before it have finished and its procedure hasn't stopped.
- From a procedure's beginning to its end, its devices get no commands but its own.
- No request is retried more often than its procedure allows. A failure with no retry left stops the
  procedure, and no retry of a stage's request is queued once it has stopped.
- Every accepted procedure ends exactly once, and as completed only if all its requests were carried
  out in full, on whichever try. If it had begun, its report lists just those devices whose closing
  request didn't complete.
- A program outside the package can be released, with a bus or a runner, on the bench or on a Wire
  that wraps it. It can print any event or report, or a list of them, on one line and with the same
  text as inside the package.

## Other rules that a user would notice

### Devices
- A pump that's pulled out and plugged back in is a newcomer. Its old work stays cancelled, and its
  address is reused at once.
- A refused device keeps its address and gets no commands, and is reported as removed when it's
  pulled. Nothing beneath a refused hub is seen.
- A hub that describes fewer ports than it has is used only on those.
- A match on a model's revisions beats one on the model, which beats one on the vendor and kind, which
  beats one on the kind alone. A driver's probe can turn a device down.
- The drivers are fixed when the bus is made. A device that none will have stays attached without one.
- After a power cut, the next step removes every device and finds it again.
- A new bus on a used bench cuts the power and finds every device as a newcomer. The old bus's pending
  transfers, procedures and unread events go with it, so run it until it's idle and read them first.

### Transfers
- A device says how long a command will take, and is left alone until then.
- A transfer that's submitted after its device is pulled, but before the next step, is accepted and
  then cancelled as unsent.
- A dose that had just finished when its pump was pulled is cancelled in flight, since the bus never
  heard the result.
- A transfer whose device doesn't answer waits one tick for a removal to cancel it, and then fails as
  `:no_answer`. The device may be carrying it out all the same, and until that's done, each transfer
  that's sent to it fails as `:busy`, without being carried out.
- If a Wire itself replies `:fault(:no_answer)`, the bus takes its word that the device didn't answer,
  and fails the transfer at once.

### Procedures
- A procedure is malformed if it has no stage of requests, or else if a stage is empty, pauses for
  under one tick or names a device twice, or else if its closing does. The first of those is the one
  reported. One that's well formed is refused for the `place` and `reason` of its first bad request.
- A procedure begins once every earlier one that shares a device has ended, and none of its devices
  has a transfer pending. Procedures begin, move on and end only at the end of a step, oldest first,
  and a report comes after that step's other events.
- A retry is a new transfer, with its own id and event. It's queued at the end of the step on which
  the last try failed, without waiting for the stage's other transfers, and several go in the order in
  which they failed. The closing's requests are retried even after a stop. Plain requests and
  cancelled transfers never are.
- Stopping cuts a pause short. The first cause is the outcome even if it arises during the closing.
- The closing is queued once no transfer of the procedure's is pending. It leaves out the devices that
  have been removed, and those are listed as unclosed.
- A removal stops a procedure on the step that notices it. So a procedure that names a device which
  was just pulled is accepted, and an abort before that step is the first cause.
- A procedure that has stopped can still be aborted until it ends, which changes nothing.
- A stage whose requests all complete counts as finished, even if its procedure had stopped by then.
  So does a pause whose ticks have all passed.
- A device whose closing request completed isn't listed as unclosed, even if it's removed before the
  procedure ends. One whose closing request went unanswered is listed, though it may have closed.
- A failure that has a retry left is never a procedure's cause, even if something else stops the
  procedure later in that step, so that the retry isn't queued.

### Printing
- A bus's four events read the same from a runner.
- An id's text ends in " on bench 2" if that's its bench's number, and has no such ending for 0.
- A program outside the package can't print a `Bus`, `Runner`, `Bench`, `Blueprint`, `Description`,
  `Driver`, `Procedure` or a procedure's `Stage`.

### The bench
- A bench's number, from 0 to 65,535, stays with it through a power cut, under a new bus and behind a
  Wire that passes its calls on. An id has it as `bench_number`, and ids with different numbers are
  never equal. `submit` fails as `:other_bench` ahead of any other reason.
- The Wire's calls need no token. If a program gives a newcomer a departed pump's address with
  `assign`, that pump's doses reach the newcomer.
- A part that loses power stops: a pump where it is, a valve closed and a stirrer at rest.
- A pump fails a dose that its supply can't cover, without giving any of it.
- Parts stay on the bench when they're unplugged, so a bench's memory grows with the parts ever added.
