# Notes

## Open questions about the spec
- Should a runner's events also read just as a bus's do in `Log.line` and `Console.line`? They do in
  `Console.print` and any ordinary string. But those two calls quote a runner's event whole and cut it
  off at 1,000 bytes, where they quote a bus's part by part. Making them agree would change how a bus's
  events read there, so that's left alone.

## Rules that must always hold
1. Every transfer that the bus accepts ends exactly once, as completed, failed or cancelled, even if
   its device is pulled out halfway.
2. A command meant for a departed pump never reaches a newcomer that inherits its address, even
   after a new bus has taken the bench over.
3. No dose is given twice. A transfer that completed was carried out in full, and one that was
   cancelled unsent wasn't carried out at all. Whatever the driver, a dose is never retried if any of it
   may have been given, or if it found its pump already running.
4. Pulling out a hub removes everything beneath it, stops the procedures that name those devices, and
   disturbs nothing else. It costs only as much as that branch and those procedures.
5. A device with a malformed description is refused, and the rest of the bench carries on.
6. A device gets the driver that fits it best.
7. An id from a bench with another number never moves or describes anything on this one.
8. A device that answers every call never has a transfer fail as `:no_answer`.
9. Every command that the bus sends belongs to a transfer that it accepted for that very device.
10. A stage never begins unless all before it have finished and its procedure hasn't stopped.
11. From a procedure's beginning to its end, its devices get no commands but its own.
12. Every accepted procedure ends exactly once, and as completed only if all its requests were carried
    out in full, on whichever try.
13. No request is retried more often than its procedure allows.
14. No retry of a stage's request is queued once its procedure has stopped.
15. A procedure with no retries stops at its first failure, and queues each request once at most.
16. Once a procedure has begun, its report lists just those devices whose closing request didn't
    complete.
17. A program outside the package can be released, with a bus or a runner, on the bench or on a Wire
    that wraps it.
18. A program outside the package can print any event or report that a bus or a runner gives it, or a
    list of them. The text is the same as inside the package, and on one line.

## Other rules that a user would notice
- A failed transfer doesn't hold back those queued behind it, so a program whose next step depends on
  the last should wait for its outcome, or use a procedure.
- A pump that's pulled out and plugged back in is a newcomer. Its old work stays cancelled, and its
  old id is refused.
- The Wire's calls need no token. A program leaves them to the bus, apart from `reset`. If it gives a
  newcomer a departed pump's address with `assign`, that pump's doses reach the newcomer.
- A step has no limit, since it must know of every removal before it sends a command. So a Wire must
  run out of changes within each tick, as `Bench` does.
- A transfer that's submitted after its device is pulled, but before the next step, is accepted and
  then cancelled as unsent.
- A dose that had just finished when its pump was pulled is cancelled in flight, since the bus never
  heard the result.
- A transfer whose device doesn't answer waits one tick for a removal to cancel it, and then fails as
  `:no_answer`. The device may be carrying it out all the same, and until that's done, each transfer
  that's sent to it fails as `:busy`, without being carried out.
- If a Wire itself replies `:fault(:no_answer)`, the bus takes its word that the device didn't answer,
  and fails the transfer at once.
- Only a removal cancels a transfer. A program can't withdraw one.
- A refused device keeps its address and gets no commands, and is reported as removed when it's
  pulled. Nothing beneath a refused hub is seen.
- A hub that describes fewer ports than it has is used only on those. Hubs never get a driver.
- A new bus on a used bench cuts the power and finds every device as a newcomer. The old bus's pending
  transfers, procedures and unread events go with it, so run it until it's idle and read them first.
- The drivers are fixed when the bus is made. A device that none will have stays attached without one.
- A part that loses power stops: a pump where it is, a valve closed and a stirrer at rest.
- A pump fails a dose that its supply can't cover, without giving any of it.
- Parts stay on the bench when they're unplugged, so a bench's memory grows with the parts ever added.
- A procedure that's malformed in several ways is refused for having no stage of requests, or else for
  its first bad stage, or else for its closing.
- A removal stops a procedure on the step that notices it. So a procedure that names a device which was
  just pulled is accepted, and an abort before that step is the first cause.
- A procedure that has stopped can still be aborted until it ends, which changes nothing.
- A stage whose requests all complete counts as finished, even if its procedure had stopped by then.
  So does a pause whose ticks have all passed.
- A switch or a stir that finds its device busy, even in the closing, gets its procedure's retries and
  no others.
- A device whose closing request completed isn't listed as unclosed, even if it's removed before the
  procedure ends. One whose closing request went unanswered is listed, though it may have closed.
- A failure that has a retry left is never a procedure's cause, even if something else stops the
  procedure later in that step, so that the retry isn't queued.
