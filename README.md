# benchbus

A hot-plug bus stack for a simulated chemistry bench, as a Stet package. Pumps, valves and stirrers
snap together through hubs. The bus walks the tree, assigns addresses, parses each device's
description, binds the best driver and runs transfers. Anything can be pulled out at any moment, and
the work beneath it is cancelled.

## Start here

Add the package to your program with `stet add PATH/TO/THIS/FOLDER lab/benchbus`, and then:

```stet
import lab/benchbus { Bus }
import lab/benchbus/bench { Bench, root }
import lab/benchbus/catalog

fn main() {
  var bus = Bus.new(Bench(4))
  hub = bus.bench.plug_new(catalog.hub(serial: 1, ports: 4), root, port: 0)
  _ = bus.bench.plug_new(catalog.pump(serial: 2, supply_microliters: 50_000), hub, port: 0)
  bus.step()  // The bus finds the hub and the pump, and binds the pump's driver.

  pump = bus.find(device => device.serial == 2)
  for _ in 0..3 { _ = bus.submit(pump, :dose(500)) }
  for _ in 0..15 { bus.step() }
  bus.bench.unplug(hub)
  bus.run_until_idle()

  while bus.next_event() is some(event) {
    if event is :ended(_, transfer, outcome) { Console.print("dose {Int(transfer)}: {outcome}") }
  }
}
```
```text
dose 0: completed
dose 1: cancelled(in_flight)
dose 2: cancelled(unsent)
```

There are two longer experiments. demo/main.stet is a titration that survives a knocked-out hub and a
corrupt spare pump, and examples/dilution.stet fills a row of vials with procedures. To try one:

    stet build demo/main.stet -o tmp/demo && tmp/demo

## Using it

| Call | What it does |
|-|-|
| `Bus.new(bench, drivers)` | Takes over a bench and discovers what's on it. The drivers default to `drivers.standard()`. |
| `bus.bench.add`, `plug`, `plug_new`, `unplug` | Build and rearrange the hardware. The bus notices on its next step. |
| `bus.bench.reading`, `set_jammed` | Look at what a part has really done, or break it. |
| `bus.bench.reset()` | Cuts the power for a moment. On its next step the bus removes every device, and finds it again. |
| `bus.find(test)`, `attached()` | Return devices' ids. `description`, `driver_name` and `socket` say more about one. |
| `bus.submit(id, request)` | Queues `:dose(microliters)`, `:switch(position)` or `:stir(rpm)`, or fails and queues nothing. |
| `bus.step()`, `run_until_idle()` | Let one tick pass, or as many as the pending transfers need. |
| `bus.next_event()` | Returns the next `:attached`, `:refused`, `:ended` or `:removed`. Events pile up until you read them. |

**Ids.** An address is reused at once, but a `DeviceId` means one stay of one device, and is refused
once that device has been removed, or once a new bus has taken the bench over, as in
`Bus.new(take bus.bench, other_drivers)`.

**Moved parts.** Within one step, a part that has been moved may be reported as `:attached` before its
old stay has ended, and so before its old transfers are cancelled. Read all of a step's events before
you resume a part's work by its serial number.

**Several benches.** If your program has more than one, give each its own number, from 0 to 65,535, as
in `Bench(4, number: 2)`. The default is 0. The number stays with the bench through a power cut, under
a new bus and behind a Wire that passes its calls on. An id has it as `id.bench_number`, and its text
ends in " on bench 2", unless the number is 0. Ids with different numbers are never equal. Given an id
with another number, `submit` fails as `:other_bench`, ahead of any other reason, and `description`,
`driver_name` and `socket` return none. There are two limits:

- Benches with the same number can't be told apart, so an id from one may dose a pump on the other.
- A `PartId` isn't checked, so use it only with the bench that it came from.

**Scheduling.** Each device runs its transfers one at a time and in order, and devices run side by
side. A device says how long a command will take, and is left alone until then. No transfer is ever
resent.

**Outcomes.** A transfer ends as `:completed`, `:failed(fault)`, `:cancelled(:unsent)` or
`:cancelled(:in_flight)`. A dose that was cancelled in flight, or failed as `:jammed` or `:no_answer`,
may have been given in part or in full, so don't simply repeat it.

**Drivers.** A `drivers.Driver` is a match table, a function that turns requests into commands, and an
optional probe that can turn a device down. A match on a model's revisions beats one on the model,
which beats one on the vendor and kind, which beats one on the kind alone. A tie goes to the driver
that's listed first. `drivers.standard()` shows how to write one.

**Parts and formats.** catalog.stet has the parts, and a `Blueprint` describes one of your own.
description.stet gives the description's bytes, and protocol.stet the bus protocol. A bus runs on any
`protocol.Wire`, so you can wrap the bench to trace it, as outside/wires.stet does. Leave the Wire's calls
to the bus, apart from `reset`. A Wire needn't have its own `start_next`, which only saves time, and
mustn't if it can lose a reply. A Wire must run out of changes within each tick: a step has to know of
every removal before it sends a command, so it calls `next_change` until that returns none, with no
limit.

## Procedures

A `Runner` takes a bus over, and runs whole procedures on it. Here nothing is dosed unless the valve
reaches vial 2:

```stet
import lab/benchbus/procedure { Procedure }
import lab/benchbus/runner { Runner }

var lab = Runner.new(bus)
_ = lab.start(Procedure {
  stages: [
    :requests([(valve, :switch(2))]),
    :requests([(water, :dose(500)), (dye, :dose(50))]),  // These run side by side.
    :requests([(stirrer, :stir(300))]),
    :pause(10),
  ],
  closing: [(stirrer, :stir(0)), (valve, :switch(0))],
  retries: 2,  // For each request. The default is 0.
})

lab.run_until_idle()
while lab.next_event() is some(event) {
  :procedure_ended(report) = event else continue
  Console.print("{report.id}: {report.outcome}")
  for device in report.unclosed { Console.print("{device} wasn't closed") }
}
```

A runner has all the bus's calls, though `bench()`, `accepted_count()` and `pending_count()` are
methods. It adds or changes these:

| Call | What it does |
|-|-|
| `start(procedure)` | Returns its id. Or it changes nothing, and fails as `Malformed`, or else as a `BadRequest` with the first refused request's `place` and `reason`. |
| `abort(id)` | Stops a procedure. Or it changes nothing, and fails as `:other_bench`, `:earlier_bus` or `:ended`. |
| `submit(id, request)` | Fails as `:reserved` if the bus would accept it, but a procedure that hasn't ended names the device. |
| `run_until_idle()` | Waits for every procedure too. `procedure_count()` says how many haven't ended. |
| `next_event()` | Also returns one `:procedure_ended` for each procedure, after its transfers' events, with its `id`, `finished_stages`, `outcome` and `unclosed`. |
| `into_bench()` | Gives the bench up, as in `Bus.new(lab.into_bench())`, and drops the procedures. |

**Form.** A procedure is malformed if it has no stage of requests, an empty stage, a pause under one
tick, or a device twice in one stage or in the closing.

**Timing.** A procedure begins once every earlier one that shares a device has ended, and none of its
devices has a transfer pending. Procedures begin, move on and end only at the end of a step, oldest
first. A stage is finished when each of its requests has completed, on whichever try, or its ticks have
passed.

**Retries.** Each request has the procedure's `retries` to itself, from 0 to 255. If its transfer fails
and it has one left, it's queued again at the end of that step, without waiting for the stage's other
transfers. Several go in the order in which they failed. A retry is a new transfer, with its own id and
event. Once a procedure has stopped, a stage's requests get no more retries, but the closing's still
do. Plain requests and cancelled transfers are never retried.

**Stopping.** A procedure stops if one of its transfers fails with no retry left, if any device that it
names is removed, or if it's aborted. No further stage begins, and a pause is cut short. Its outcome is
`:completed`, or else the first cause, even during the closing: `:failed(device, fault)`,
`:removed(device)` or `:aborted`.

**Closing.** Once it has finished or stopped, and has no transfer pending, its closing requests are
queued, except those for removed devices. One that stops while it's waiting ends without them. A
report's `unclosed` lists the devices whose closing request didn't complete on any try, in the
closing's order, whether it failed, was cancelled or was left out because its device had been removed.
It's empty for a procedure that stopped while it was waiting.

**Keeping a log.** `Console.print("{event}")` prints any event on one line.
A report prints too, and so does a list of either. The bus's four events read the same from a
runner, and a procedure's reads like this:

```text
procedure_ended(Report { id: procedure 0, finished_stages: 1, outcome: aborted, unclosed: [device 1 at address 1] })
```

`Log.line` and `Console.line` take a runner's event or a report as one text. So they put all of it in
quotes, and cut it off at 1,000 bytes, which is about 35 unclosed devices. `Console.print` does neither.

Procedures have some limits:

- **Stopping isn't an emergency stop.** Transfers that are already queued run to their end, even those
  that haven't been sent yet, and the closing waits for them. So if one request depends on another, put
  it in a later stage.
- **A dose is only retried if an idle pump turned it away,** as when it was already jammed or short of
  liquid. One that jams while it runs, or fails as `:no_answer`, may have been given in part or in
  full. One that fails as `:busy` has found a stray dose running. Each counts as having no retry left,
  even in the closing. A request counts as a dose if it's a `:dose`, or if its driver makes a `dose` or
  `push` command of it.
- **A stray dose can go unnoticed.** After a `:no_answer`, a pump may run on into the next procedure's
  vial. That procedure fails if it finds the pump busy. But if the stray dose ends before it reaches
  the pump, or it doesn't use that pump, it can end as `:completed` with the extra liquid in its vial.
- Retries don't wait. A device that keeps turning a request away uses up one on each tick, so give at
  least as many as the ticks that a jam or a busy spell may last.
- A procedure that stops doesn't hold back the next, which can begin on the same tick.
- A closing request can fail too. The outcome is only the first cause, so look at `unclosed` to know
  whether the bench was left safe.
- As with devices, ids from two benches with the same number can't be told apart.

## Speed

On one 2.4 GHz core, a bench of 400 instruments runs 100 million transfers with 100,000 replugs in about
3.3 seconds, or 100,000 procedures in about 0.2 seconds.

## What's proved

These rules hold whatever the wire answers.

**For a `Bus`:**

1. **One ending.** Each transfer that the bus accepted is either pending or has exactly one `:ended`
   event, and all have one when `run_until_idle` returns. `next_event` returns each event once, in
   order. A device with work always has a turn coming, and gets further on each turn.
2. **Nothing for a newcomer.** A command only goes to an address that was last given to its own
   device. A removed device's id is refused for good. A newcomer inherits no work and no driver.
3. **No dose twice.** Each transfer goes on the wire once at most, in its device's order, as the
   command that was queued. It ends as `:completed` only if the device said that it was done, and as
   `:cancelled(:unsent)` only if it never went on the wire.
4. **Removal.** Removing a device cancels its whole queue, in order, and then reports it as removed.
   Removing a branch takes everything that the bus has found beneath it, and nothing else. Devices that
   stay keep their work and their turns, and only a removal cancels a transfer.
5. **Descriptions.** The parser accepts just the bytes that follow the format, reads them rightly, and
   can't panic or hang. An encoded description reads back the same. A newcomer is reported as either
   attached or refused, and `submit` accepts nothing for one that was refused.
6. **Drivers.** Of the drivers that will have a device, it gets the one with the most specific match,
   and the first listed in a tie, but a hub gets none. `submit` accepts just what that driver does,
   and queues that driver's command. If it fails, it changes nothing. The standard translation accepts
   just what's within a device's limits, and the syringe's also refuses a dose that it would have to
   round. That each standard driver uses the right one is only tested.
7. **Other benches.** A bus keeps one bench number. `submit` fails as `:other_bench` just when an id
   has another, and changes nothing. `description`, `driver_name` and `socket` return none for that id.
8. **No false silence.** A transfer fails as `:no_answer` only if the wire gave no reply to its command
   or to the call for its result, or itself replied with that fault.
9. **No stray commands.** Each command that the bus sends is that of a transfer which `submit`
   accepted for the device that was last given that address.

Also, `find` returns the one attached device that passes its test, or rightly says that there are none
or several, as long as the test itself changes nothing.

**For a `Runner`:** those rules hold for the bus inside it. But it's only tested that a runner's
`submit` queues your request once, and that its `next_event` gives you each of the bus's events
unchanged. These are proved of procedures:

10. **Stages in order.** A stage begins once at most, and only if each request of the stages before it
    has a transfer that completed, and their pauses have passed. It never begins once its procedure has
    stopped. A call of `start` or `abort` that fails changes nothing.
11. **No one else's commands.** From a procedure's beginning to its end, each pending transfer for its
    devices is its own, and every older procedure that names one of them has ended. A plain request
    fails as `:reserved` just when the bus would accept it and a procedure names its device.
12. **One report.** Each procedure that was accepted either hasn't ended or has exactly one report, and
    all have one when `run_until_idle` returns. `next_event` returns reports in order, and none twice.
    One says `:completed` only if every pause passed, and every request, the closing's too, became a
    transfer for its device that completed. Which cause any other report gives is only tested.
13. **No extra retries.** A request, the closing's too, is retried no more often than its procedure
    allows, and only after its last try has failed. Each try is its driver's command for that request.
    For rule 3, whatever the driver, a dose is only retried if the pump turned its last try away before
    starting, and not as busy.
14. **No retry after a stop.** Nothing is queued for a stage once its procedure has stopped.
15. **No retries unless asked.** With no retries, each request gets one transfer at most.
16. **Nothing left open unsaid.** Once a procedure has begun, its report lists just the devices whose
    closing request has no transfer that completed, in the closing's order. One that never began lists
    none.

An abort always stops a procedure, and so does the bus's removal of a device that it names. So does a
failure with no retry left, once the procedure hears of it. That it hears on the same step is only
tested.

**Where the proofs stop.**

- They say nothing of what the hardware does with a command, so they don't rule out a stray dose.
- If a Wire's `start_next` returns none, rule 3 takes its word that it sent nothing.
- They're about one bus and its own calls. So they don't cover an id from another bench with the same
  number, or a program that calls `bus.bench.assign` itself or replaces `bus.bench`.
- Outside the parser they're about calls that return. So they don't rule out a panic, or a `step` or
  `run_until_idle` that never ends.

## What's only tested

- The simulated bench: that a command reaches the part with that address, that a part forgets its
  address when it's pulled, that a pump that says it's done has given the whole dose, and that one that
  turns a dose away has given none.
- That the bus's tree matches the bench. So the walk is only tested, and so is finding the branch that
  was pulled.
- That the bus parses the bytes that a newcomer sent, refuses it just when they're bad or missing, and
  gives the right reason.
- That a new bus refuses the ids of the last one on its bench, and that a bus recovers from a power
  cut.
- That a bench keeps its number and its bus takes that one, and an id's text.
- That the bench answers each `start` and `collect` for a part that has an address, and never with the
  fault `:no_answer`.
- That `submit` gives the right reason when it fails, apart from `:other_bench`.
- That proved.stet lists every public call that can change a bus. test/listed.sh checks it, under
  `stet test --scripts`.
- That a device is left alone for as long as it asked, the order of turns within a tick, and that a
  branch is removed deepest first.
- The standard drivers' match tables and which translation each uses, and `attached`, `description`,
  `socket` and `driver_name`.
- That a procedure begins, moves on and ends as soon as it may, or at all, and only stops for a cause.
- That a request does get the retries that it has left, and when and in what order they're queued.
- That a procedure hears of each of its transfers' endings on the step when it happens.
- That a procedure with no retries gets the same events, on the same ticks, as before there were any.
- Which cause a report gives, that `next_event` gets to it, and where it comes among the other events.
- That a procedure which has stopped runs its closing, unless it was still waiting.
- Which procedures `start` refuses and why, and that `abort` knows an id from another bus or bench.
- That a runner passes the bus's calls and events on, including a plain request that it accepts.
- Speed, that removal costs only as much as the branch and its procedures, and that an ended procedure
  leaves nothing behind.
- How events and reports read, and that a program which adds the package can print them.
  test/printing.sh builds one under `stet test --scripts`, and lists the few types that it can't print.
- That a program which adds the package can be released. Its release proves these claims again, for its
  own Wire and without proofs/found/, so a proof that only just passes here may fail there.
  slow/release.sh releases six programs, on the bench and on Wires with effects. It takes about six
  minutes and `stet test` doesn't run it, so run it after changing a claim or the code under one.

For those, the package is compared tick by tick with a plain model, and run while parts are moved
between any two calls on the wire, with and without `start_next`, and while commands and replies are
lost. The tuned bus and bench are also compared with the plain ones in tests/plain/, on every answer,
event and call on the wire. A runner is compared with a plain model of procedures, on every event and
command, with and without retries and a driver of the program's own, while parts are replugged and
jammed and replies are lost.

## What's checked at run time

The simulated bench panics if two devices get one address, or if a result is collected early or twice.
The bus panics if its tree names a device that isn't there. A runner panics if a driver refuses a
procedure's request that it accepted at the start.
