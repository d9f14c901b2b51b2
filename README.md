# benchbus

benchbus is a Stet package for running a simulated chemistry bench, whose pumps, valves and stirrers
snap together through hubs and can be pulled apart at any moment. It has two layers:

- A **bus** finds the devices, binds their drivers and carries out single requests to dose, switch or
  stir. Each accepted request becomes a *transfer*, which is cancelled if its device is pulled out.
- A **runner** takes a bus over and runs whole **procedures**, such as filling a vial. It takes their
  stages in order, retries failed requests, and tries to leave the bench safe however they end.

Before you rely on either, read [the limits that bear on safety](#limits-that-bear-on-safety).

## Running a procedure

In your project, run `stet add PATH/TO/THIS/FOLDER lab/benchbus`. Then put this in src/main.stet, and
run it with `stet run src/main.stet`.

```stet
import lab/benchbus { Bus }
import lab/benchbus/bench { Bench, root }
import lab/benchbus/catalog
import lab/benchbus/procedure { Procedure }
import lab/benchbus/runner { Runner }

fn main() {
  var parts = Bench(2)
  _ = parts.plug_new(catalog.valve(serial: 1, positions: 6), root, port: 0)
  _ = parts.plug_new(catalog.pump(serial: 2, supply_microliters: 50_000), root, port: 1)
  var lab = Runner.new(Bus.new(parts))
  valve = lab.find(device => device.serial == 1)
  pump = lab.find(device => device.serial == 2)

  // Nothing is dosed unless the valve reaches vial 2.
  _ = lab.start(Procedure {
    stages: [:requests([(valve, :switch(2))]), :requests([(pump, :dose(500))]), :pause(10)],
    closing: [(valve, :switch(0))],
    retries: 2,
  })

  lab.run_until_idle()
  while lab.next_event() is some(event) { Console.print("{event}") }
}
```
```text
attached(device 1 at address 1)
attached(device 2 at address 2)
ended(device 1 at address 1, 0, completed)
ended(device 2 at address 2, 1, completed)
ended(device 1 at address 1, 2, completed)
procedure_ended(Report { id: procedure 0, finished_stages: 3, outcome: completed, unclosed: [] })
```

A stage is either a pause of some ticks, or requests for different devices that run side by side. A
procedure waits until its devices are free, and has them to itself until it ends. Each request that
fails gets up to `retries` more tries, from 0, the default, to 255. A dose gets none if any of it may
have been given.

A procedure stops if a request fails with no retry left, if a device that it names is removed, or if
you abort it. Whether it finishes or stops, its closing requests then run, unless it never began. Its
report's `outcome` is `:completed`, or else the first cause: `:failed(device, fault)`,
`:removed(device)` or `:aborted`. `unclosed` lists the devices whose closing request didn't complete.

examples/dilution.stet fills a row of vials this way.

## Using the bus alone

This program queues three doses, and pulls the pump's hub out during the second.

```stet
import lab/benchbus { Bus }
import lab/benchbus/bench { Bench, root }
import lab/benchbus/catalog

fn main() {
  var bus = Bus.new(Bench(4))
  hub = bus.bench.plug_new(catalog.hub(serial: 1, ports: 4), root, port: 0)
  _ = bus.bench.plug_new(catalog.pump(serial: 2, supply_microliters: 50_000), hub, port: 0)
  bus.step()  // The bus finds the hub and the pump, and binds the pump's driver.

  pump = bus.find(device => device.serial == 2)
  for _ in 0..3 { _ = bus.submit(pump, :dose(500)) }
  for _ in 0..15 { bus.step() }
  bus.bench.unplug(hub)
  bus.run_until_idle()

  while bus.next_event() is some(event) {
    if event is :ended(_, transfer, outcome) { Console.print("dose {Int(transfer)}: {outcome}") }
  }
}
```
```text
dose 0: completed
dose 1: cancelled(in_flight)
dose 2: cancelled(unsent)
```

Each device runs its transfers one at a time and in order, and devices run side by side. A transfer
ends as `:completed`, `:failed(fault)` or `:cancelled`. A `DeviceId` means one stay of one device, so
it's refused once that device has been removed or a new bus has taken over. demo/main.stet is a
titration that survives a knocked-out hub. To try it, run `stet run demo/main.stet` in this folder.

## The calls

A runner has all the bus's calls, and adds those that are marked.

| Call | What it does |
|-|-|
| `Bus.new(bench, drivers)` | Takes over a bench and discovers what's on it. The drivers default to `drivers.standard()`. |
| `bench.add`, `plug`, `plug_new`, `unplug` | Rearrange the hardware, which is `bus.bench` or `runner.bench()`. The next step notices. |
| `bench.reading`, `set_jammed`, `reset` | Show what a part has really done, jam it, or cut the power for a moment. |
| `find(test)`, `attached()` | Return devices' ids. `description`, `driver_name` and `socket` say more about one. |
| `submit(id, request)` | Queues a plain request, outside any procedure: `:dose(microliters)`, `:switch(position)` or `:stir(rpm)`. If it fails, nothing is queued. |
| `step()`, `run_until_idle()` | Let one tick pass, or as many as the pending work needs. |
| `next_event()` | Returns the next `:attached`, `:refused`, `:ended` or `:removed`, or a runner's `:procedure_ended`. Events pile up until you read them. |
| `accepted_count`, `pending_count` | Count transfers. They're fields of a bus, and methods of a runner, which also has `procedure_count()`. |
| `runner.start(procedure)` | Returns its id, or fails as `Malformed` or `BadRequest` and changes nothing. |
| `runner.abort(id)` | Stops a procedure, or fails as `:other_bench`, `:earlier_bus` or `:ended`. |
| `runner.into_bench()` | Gives the bench up for a new bus, and drops the procedures. |

catalog.stet has the parts, and a `Blueprint` describes one of your own. drivers.stet shows how to
write a driver. A bus runs on any `protocol.Wire`, so you can wrap the bench to trace it, as
outside/wires.stet does. NOTES.md has the finer rules, and AGENTS.md is for maintainers.

`Console.print` prints any event or report whole, on one line. `Log.line` and `Console.line` put a
runner's event or report in quotes, and cut it off at 1,000 bytes, which is about 35 unclosed devices.

## Limits that bear on safety

- **Stopping isn't an emergency stop.** Transfers that are already queued run to their end, even
  unsent ones, and the closing waits for them. If one request depends on another, put it in a later
  stage.
- **A failure doesn't hold back what's behind it.** The next plain transfer is still sent, and the
  next procedure can begin on the same tick.
- **A closing request can fail too.** Look at `unclosed` to know whether the bench was left safe.
- **A dose that didn't complete may have been given,** in part or in full, if it was cancelled in
  flight or failed as `:jammed` or `:no_answer`. Don't simply repeat it.
- **A procedure only retries a dose that an idle pump turned away,** as when it was already jammed or
  short of liquid, and never one that failed as `:busy`. That holds in the closing too, and for any
  request that a driver makes a `dose` or `push` command of.
- **Retries don't wait.** A device that keeps turning a request away uses up one on each tick.
- **A stray dose can go unnoticed.** After a `:no_answer`, a pump may run on into the next procedure's
  vial. That procedure fails if it finds the pump busy, but otherwise it can end as `:completed`.
- **A moved part may be reported as attached before its old transfers are cancelled.** Read all of a
  step's events before you resume a part's work by its serial number.
- **Benches with the same number can't be told apart,** so an id from one may dose a pump or abort a
  procedure on the other. The default is 0, so give each its own, as in `Bench(4, number: 2)`. A
  `PartId` is never checked, so use it only with its own bench.
- **The bus trusts its Wire.** Leave the Wire's calls to the bus, apart from `reset`. A Wire of your
  own must run out of changes within each tick, or a step never ends. If it can lose a reply, it
  mustn't have its own `start_next`, or a command could be sent twice.

## What's proved

The compiler proves the rules below, whatever the Wire answers. The first are about **a bus**. They
hold for the one inside a runner too, but it's only tested that a runner passes your requests and the
bus's events on.

- **Each transfer ends once.** It's either pending or has exactly one `:ended` event, and none is
  pending when `run_until_idle` returns. A device with work gets further on each turn, and always has
  one coming. The bus's `next_event` returns each event once, in order.
- **Commands reach only their own device.** Each belongs to a transfer that `submit` accepted for the
  device that was last given that address. A newcomer inherits no work and no driver, and a removed
  device's id is refused for good. `submit` refuses an id with another bench's number, and nothing
  describes it.
- **No transfer is sent twice,** or out of its device's order. It ends as `:completed` only if the
  device said that it was done, as `:cancelled(:unsent)` only if it was never sent, and as
  `:no_answer` only if the Wire gave no reply or itself gave that fault.
- **Removal takes one branch.** It takes all that the bus has found beneath a device, and nothing
  else. Each one's queue is cancelled, in order, before it's reported as removed. The devices that
  stay keep their work and their turns, and only a removal cancels a transfer.
- **The parser accepts just the descriptions that follow the format.** It reads them rightly,
  including any that `encode` wrote, and can't panic or hang. A newcomer is reported as attached or
  refused, and a refused one gets no work.
- **A device gets the willing driver with the most specific match,** or the first listed in a tie, but
  a hub gets none. `submit` accepts just what that driver does, and queues its command. If it fails,
  it changes nothing. The standard translation accepts just what's within a device's limits, and the
  syringe's also refuses a dose that it would have to round.
- **`find` doesn't guess.** If its test changes nothing, it returns the one attached device that
  passes, or rightly says that there are none or several.

These are about **procedures**:

- **Stages run in order.** Each begins once at most, after all the earlier requests have completed and
  pauses have passed, and never once its procedure has stopped. An abort stops a procedure, and so
  does the bus's removal of one of its devices, or a failure with no retry left once it hears of that.
  A `start` or `abort` that fails changes nothing.
- **A running procedure has its devices to itself.** Their pending transfers are its own, and every
  older procedure that names one has ended. A plain request fails as `:reserved` just when the bus
  would accept it and a procedure names its device.
- **Retries are limited.** A request is only retried after it has failed, and no more often than its
  procedure allows. Each try is its driver's command, and a stage gets none once its procedure has
  stopped. Whatever the driver, a dose is only retried if the pump turned it away, and not as busy.
- **Each procedure gets one report when it ends,** and all have ended when `run_until_idle` returns.
  Reports are returned in order, and none twice. One says `:completed` only if every pause passed and
  every request completed, the closing's too. `unclosed` lists just the devices whose closing request
  didn't complete, in order, or none if the procedure never began.

The proofs say nothing of what the hardware does with a command, so they don't rule out a stray dose.
They take a Wire's word that a `start_next` which returned none sent nothing. They're about one bus
and its own calls, so they don't cover two benches with one number, or a program that calls `assign`
or replaces `bus.bench`. Outside the parser they don't rule out a panic, or a call that never returns.

## What's only tested

- **The simulated bench.** It hands a command to the part with that address, and answers truly and
  without fail. So a pump that says it's done has given the whole dose, and one that turns a dose away
  has given none. A pulled part forgets its address, and a bench keeps its number.
- **Discovery.** The bus's tree matches the bench, and it finds the branch that was pulled. It parses
  the bytes that a newcomer sent, and refuses it just when they're bad or missing. It takes its
  bench's number, recovers from a power cut, and refuses an earlier bus's ids.
- **The details of a bus's answers.** These are the reasons for a refusal or a failed `submit`, apart
  from `:other_bench`, the order and timing of turns and removals, and the calls that describe a
  device. So are the standard drivers' match tables, and which translation each uses.
- **That a procedure gets on with its work.** It begins, moves on and ends as soon as it may, and
  stops only for a cause. It hears of each ending on that step, gets the retries that it has left, on
  time and in order, and runs its closing after a stop.
- **The details of a runner's answers.** These are which procedures `start` refuses, which ids `abort`
  takes for another bus's or bench's, which cause a report gives, and that each report comes out in
  its place among the events. So is that a runner's other calls answer as the bus's do.
- **Use from another project.** A program that adds the package can be released, and can print its
  ids, events, reports and failures. The proofs about the Wire rest on a list of the public calls, and
  a script checks that it's complete.
- **Speed.** On one 2.4 GHz core, 400 instruments run 100 million transfers with 100,000 replugs in
  about 3.3 seconds, or 100,000 procedures in about 0.2. Removal costs only as much as the branch and
  its procedures, and a procedure that has ended leaves nothing behind.

The tests compare the bench, the bus and the runner with plain models, tick by tick, while parts are
moved and jammed and replies are lost.

A few rules are checked as the program runs. The bench panics if two devices get one address, or if a
result is collected early or twice. The bus panics if its tree names a device that isn't there, and a
runner panics if a driver refuses a request that it accepted when the procedure was started.
