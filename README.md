# benchbus

A hot-plug bus stack for a simulated chemistry bench, as a Stet package. Pumps, valves and stirrers
snap together through hubs. The bus walks the tree, assigns addresses, parses each device's
description, binds the best driver and runs transfers. Anything can be pulled out at any moment, and
the work beneath it is cancelled.

## Start here

Add the package to your program with `stet add PATH/TO/THIS/FOLDER lab/benchbus`, and then:

```stet
import lab/benchbus { Bus }
import lab/benchbus/bench { Bench, root }
import lab/benchbus/catalog

fn main() {
  var bus = Bus.new(Bench(4))
  hub = bus.bench.plug_new(catalog.hub(serial: 1, ports: 4), root, port: 0)
  _ = bus.bench.plug_new(catalog.pump(serial: 2, supply_microliters: 50_000), hub, port: 0)
  bus.step()  // The bus finds the hub and the pump, and binds the pump's driver.

  pump = bus.find(device => device.serial == 2)
  for _ in 0..3 { _ = bus.submit(pump, :dose(500)) }
  for _ in 0..15 { bus.step() }
  bus.bench.unplug(hub)
  bus.run_until_idle()

  while bus.next_event() is some(event) {
    if event is :ended(_, transfer, outcome) { Console.print("dose {Int(transfer)}: {outcome}") }
  }
}
```
```text
dose 0: completed
dose 1: cancelled(in_flight)
dose 2: cancelled(unsent)
```

There are two longer experiments. demo/main.stet is a titration that survives a knocked-out hub and a
corrupt spare pump, and examples/dilution.stet fills a row of vials through a valve. To try one:

    stet build demo/main.stet -o tmp/demo && tmp/demo

## Using it

| Call | What it does |
|-|-|
| `Bus.new(bench, drivers)` | Takes over a bench and discovers what's on it. The drivers default to `drivers.standard()`. |
| `bus.bench.add`, `plug`, `plug_new`, `unplug` | Build and rearrange the hardware. The bus notices on its next step. |
| `bus.bench.reading`, `set_jammed` | Look at what a part has really done, or break it. |
| `bus.find(test)`, `attached()` | Return devices' ids. `description`, `driver_name` and `socket` say more about one. |
| `bus.submit(id, request)` | Queues `:dose(microliters)`, `:switch(position)` or `:stir(rpm)`, or fails and queues nothing. |
| `bus.step()`, `run_until_idle()` | Let one tick pass, or as many as the pending transfers need. |
| `bus.next_event()` | Returns the next `:attached`, `:refused`, `:ended` or `:removed`. Events pile up until you read them. |

**Ids.** An address is reused at once, but a `DeviceId` means one stay of one device, and is refused
once that device has been removed. An id only has meaning on the bus that gave it out.

**Scheduling.** Each device runs its transfers one at a time and in order, and devices run side by
side. A device says how long a command will take, and is left alone until then. Nothing is ever
resent.

**Outcomes.** A transfer ends as `:completed`, `:failed(fault)`, `:cancelled(:unsent)` or
`:cancelled(:in_flight)`. A dose that was cancelled in flight, or failed as `:jammed` or `:no_answer`,
may have been given in part or in full, so don't simply repeat it.

**Drivers.** A `drivers.Driver` is a match table, a function that turns requests into commands, and an
optional probe that can turn a device down. A match on a model's revisions beats one on the model,
which beats one on the vendor and kind, which beats one on the kind alone. A tie goes to the driver
that's listed first. `drivers.standard()` shows how to write one.

**Parts and formats.** catalog.stet has the parts, and a `Blueprint` describes one of your own.
description.stet gives the description's bytes, and protocol.stet the bus protocol. A bus runs on
any `protocol.Wire`, so you can wrap the bench to trace it. Leave the Wire's own calls to the bus.
A Wire needn't have its own `start_next`, which only saves time.

## Speed

test/long_run.stet runs 100 million transfers on 400 instruments and 30 hubs, with 100,000 replugs
that make 825,000 new parts, in about 3.3 s and 7.5 MB on one 2.4 GHz core. A transfer allocates
nothing once its queue has room, `find` tests serial numbers with vector instructions, and a part
that's been left unplugged shrinks to about 8 bytes if others share its design.

test/load.stet checks the cost of removal. Replugging a branch of 16 takes about 2 microseconds,
whether 320 other devices are attached or 160,000.

package.counts tells the compiler which paths are rare, and saves about 4%. After changing the busy
code, take it again:

    stet build test/long_run.stet -o tmp/counted --profile --for-package -- tmp/counted 10000000

## What's proved

- The description parser can't panic or hang on any bytes, and accepts none whose checksum is wrong.
- In the address table, a removed device's id never finds a device again, whoever gets its address.
  Adding or removing a device leaves the others as they were.
- In a device's queue, starting or collecting either ends the first transfer and takes it out, or
  leaves them all. Cancelling takes out the first as cancelled, and stops only when none is left.
- The chosen driver has the highest score, and is the first with that score. There's none only if
  every driver scores zero.
- The syringe driver never rounds a dose, and nor does the shortcut that the bus takes in its place.

## What's only tested

- That the bus puts those parts together rightly, so that every transfer ends exactly once and reaches
  only its own device. It's compared tick by tick with a plain model, and run while parts are moved
  between any two calls on the wire.
- That a new transfer joins the end of its queue, and leaves the others as they were.
- That the tuned bus and bench behave as the plain ones in tests/plain/ do. Every answer, event and
  call on the wire is compared, in order.
- The tree walk, removal and its cost, timing, and how the instruments behave.
- That good descriptions are accepted and read correctly, and that other kinds of bad one are refused.
- How a match table is scored, which requests the drivers accept, and that a standard driver's
  shortcut gives the same commands as the driver.

The simulated bench also checks at run time that no two devices get one address, and that no device
gets a command while it's busy.
