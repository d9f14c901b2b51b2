// Runs the bus on a wire that loses commands and replies while their device stays plugged in.

import benchbus { Bus, Outcome }
import ../bench { Bench, root }
import ../catalog
import ./helpers { by_serial, drain }
import ./lossy_wire { Fate, Lossy }

fn lossy_pump(fates: [Fate]) -> Lossy {
  var bench = Bench(1)
  pump = bench.plug_new(catalog.pump(1, 100_000), root, 0) catch _ { panic("the port is free") }
  Lossy(bench, pump, fates)
}

// Queues all the doses at once, and returns how each ended.
fn run_doses(edit bus: Bus<Lossy>, volumes: [u32]) -> List<Outcome> {
  pump = by_serial(bus, 1)
  for microliters in volumes { _ = bus.submit(pump, :dose(microliters)) }
  bus.run_until_idle()
  drain(edit bus).filter_map(event => if event is :ended(_, _, outcome) { outcome } else { none })
}

test "a pump whose reply is lost finishes that dose, and turns the next away meanwhile" {
  var bus = Bus.new(lossy_pump([:reply_lost]))
  expect run_doses(edit bus, [500, 7]) == [:failed(:no_answer), :failed(:busy)]
  for _ in 0..10 { bus.step() }
  expect bus.bench.dispensed() == 500
}

test "a pump whose result is never collected still takes the next dose" {
  var bus = Bus.new(lossy_pump([:delivered, :call_lost]))
  expect run_doses(edit bus, [500, 7]) == [:failed(:no_answer), :completed]
  expect bus.bench.dispensed() == 507
}

// Each dose is one decimal digit of the total, so the total tells how often each was given.
test "whatever is lost, each outcome is true and no dose is given twice" (fates: List<Fate>) {
  volumes: List<u32> = [1000, 1, 10_000, 10, 100]
  var bus = Bus.new(lossy_pump(fates))
  outcomes = run_doses(edit bus, volumes)
  expect outcomes.size == volumes.size
  for _ in 0..200 { bus.step() }  // This is enough for the longest dose.

  total = bus.bench.dispensed()
  for n, microliters in volumes {
    times_given = total / microliters % 10
    match outcomes[n] {
      :completed => expect times_given == 1
      :failed(:no_answer) => expect times_given <= 1
      :failed(:busy) => expect times_given == 0 and outcomes[..n].has(:failed(:no_answer))
      :failed(_) | :cancelled(_) => panic("the pump is sound, and stays plugged in")
    }
  }

  // A transfer only goes unanswered if something was lost, and the pump works again afterward.
  expect outcomes.count(outcome => outcome == :failed(:no_answer))
    <= fates.count(fate => fate is not :delivered)
  bus.bench.fates.clear()
  expect run_doses(edit bus, [5]) == [Outcome.completed] and bus.bench.dispensed() == total + 5
}
