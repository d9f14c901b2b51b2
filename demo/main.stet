// A titration that survives an accident. Halfway through a dose, somebody knocks out the hub that
// the pump hangs from. The first spare pump turns out to be corrupt, and the second finishes the
// job.

import benchbus { Bus, DeviceId }
import benchbus/bench { Bench, PartId, root }
import benchbus/catalog

// The flask holds a strong acid, and the pumps a strong base. The experiment is to find acid_molar.
const acid_microliters = 10_000.0
const acid_molar = 0.0573
const base_molar = 0.1

// The pumps are all those that have ever led to the flask.
type Lab { bus: Bus<Bench>, pumps: List<PartId> }

// A cancelled dose may have been given in part, so this weighs the flask and doesn't add up doses.
fn Lab.base_microliters(self) -> Int {
  @pumps.sum(pump => @bus.bench.reading(pump).dispensed_microliters)
}

fn Lab.ph(self) -> F64 {
  base = F64(@base_microliters())
  excess_acid = (acid_molar * acid_microliters - base_molar * base) / (acid_microliters + base)
  hydrogen = (excess_acid + (excess_acid * excess_acid + 4.0e-14).sqrt()) / 2.0
  0.0 - hydrogen.log10()
}

fn Lab.say(self, line: Str) { Console.print("{"{@bus.now()}".pad_start(5)}  {line}") }

// Runs until nothing is pending, and tells of every event but a completed transfer.
fn Lab.settle(edit self) {
  @bus.run_until_idle()
  while @bus.next_event() is some(event) {
    match event {
      :attached(id) => {
        name = @bus.description(id)?.name else "already gone"
        @say("attached {id}: {name}, driver: {@bus.driver_name(id) else "none"}")
      }
      :refused(id, why) => @say("refused {id}: {why}")
      :removed(id) => @say("removed {id}")
      :ended(_, _, :completed) => {}
      :ended(id, transfer, outcome) => @say("transfer {Int(transfer)} to {id}: {outcome}")
    }
  }
}

fn Lab.show_flask(self) {
  bar = "#".repeat((@ph() * 4.0).to_int_clamped(0, 56))
  @say("{"{@base_microliters()}".pad_start(5)} uL  pH {@ph().to_fixed(2).pad_start(5)}  {bar}")
}

// Adds base in smaller and smaller doses, until the flask reaches a pH or the pump stops
// delivering.
fn Lab.titrate(edit self, pump: DeviceId, target_ph: F64) {
  while @ph() < target_ph {
    before = @base_microliters()
    _ = @bus.submit(pump, :dose(if @ph() < 2.0 { 1000 } else if @ph() < 2.9 { 200 } else { 40 }))
    @settle()
    if @base_microliters() == before { return }
    @show_flask()
  }
}

fn main() {
  var parts = Bench(2)
  _ = parts.plug_new(catalog.stirrer(1), root, 0)
  hub = parts.plug_new(catalog.hub(2, 4), root, 1)
  first_part = parts.plug_new(catalog.pump(3, 50_000), hub, 0)
  var lab = Lab { bus: Bus.new(parts), pumps: [first_part] }

  stirrer = lab.bus.find(device => device.kind() == :stirrer)
  first_pump = lab.bus.find(device => device.kind() == :pump)
  _ = lab.bus.submit(stirrer, :stir(400))
  lab.settle()
  lab.titrate(first_pump, 1.5)

  for _ in 0..2 { _ = lab.bus.submit(first_pump, :dose(1000)) }
  for _ in 0..8 { lab.bus.step() }
  lab.say("* An elbow knocks the hub out.")
  lab.bus.bench.unplug(hub)
  lab.settle()
  lab.show_flask()

  lab.say("* The hub goes back in, with a spare pump from the back of a drawer.")
  lab.bus.bench.unplug(first_part)
  corrupt = lab.bus.bench.plug_new(catalog.corrupted(catalog.pump(4, 50_000)), hub, 0)
  lab.bus.bench.plug(hub, root, 1)
  lab.settle()

  lab.say("* That's swapped for a syringe pump.")
  lab.bus.bench.unplug(corrupt)
  lab.pumps.push(lab.bus.bench.plug_new(catalog.syringe_pump(5, 10_000), hub, 0))
  lab.settle()
  _ = lab.bus.submit(first_pump, :dose(1000)) catch why {
    lab.say("a dose for {first_pump}: {why}")
  }

  lab.titrate(lab.bus.find(device => device.kind() == :pump), 7.0)
  _ = lab.bus.submit(stirrer, :stir(0))
  lab.settle()
  measured = base_molar * F64(lab.base_microliters()) / acid_microliters
  lab.say("The acid measures {measured.to_fixed(4)} M, and is really {acid_molar} M.")
}
