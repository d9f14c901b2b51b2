// A dilution series. A selector valve leads to one vial after another, and two pumps fill each at
// the same time. The dye comes from a syringe pump, so its doses go through that vendor's driver.

import benchbus { Bus }
import benchbus/bench { Bench, PartId, root }
import benchbus/catalog
import benchbus/procedure { Outcome, Procedure }
import benchbus/runner { ProcedureId, Runner }

const vial_count = 6
const vial_microliters: u32 = 1600

data Spoiled { outcome: Outcome }

type Lab { runner: Runner<Bench>, valve: PartId, dye: PartId, water: PartId }

fn Lab.new() -> Lab {
  var parts = Bench(3)
  valve = parts.plug_new(catalog.valve(1, vial_count), root, 0)
  dye = parts.plug_new(catalog.syringe_pump(2, 5000), root, 1)
  water = parts.plug_new(catalog.pump(3, 50_000), root, 2)
  Lab { runner: Runner.new(Bus.new(parts)), valve, dye, water }
}

fn Lab.dispensed(self, pump: PartId) -> Int { @runner.bench().reading(pump).dispensed_microliters }

// Nothing is dosed unless the valve has reached the vial.
fn Lab.filling(self, vial: u8) -> Procedure {
  valve = @runner.find(device => device.serial == 1)
  dye = @runner.find(device => device.serial == 2)
  water = @runner.find(device => device.serial == 3)
  share = vial_microliters >> vial
  Procedure {
    stages: [
      :requests([(valve, :switch(vial))]),
      :requests([(dye, :dose(share)), (water, :dose(vial_microliters - share))]),
    ],
    closing: [(valve, :switch(0))],
  }
}

fn Lab.next_outcome(edit self) -> Outcome {
  loop {
    while @runner.next_event() is some(event) {
      if event is :procedure_ended(report) { return report.outcome }
    }

    @runner.step()
  }
}

fn Lab.fill_vials(edit self) {
  // They share their devices, so they run one after another.
  var series = List<ProcedureId>()
  for vial in 1..=vial_count { series.push(@runner.start(@filling(u8(vial)))) }

  for vial in 1..=vial_count {
    (dye_before, water_before) = (@dispensed(@dye), @dispensed(@water))
    outcome = @next_outcome()
    if outcome != :completed {
      // A procedure that stops doesn't hold back those behind it.
      for later in series[vial..] {
        @runner.abort(later) catch :ended {}
      }

      @runner.run_until_idle()
      fail Spoiled { outcome }
    }

    dye_given = @dispensed(@dye) - dye_before
    water_given = @dispensed(@water) - water_before
    bar = "#".repeat(dye_given / 25)
    Console.print("vial {vial}: {dye_given} uL of dye in {water_given} uL of water  {bar}")
  }
}

fn main() {
  var lab = Lab()
  lab.fill_vials()
}
