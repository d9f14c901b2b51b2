// The vials of examples/dilution.stet, filled by the same calls on a Wire that prints a trace.

import benchbus { Bus }
import benchbus/bench { Bench, PartId, root }
import benchbus/catalog
import benchbus/procedure { Procedure }
import benchbus/runner { ProcedureId, Report, Runner }
import ./wires { Traced }

fn start_filling(edit lab: Runner<Traced>, vial: u8) -> ProcedureId {
  valve = lab.find(device => device.serial == 1)
  dye = lab.find(device => device.serial == 2)
  water = lab.find(device => device.serial == 3)
  share = u32(1600) >> vial
  lab.start(Procedure {
    stages: [
      :requests([(valve, :switch(vial))]),
      :requests([(dye, :dose(share)), (water, :dose(1600 - share))]),
    ],
    closing: [(valve, :switch(0))],
  })
}

fn next_report(edit lab: Runner<Traced>) -> Report {
  loop {
    while lab.next_event() is some(event) {
      if event is :procedure_ended(report) { return report }
    }

    lab.step()
  }
}

fn dispensed(lab: Runner<Traced>, pump: PartId) -> Int {
  lab.bench().bench.reading(pump).dispensed_microliters
}

fn main() {
  var parts = Bench(3)
  _ = parts.plug_new(catalog.valve(1, 6), root, 0)
  dye = parts.plug_new(catalog.syringe_pump(2, 5000), root, 1)
  water = parts.plug_new(catalog.pump(3, 50_000), root, 2)
  var lab = Runner.new(Bus.new(Traced { bench: parts })), series = List<ProcedureId>()
  for vial in 1..=6 { series.push(start_filling(edit lab, u8(vial))) }

  for vial in 1..=6 {
    (dye_before, water_before) = (dispensed(lab, dye), dispensed(lab, water))
    if next_report(edit lab).outcome != :completed {
      for later in series[vial..] {
        lab.abort(later) catch :ended {}
      }

      lab.run_until_idle()
      return
    }

    dye_given = dispensed(lab, dye) - dye_before
    water_given = dispensed(lab, water) - water_before
    bar = "#".repeat(dye_given / 25)
    Console.print("vial {vial}: {dye_given} uL of dye in {water_given} uL of water  {bar}")
  }
}
