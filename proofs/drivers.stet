// What it means for a driver to fit best, and for a request to be passed on rightly.

part of drivers

spec fn Match.covers(self, device: Description) -> Bool {
  match self {
    :kind(kind) => device.kind() == kind
    :vendor(vendor, kind) => device.vendor == vendor and device.kind() == kind
    :model(model) => device.vendor == model.vendor and device.product == model.product
    :revisions(model, first, last) => device.vendor == model.vendor
      and device.product == model.product
      and first <= device.revision <= last
  }
}

spec fn Match.is_more_specific_than(self, other: Match) -> Bool {
  match self {
    :kind(_) => false
    :vendor(_, _) => other is :kind(_)
    :model(_) => other is :kind(_) | :vendor(_, _)
    :revisions(_, _, _) => other is not :revisions(_, _, _)
  }
}

// Of two rows that cover a device, one ranks higher just when it's more specific.
internal proof fn rank_follows_precedence(a: Match, b: Match, device: Description) {
  require a.covers(device), b.covers(device)
  claim (a.rank(device) > b.rank(device)) == a.is_more_specific_than(b)
}

// Whether a driver will have a device, on the strength of this row of its table.
spec fn Driver.wants(self, device: Description, row: Match) -> Bool {
  row.covers(device) and @probe(device)
}

// A device gets the driver that fits it best, in terms of the match tables alone. The chosen driver
// has a row that no willing driver beats, and that no earlier one equals.
internal proof fn best_has_the_most_specific_row(drivers: [Driver], device: Description) {
  claim (best(drivers, device) is none) == every driver in drivers {
    every row in driver.matches { not driver.wants(device, row) }
  }

  claim if best(drivers, device) is some(chosen) {
    any winner in drivers[chosen].matches {
      drivers[chosen].wants(device, winner) and every position, rival in drivers {
        every row in rival.matches {
          if rival.wants(device, row) {
            not row.is_more_specific_than(winner)
              and (position >= chosen or winner.is_more_specific_than(row))
          }
        }
      }
    }
  }
}

// Whether a request is of the device's kind, and within the limits that it describes.
pub spec fn can_do(device: Description, request: Request) -> Bool {
  match request {
    :dose(microliters) => device.function is :pump(limits) and microliters <= limits.max_microliters
    :switch(position) => device.function is :valve(positions) and position <= positions
    :stir(rpm) => device.function is :stirrer(max_rpm) and rpm <= max_rpm
  }
}

// Whether each command that a shortcut gives is the one that the driver would.
internal spec fn Shortcut.stands_in_for(self, driver: Driver, device: Description) -> Bool {
  every request: Request {
    if @translate(request) is some(command) {
      driver.translate(device, request) returns same and same == command
    }
  }
}
