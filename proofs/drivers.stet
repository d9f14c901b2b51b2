// What it means for a driver to fit best, said without the scores that the code uses.

part of drivers

spec fn Match.covers(self, device: Description) -> Bool {
  match self {
    :kind(kind) => device.kind() == kind
    :vendor(vendor, kind) => device.vendor == vendor and device.kind() == kind
    :model(model) => device.vendor == model.vendor and device.product == model.product
    :revisions(model, first, last) => device.vendor == model.vendor
      and device.product == model.product
      and first <= device.revision <= last
  }
}

spec fn Match.is_more_specific_than(self, other: Match) -> Bool {
  match self {
    :kind(_) => false
    :vendor(_, _) => other is :kind(_)
    :model(_) => other is :kind(_) | :vendor(_, _)
    :revisions(_, _, _) => other is not :revisions(_, _, _)
  }
}

// Of two rows that cover a device, one ranks higher just when it's more specific.
internal proof fn rank_follows_precedence(a: Match, b: Match, device: Description) {
  require a.covers(device), b.covers(device)
  claim (a.rank(device) > b.rank(device)) == a.is_more_specific_than(b)
}

// Whether a driver will have a device, on the strength of this row of its table.
spec fn Driver.wants(self, device: Description, row: Match) -> Bool {
  row.covers(device) and @probe(device)
}

// Rule 6, in terms of the match tables alone. The chosen driver has a row that no willing driver
// beats, and that no earlier one equals.
internal proof fn best_has_the_most_specific_row(drivers: [Driver], device: Description) {
  claim (best(drivers, device) is none) == every driver in drivers {
    every row in driver.matches { not driver.wants(device, row) }
  }

  claim if best(drivers, device) is some(chosen) {
    any winner in drivers[chosen].matches {
      drivers[chosen].wants(device, winner) and every position, rival in drivers {
        every row in rival.matches {
          if rival.wants(device, row) {
            not row.is_more_specific_than(winner)
              and (position >= chosen or winner.is_more_specific_than(row))
          }
        }
      }
    }
  }
}
