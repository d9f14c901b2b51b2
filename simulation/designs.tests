import ../catalog
import ../description { Description }

test "a part describes itself as its blueprint says" (first: Blueprint, second: Blueprint) {
  var designs = Designs()
  twin = Blueprint { ..first, description: Description { ..first.description, serial: 7 } }
  for blueprint in [first, second, twin] {
    make = designs.file(blueprint)
    expect designs.describe(make)
      == (blueprint.false_description else blueprint.description.encode())
  }
}

test "parts that differ only in serial number and supply share a design, even if they're corrupt" {
  var designs = Designs()
  for n in 0..100 {
    pump = catalog.pump(u32(n), u32(1000 * n))
    make = designs.file(if n % 2 == 0 { pump } else { catalog.corrupted(pump) })
    var instrument = Instrument(:hub(1), :standard, 0)
    designs.set_up(edit instrument, make, 0, false)
    expect instrument.max_level == 1000 * n
  }

  expect designs.prototypes.size == 2
}
