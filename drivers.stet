// Drivers turn a program's requests into a device's commands, and match tables say which driver a
// device gets.

pub module

part proofs/drivers

import ./catalog { plunger_vendor, syringe_product, syringe_step_microliters }
import ./description { Description, Kind }
import ./protocol { Command, Opcode }

// A dose is in microliters, a switch is to a position (0 is closed), and a stir is in rpm (0
// stops).
pub type Request = dose(u32) | switch(u8) | stir(u16)

// Why a driver won't pass a request on.
pub table Rejection | meaning: Str {
  wrong_kind        | "the device can't do that"
  out_of_range      | "the request is beyond the device's limits"
  inexact           | "the device can't do exactly that much"
}

Rejection is Shown {
  fn text(self) -> Text { @meaning }
}

pub data Model { vendor: u16, product: u16 }

// A row of a match table. The cases go from the least specific to the most.
pub type Match =
  | kind(Kind)
  | vendor(u16, Kind)
  | model(Model)
  | revisions(Model, u16, u16)  // From the first to the last, inclusive.

pub data Driver {
  name: Text,
  matches: List<Match>,
  translate: fn(Description, Request) -> Command fails Rejection,

  // Lets a driver turn down a device that its table matches, which then gets the next best.
  probe: fn(Description) -> Bool = accept_any,
}

// Returns the drivers for everything in the catalog.
pub fn standard() -> List<Driver> {
  syringe = Model { vendor: plunger_vendor, product: syringe_product }
  [
    Driver { name: "pump", matches: [:kind(:pump)], translate: translate_standard },
    Driver { name: "valve", matches: [:kind(:valve)], translate: translate_standard },
    Driver { name: "stirrer", matches: [:kind(:stirrer)], translate: translate_standard },
    Driver { name: "syringe", matches: [:model(syringe)], translate: translate_syringe },
  ]
}

// Returns the position of the best driver for a device, or none if no driver will have it.
pub fn best(drivers: [Driver], device: Description) -> Size? {
  claim (result is none) == every driver in drivers { driver.fit(device) == 0 }

  // It's a driver that fits, none fits better, and no earlier one fits as well.
  claim if result is some(chosen) {
    chosen < drivers.size
      and drivers[chosen].fit(device) > 0
      and (every i in 0..drivers.size { drivers[i].fit(device) <= drivers[chosen].fit(device) })
      and every i in 0..chosen { drivers[i].fit(device) < drivers[chosen].fit(device) }
  }

  var leader: Size? = none, best_fit = 0
  for position, driver in drivers {
    invariant every i in 0..position { drivers[i].fit(device) <= best_fit }
    invariant (leader is none) == (best_fit == 0) and best_fit >= 0
    invariant if leader is some(chosen) {
      chosen < position
        and drivers[chosen].fit(device) == best_fit
        and every i in 0..chosen { drivers[i].fit(device) < best_fit }
    }

    fit = driver.fit(device)
    if fit > best_fit { (leader, best_fit) = (position, fit) }
  }

  leader
}

// Returns the rank of the driver's most specific row that matches, or 0 if it won't have the
// device.
fn Driver.fit(self, device: Description) -> Size {
  claim (result > 0) == (@matches.any(row => row.rank(device) > 0) and @probe(device))
  claim if result > 0 {
    @matches.any(row => row.rank(device) == result)
      and @matches.all(row => row.rank(device) <= result)
  }

  var fit: Size = 0
  for row in @matches { fit = max(fit, row.rank(device)) }
  if fit > 0 and @probe(device) { fit } else { 0 }
}

fn Match.rank(self, device: Description) -> Size {
  claim (result > 0) == @covers(device)

  model = Model { vendor: device.vendor, product: device.product }
  match self {
    :kind(kind) if kind == device.kind() => 1
    :vendor(vendor, kind) if vendor == device.vendor and kind == device.kind() => 2
    :model(wanted) if wanted == model => 3
    :revisions(wanted, first, last) if wanted == model and first <= device.revision <= last => 4
    else => 0
  }
}

pub fn accept_any(_device: Description) -> Bool { true }

// Translates for any device that speaks the standard commands.
pub fn translate_standard(device: Description, request: Request) -> Command fails Rejection {
  claim succeeds == can_do(device, request)
  claim if succeeds {
    match request {
      :dose(microliters) => result.opcode is :dose and result.argument == microliters
      :switch(position) => result.opcode is :turn and result.argument == position
      :stir(rpm) => result.opcode is :spin and result.argument == rpm
    }
  }

  match (device.function, request) {
    (:pump(limits), :dose(microliters)) => {
      if microliters > limits.max_microliters { fail :out_of_range }
      Command { opcode: :dose, argument: microliters }
    }
    (:valve(positions), :switch(position)) => {
      if position > positions { fail :out_of_range }
      Command { opcode: :turn, argument: position }
    }
    (:stirrer(max_rpm), :stir(rpm)) => {
      if rpm > max_rpm { fail :out_of_range }
      Command { opcode: :spin, argument: rpm }
    }
    else => fail :wrong_kind
  }
}

fn translate_syringe(device: Description, request: Request) -> Command fails Rejection {
  claim succeeds
    == (can_do(device, request)
      and request is :dose(asked)
      and asked % syringe_step_microliters == 0)

  // A dose is never rounded.
  claim if succeeds {
    request is :dose(asked)
      and result.opcode == :push
      and result.argument * syringe_step_microliters == asked
  }

  (:pump(limits), :dose(microliters)) = (device.function, request) else fail :wrong_kind
  if microliters > limits.max_microliters { fail :out_of_range }
  if microliters % syringe_step_microliters != 0 { fail :inexact }
  Command { opcode: :push, argument: microliters / syringe_step_microliters }
}

// What one of the standard drivers does for one device, boiled down to a multiplication and a
// comparison, so that the bus needn't call the driver for each request. It knows no request by
// default.
internal type Shortcut { max_argument: u32 = 0, kind: Kind = :hub, opcode: Opcode = :dose }
  claim if @opcode is :push {
    @kind is :pump and @max_argument <= u32.max_value() / syringe_step_microliters
  }

// The inverse of the size of a step, modulo 2^32. It turns each whole number of steps into that
// number, which leaves only larger ones for any other amount.
const inverse_syringe_step: u32 = 0xcccc_cccd

expect inverse_syringe_step *% syringe_step_microliters == 1

internal fn Shortcut.empty() -> Shortcut {
  claim every request: Request { result.translate(request) is none }

  Shortcut {}
}

internal fn Driver.shortcut(self, device: Description) -> Shortcut {
  claim result.stands_in_for(self, device)

  // It never lets through what's beyond the device's limits.
  claim every request: Request {
    if result.translate(request) is not none { can_do(device, request) }
  }

  is_standard = @translate == translate_standard
  match device.function {
    :pump(limits) if is_standard => Shortcut { kind: :pump, max_argument: limits.max_microliters }
    :valve(positions) if is_standard => Shortcut {
      kind: :valve,
      opcode: :turn,
      max_argument: positions,
    }
    :stirrer(max_rpm) if is_standard => Shortcut {
      kind: :stirrer,
      opcode: :spin,
      max_argument: max_rpm,
    }
    :pump(limits) if @translate == translate_syringe => Shortcut {
      kind: :pump,
      opcode: :push,
      max_argument: limits.max_microliters / syringe_step_microliters,
    }
    else => Shortcut {}
  }
}

// Returns the command that the driver would, or none if the driver has to be asked.
internal inline fn Shortcut.translate(self, request: Request) -> Command? {
  // A dose is never rounded here either.
  claim if result is some(command) and command.opcode is :push {
    request is :dose(asked) and command.argument * syringe_step_microliters == asked
  }

  (kind, argument) = match request {
    :dose(microliters) => {
      inverse_step = if @opcode is :push { inverse_syringe_step } else { 1 }
      (Kind.pump, microliters *% inverse_step)
    }
    :switch(position) => (Kind.valve, u32(position))
    :stir(rpm) => (Kind.stirrer, u32(rpm))
  }

  if kind == @kind and argument <= @max_argument {
    Command { opcode: @opcode, argument }
  } else {
    none
  }
}
