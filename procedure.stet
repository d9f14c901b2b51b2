// A procedure is work for several devices, in stages that each wait for the one before.

pub module

import ./benchbus { DeviceId }
import ./drivers { Request }

pub type Action = (DeviceId, Request)

// A stage's requests go to different devices, and run side by side. A pause is in ticks.
pub type Stage = requests(List<Action>) | pause(Int)

// The closing requests leave the bench safe, whether or not the stages were finished. They go to
// different devices too.
pub data Procedure { stages: List<Stage>, closing: List<Action> = [] }

pub table Malformed | meaning: Str {
  no_requests       | "the procedure has no stage of requests"
  empty_stage       | "a stage has no requests"
  short_pause       | "a pause is under one tick"
  repeated_device   | "a device is named twice in one stage or in the closing"
}

Malformed is Shown {
  fn text(self) -> Text { @meaning }
}

internal fn Procedure.check_form(self) fails Malformed {
  if not @stages.any(stage => stage is :requests(_)) { fail :no_requests }
  for stage in @stages {
    match stage {
      :requests(actions) => {
        if actions.is_empty() { fail :empty_stage }
        if repeats_a_device(actions) { fail :repeated_device }
      }
      :pause(ticks) => if ticks < 1 { fail :short_pause }
    }
  }

  if repeats_a_device(@closing) { fail :repeated_device }
}

fn repeats_a_device(actions: [Action]) -> Bool {
  var seen = Set<DeviceId>()
  for (device, _) in actions {
    if not seen.add(device) { return true }
  }

  false
}
