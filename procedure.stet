// A procedure is work for several devices, in stages that each wait for the one before.

pub module

import ./benchbus { Bus, DeviceId, Unavailable }
import ./drivers { Rejection, Request }
import ./protocol { Fault, Wire }

// One of a procedure's requests, with the device that it's for.
pub type Action = (DeviceId, Request)

// A stage's requests go to different devices, and run side by side. A pause is in ticks.
pub type Stage = requests(List<Action>) | pause(Int)

// The closing requests leave the bench safe, whether or not the stages were finished. They go to
// different devices too.
//
// Each request may be tried again `retries` times if it fails, unless it's a dose that may have
// been given in part or in full, or that found its pump busy. Any request that its driver makes a
// dose of counts as one.
pub data Procedure { stages: List<Stage>, closing: List<Action> = [], retries: u8 = 0 }

// A procedure that didn't complete has the first cause that arose before it ended.
pub type Outcome = completed | failed(DeviceId, Fault) | removed(DeviceId) | aborted

pub table Malformed | meaning: Str {
  no_requests       | "the procedure has no stage of requests"
  empty_stage       | "a stage has no requests"
  short_pause       | "a pause is under one tick"
  repeated_device   | "a device is named twice in one stage or in the closing"
}

Malformed is Shown {
  fn text(self) -> Text { @meaning }
}

// Where a request is in its procedure. These are indexes, from 0, but the text counts from 1.
pub type Place =
  | stage(Size, Size)  // The stage, and then the request in it.
  | closing(Size)

Place is Shown {
  fn text(self) -> Text {
    match self {
      :stage(stage, request) => "stage {stage + 1}, request {request + 1}"
      :closing(request) => "closing request {request + 1}"
    }
  }
}

pub type Reason = unavailable(Unavailable) | rejected(Rejection)

Reason is Shown {
  fn text(self) -> Text {
    match self {
      :unavailable(why) => "{why}"
      :rejected(why) => "{why}"
    }
  }
}

// The first of a procedure's requests that the bus would refuse on its own.
pub data BadRequest { place: Place, reason: Reason }

BadRequest is Shown {
  fn text(self) -> Text { "{@place}: {@reason}" }
}

internal spec fn has_device(requests: [Action], device: DeviceId) -> Bool {
  any request in requests { request.0 == device }
}

internal spec fn Procedure.names(self, device: DeviceId) -> Bool {
  has_device(@closing, device) or any stage in @stages {
    stage is :requests(requests) and has_device(requests, device)
  }
}

// Returns each device that the procedure names, once.
internal fn Procedure.devices(self) -> List<DeviceId> {
  claim every device: DeviceId { result.has(device) == @names(device) }

  var named = Set<DeviceId>()
  for stage in @stages {
    :requests(requests) = stage else continue
    for (device, _) in requests { named.add(device) }
  }

  for (device, _) in @closing { named.add(device) }
  named.keys()
}

internal fn Procedure.check<W: Wire + Owned>(self, bus: Bus<W>) fails Malformed | BadRequest {
  claim if succeeds {
    every device: DeviceId {
      if @names(device) { bus.is_present(device) }
    }
  }

  @check_form()
  for index, stage in @stages {
    if stage is :requests(requests) and first_bad_request(requests, bus) is some((at, reason)) {
      fail BadRequest { place: :stage(index, at), reason }
    }
  }

  if first_bad_request(@closing, bus) is some((at, reason)) {
    fail BadRequest { place: :closing(at), reason }
  }
}

fn first_bad_request<W: Wire + Owned>(requests: [Action], bus: Bus<W>) -> (Size, Reason)? {
  spec first = requests.find_where(request => bus.command_for(request.0, request.1) is none)
  claim if result is some((at, _)) { first == at } else { first is none }

  for at, (device, request) in requests {
    _ = bus.preview_command(device, request) catch refusal {
      reason: Reason = match refusal {
        Unavailable(why) => :unavailable(why)
        Rejection(why) => :rejected(why)
      }

      return (at, reason)
    }
  }

  none
}

fn Procedure.check_form(self) fails Malformed {
  if not @stages.any(stage => stage is :requests(_)) { fail :no_requests }
  for stage in @stages {
    match stage {
      :requests(requests) => {
        if requests.is_empty() { fail :empty_stage }
        if repeats_a_device(requests) { fail :repeated_device }
      }
      :pause(ticks) => if ticks < 1 { fail :short_pause }
    }
  }

  if repeats_a_device(@closing) { fail :repeated_device }
}

fn repeats_a_device(requests: [Action]) -> Bool {
  var seen = Set<DeviceId>()
  for (device, _) in requests {
    if not seen.add(device) { return true }
  }

  false
}
