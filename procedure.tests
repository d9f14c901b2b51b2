import ./tests/mixing { kit_of, mix, mixing_bus }

test "a device may be in several stages and the closing, and pauses may go anywhere" {
  (_, _, ids) = mixing_bus()
  mix(ids).check_form()

  dose = Stage.requests([(ids.water, :dose(1))])
  Procedure { stages: [:pause(1), :pause(Int.max_value()), dose, dose] }.check_form()
}

test "a procedure needs a stage of requests, whatever its closing has" {
  (_, _, ids) = mixing_bus()
  expect Procedure { stages: [] }.check_form() fails :no_requests
  expect Procedure { ..mix(ids), stages: [:pause(5)] }.check_form() fails :no_requests
}

test "a bad stage is found wherever it is" {
  (_, _, ids) = mixing_bus()
  twice: List<Action> = [(ids.water, :dose(1)), (ids.dye, :dose(5)), (ids.water, :dose(2))]
  (stage, problem) = each(
    (Stage.requests([]), Malformed.empty_stage),
    (Stage.pause(0), Malformed.short_pause),
    (Stage.pause(Int.min_value()), Malformed.short_pause),
    (Stage.requests(twice), Malformed.repeated_device),
  )

  var bad = mix(ids)
  bad.stages.insert(each(0..=4), stage)
  expect bad.check_form() fails found and found == problem
}

test "the closing can't name a device twice" {
  (_, _, ids) = mixing_bus()
  var bad = mix(ids)
  bad.closing.push((ids.stirrer, :stir(1)))
  expect bad.check_form() fails :repeated_device
}

test "a refusal gives the first bad request's place and reason" {
  (bus, _, ids) = mixing_bus()
  mix(ids).check(bus)

  var bad = mix(ids)
  bad.closing[1] = (ids.valve, :switch(7))
  expect bad.check(bus) fails BadRequest(last)
    and "{last}" == "closing request 2: the request is beyond the device's limits"

  bad.stages.push(:requests([(ids.water, :stir(1)), (ids.dye, :dose(52))]))
  expect bad.check(bus) fails BadRequest { place: :stage(4, 0), reason: :rejected(:wrong_kind) }

  bad.stages.push(:pause(0))
  expect bad.check(bus) fails Malformed.short_pause
}

test "a procedure is refused if a device has gone, has no driver or is on another bench" {
  (first, _, ids) = mixing_bus()
  bus = Bus.new(take first.bench, [])
  (_, _, foreign) = mixing_bus(number: 2)
  (kit, why) = each(
    (ids, Unavailable.departed),
    (kit_of(bus.attached()), Unavailable.no_driver),
    (foreign, Unavailable.other_bench),
  )

  expect mix(kit).check(bus) fails BadRequest(bad)
    and bad == BadRequest { place: :stage(0, 0), reason: :unavailable(why) }
}
