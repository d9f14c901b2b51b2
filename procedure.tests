import ./tests/mixing { mix, mixing_bus }

test "a device may be in several stages and the closing, and pauses may go anywhere" {
  (_, _, ids) = mixing_bus()
  mix(ids).check_form()

  dose = Stage.requests([(ids.water, :dose(1))])
  Procedure { stages: [:pause(1), :pause(Int.max_value()), dose, dose] }.check_form()
}

test "a procedure needs a stage of requests, whatever its closing has" {
  (_, _, ids) = mixing_bus()
  expect Procedure { stages: [] }.check_form() fails :no_requests
  expect Procedure { ..mix(ids), stages: [:pause(5)] }.check_form() fails :no_requests
}

test "a bad stage is found wherever it is" {
  (_, _, ids) = mixing_bus()
  twice: List<Action> = [(ids.water, :dose(1)), (ids.dye, :dose(5)), (ids.water, :dose(2))]
  (stage, problem) = each(
    (Stage.requests([]), Malformed.empty_stage),
    (Stage.pause(0), Malformed.short_pause),
    (Stage.pause(Int.min_value()), Malformed.short_pause),
    (Stage.requests(twice), Malformed.repeated_device),
  )

  var bad = mix(ids)
  bad.stages.insert(each(0..=4), stage)
  expect bad.check_form() fails found and found == problem
}

test "the closing can't name a device twice" {
  (_, _, ids) = mixing_bus()
  var bad = mix(ids)
  bad.closing.push((ids.stirrer, :stir(1)))
  expect bad.check_form() fails :repeated_device
}
