import ../rules/run { knock_off, run_with }

test "a sheet is still spread out as it starts to fall" {
  var crossing = run_with([Garment(:sheet, 12)])
  for knot in [12, 17] { knock_off(edit crossing, knot) }
  expect pose_of(crossing, 0).angle.abs() < 0.1
}
