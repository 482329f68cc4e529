import ../rules/run { knock_off, run_with }
import ../rules/wash { Kind }

test "a sheet is still spread out as it starts to fall" {
  var crossing = run_with([Garment(:sheet, 12)])
  for knot in [12, 17] { knock_off(edit crossing, knot) }
  expect pose_of(crossing, 0).angle.abs() < 0.1
}

test "each garment starts its fall at the angle at which it hung, whichever peg goes last" {
  garment = Garment(each(Kind.all), 12)
  last = each(garment.pegs())
  var crossing = run_with([garment])
  for knot in garment.pegs().filter(peg => peg != last) { knock_off(edit crossing, knot) }

  // After six seconds it has stopped swinging, and there's no wind.
  for _ in 0..720 { crossing.drift() }
  hung = pose_of(crossing, 0)
  knock_off(edit crossing, last)
  dropped = pose_of(crossing, 0)
  expect dropped.angle.is_near(hung.angle, 0.1)
}
