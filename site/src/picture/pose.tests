import ../rules/run { knock_off, run_with }
import ../rules/wash { Kind }

test "a sheet that loses either peg swings down from the other" {
  (lost, kept, sign) = each((12, 17, -1.0), (17, 12, 1.0))
  var crossing = run_with([Garment(:sheet, 12)])
  knock_off(edit crossing, lost)
  for _ in 0..8 {
    for _ in 0..120 { crossing.drift() }
    pose = pose_of(crossing, 0)
    expect pose.anchor == crossing.line.knot_place(kept) and pose.angle * sign > 0.5
  }
}

test "each garment starts its fall at the angle at which it hung, whichever peg goes last" {
  garment = Garment(each(Kind.all), 12)
  last = each(garment.pegs())
  var crossing = run_with([garment])
  for knot in garment.pegs().filter(peg => peg != last) { knock_off(edit crossing, knot) }

  // After six seconds it has stopped swinging, and there's no wind.
  for _ in 0..720 { crossing.drift() }
  hung = pose_of(crossing, 0)
  knock_off(edit crossing, last)
  dropped = pose_of(crossing, 0)
  expect dropped.angle.is_near(hung.angle, 0.1)
}
