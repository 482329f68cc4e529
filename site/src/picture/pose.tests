import ../rules/helpers { knock_off, run_with, wait_until }
import ../rules/wash { Kind }

test "a sheet that loses either peg swings down from the other" {
  (lost, kept, sign) = each((12, 17, -1.0), (17, 12, 1.0))
  var crossing = run_with([Garment(:sheet, 12)])
  knock_off(edit crossing, lost)
  for _ in 0..8 {
    for _ in 0..120 { crossing.drift() }
    pose = pose_of(crossing, 0)
    expect pose.anchor == crossing.line.knot_place(kept) and pose.angle * sign > 0.5
  }
}

test "each garment starts its fall at the angle at which it hung, whichever peg goes last" {
  garment = Garment(each(Kind.all), 12)
  last = each(garment.pegs())
  var crossing = run_with([garment])
  for knot in garment.pegs().filter(peg => peg != last) { knock_off(edit crossing, knot) }

  // After six seconds it has stopped swinging, and there's no wind.
  for _ in 0..720 { crossing.drift() }
  hung = pose_of(crossing, 0)
  knock_off(edit crossing, last)
  dropped = pose_of(crossing, 0)
  expect dropped.angle.is_near(hung.angle, 0.1)
}

test "a shirt or jeans on one peg shudders and slips, and a towel doesn't" {
  (kind, is_straining) = each((Kind.shirt, true), (Kind.jeans, true), (Kind.towel, false))
  var crossing = run_with([Garment(kind, 12)]), angles = List<F64>()
  knock_off(edit crossing, 12)
  for tick in 180..240 {
    wait_until(edit crossing, tick)
    angles.push(pose_of(crossing, 0).angle)
  }

  is_rising = List.filled_by(59, i => angles[i + 1] > angles[i])
  turns = List.filled_by(58, i => is_rising[i + 1] != is_rising[i]).count(has_turned => has_turned)
  expect (turns > 4) == is_straining
  slipped = pose_of(crossing, 0).anchor - crossing.line.knot_place(12 + kind.span)
  expect if is_straining { slipped.y > 30.0 } else { slipped.y == 0.0 }
}

test "a shirt starts its fall from where it had slipped to" {
  var crossing = run_with([Garment(:shirt, 12)])
  knock_off(edit crossing, each(12, 15))
  wait_until(edit crossing, 239)
  hung = pose_of(crossing, 0)
  wait_until(edit crossing, 240)
  dropped = pose_of(crossing, 0)
  expect crossing.wash.hanging().is_empty()
  expect (dropped.anchor - hung.anchor).length() < 1.0 and dropped.grip == hung.grip
}

test "a neighbor swings down from its other peg when a shared one gives way" {
  (knot, knocked, kept, sign) = each((10, 15, 10, 1.0), (15, 12, 17, -1.0))
  var crossing = run_with([Garment(:towel, knot), Garment(:shirt, 12)])
  knock_off(edit crossing, knocked)
  wait_until(edit crossing, 240)
  expect pose_of(crossing, 0).angle.abs() < 0.3

  // After six seconds it has stopped swinging, and there's no wind.
  wait_until(edit crossing, 720)
  pose = pose_of(crossing, 0)
  expect pose.anchor == crossing.line.knot_place(kept) and pose.angle.is_near(0.85 * sign, 0.1)
}
