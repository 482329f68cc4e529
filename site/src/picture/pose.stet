// Where each garment is drawn. It all follows from the run and its history, so the picture has no
// state of its own that could disagree with the rules.
import ../rules/line { grass_height, knot_x }
import ../rules/plane { Point, eased, point }
import ../rules/run { Run }
import ../rules/wash { Garment, Knot, slip_ticks }
import ../rules/wind
import ./svg { degrees, placed }

// The angle at which a garment comes to rest when it hangs by one corner.
const corner_angle = 0.85

// How far a straining garment has slipped below its peg by the time that it comes down.
const longest_slip = 36.0

// The garment's top edge is at `anchor`, `grip` from its left end, and it turns about there.
pub data Pose { anchor: Point, grip: F64 = 0.0, angle: F64, sway: F64 = 0.0, squash: F64 = 1.0 }

pub fn Pose.transform(self) -> Text {
  "{placed(@anchor, angle: @angle)} skewX({degrees(@sway)}) scale(1 {@squash}) translate({-@grip})"
}

pub fn pose_of(crossing: Run, index: Int) -> Pose {
  garment = crossing.wash.garments[index]
  match garment.hold {
    :two_pegs(_, _) => spread(crossing, garment)
    :one_peg(knot) => dangling(crossing, garment, knot)
    :fallen => falling(crossing, garment, index)
  }
}

fn spread(crossing: Run, garment: Garment) -> Pose {
  anchor = crossing.line.knot_place(garment.first_knot)
  edge = crossing.line.knot_place(garment.first_knot + garment.kind.span) - anchor
  angle = edge.y.atan2(edge.x)
  Pose { anchor, angle, sway: angle + sway(garment, crossing.seconds()) }
}

// Light things blow about more than heavy ones.
fn sway(garment: Garment, seconds: F64) -> F64 {
  flutter = 1.0 + 0.5 * (seconds * 5.0 - F64(garment.first_knot) * 0.7).sin()
  wind.strength(seconds) * flutter * 160.0 / (400.0 + F64(garment.kind.grams))
}

fn hanging_angle(garment: Garment, grip: F64) -> F64 {
  if garment.kind.span == 0 { return 0.0 }
  if grip == 0.0 { corner_angle } else { -corner_angle }
}

pub fn slip(garment: Garment) -> F64 {
  longest_slip * F64(garment.strained_ticks) / F64(slip_ticks)
}

// A straining garment shudders more and more, for as long as the rain's clock runs.
fn shudder(crossing: Run, garment: Garment) -> F64 {
  if not garment.is_straining() or crossing.ending is not none { return 0.0 }
  (0.03 + 0.05 * slip(garment) / longest_slip) * (crossing.seconds() * 44.0).sin()
}

fn dangling(crossing: Run, garment: Garment, knot: Knot) -> Pose {
  grip = knot_x(knot - garment.first_knot)
  lost_peg = if grip == 0.0 { knot + garment.kind.span } else { garment.first_knot }
  loss = crossing.latest(:knocked(lost_peg)) else crossing.latest(:gave_way(lost_peg))
  age = loss.map(happening => crossing.age_of(happening)) else 0.0
  swing = 1.0 - (-3.0 * age).exp() * (8.0 * age).cos()
  angle = hanging_angle(garment, grip) * swing - sway(garment, crossing.seconds())
  anchor = crossing.line.knot_place(knot) + point(0.0, slip(garment))
  Pose { anchor, grip, angle: angle + shudder(crossing, garment) }
}

fn falling(crossing: Run, garment: Garment, index: Int) -> Pose {
  drop = crossing.latest(:dropped(index)) else panic("a garment fell, but was never dropped")
  grip = drop.place.x - knot_x(garment.first_knot)
  age = crossing.age_of(drop)
  start = drop.place + point(0.0, slip(garment))
  resting_y = grass_height - 12.0
  progress = min(450.0 * age * age / (resting_y - start.y), 1.0)
  Pose {
    anchor: start.mix(point(drop.place.x + 30.0, resting_y), progress),
    grip,
    angle: hanging_angle(garment, grip) * (1.0 - progress),
    sway: 0.8 * progress,
    squash: 1.0 - 0.45 * eased(progress * 2.0 - 1.0),
  }
}
