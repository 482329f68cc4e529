// A peg that falls in the grass is fetched by a robin, which costs the player only time.
import ./plane { Point, eased, point }

const swoop_ticks = 70
const lift_ticks = 130

// `found_at` is where the peg's jaws were in the grass.
pub data Rescue { found_at: Point, ticks: Int = 0 }

pub fn Rescue.is_ready_to_drop(self) -> Bool { @ticks >= swoop_ticks + lift_ticks }

pub fn Rescue.jaws(self, goal: Point) -> Point {
  @found_at.mix(goal, eased(F64(@ticks - swoop_ticks) / F64(lift_ticks)))
}

// How far the robin still is from the peg.
pub fn Rescue.robin_offset(self) -> Point {
  left = 1.0 - eased(F64(@ticks) / F64(swoop_ticks))
  point(-700.0 * left, -420.0 * left * left)
}
