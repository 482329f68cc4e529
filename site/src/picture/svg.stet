// Numbers as SVG's attributes want them.
import ../rules/plane { Point }

pub fn pair(place: Point) -> Text { "{place.x.to_fixed(1)},{place.y.to_fixed(1)}" }
pub fn degrees(angle: F64) -> Text { angle.to_degrees().to_fixed(1) }

// The transform for something that's drawn upright at the origin.
pub fn placed(place: Point, angle: F64 = 0.0) -> Text {
  "translate({pair(place)}) rotate({degrees(angle)})"
}
