// A sheet is thrown over the line, and the wind holds half of it up like a sail. That bars the way
// until a lull lets it droop, or the hero is thrown high enough to clear it.
import ./line { Line, knot_x }
import ./plane { Point, eased, point }
import ./wash { Garment, Wash }

// How far the cloth goes past its pegs, and how far it hangs below the line.
pub const overhang = 20.0
pub const drop = 170.0

// The hero's middle can come this near to the cloth.
const cushion = 20.0

pub data Billow { left: F64, right: F64, top: F64, bottom: F64 }

pub fn height(wind: F64) -> F64 { 55.0 + 190.0 * eased(wind / 0.6) + 30.0 * wind }

pub fn Billow.new(sheet: Garment, line: Line, wind: F64) -> Billow {
  left = knot_x(sheet.first_knot) - overhang
  right = knot_x(sheet.first_knot + sheet.kind.span) + overhang
  level = line.height_at((left + right) / 2.0)
  Billow { left, right, top: level - height(wind), bottom: level + drop }
}

pub fn all_in(wash: Wash, line: Line, wind: F64) -> List<Billow> {
  sheets = wash.garments.filter(garment => garment.kind == :sheet and garment.is_hanging())
  sheets.map(sheet => Billow(sheet, line, wind))
}

// The velocity that the cloth gives to a peg in flight, or none if it leaves the peg alone. Its
// sides push the peg away, and its top bounces it onward.
pub fn Billow.rebound(self, place: Point, velocity: Point) -> Point? {
  from_left = place.x - @left + cushion
  from_right = @right - place.x + cushion
  from_side = min(from_left, from_right)
  from_top = place.y - @top + cushion
  if from_side < 0.0 or from_top < 0.0 or place.y > @bottom { return none }

  if from_top < from_side + cushion {
    if velocity.y < -250.0 { return none }
    return point(max(velocity.x.abs(), 160.0).copysign(velocity.x), -520.0)
  }

  outward = if from_left < from_right { -1.0 } else { 1.0 }
  if velocity.x * outward > 60.0 { return none }
  point(200.0 * outward, velocity.y)
}
