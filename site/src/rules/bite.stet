// The stretch of the peg that can take hold of the line, which is all that's drawn as jaws.
import ./line { Line, knot_spacing, knot_x }
import ./plane { Point }

part proofs/bite

// A part of the peg is known by how far along it is from the notch, toward the tails.
pub const tips = -8.0
pub const coil = 26.0

// The axis is one unit long, and points toward the tails.
pub data Bite { notch: Point, axis: Point }

pub fn Bite.x(self, along: F64) -> F64 { @notch.x + @axis.x * along }

// How far below the line this part is.
pub fn Bite.depth(self, line: Line, along: F64) -> F64 {
  @notch.y + @axis.y * along - line.height_at(@x(along))
}

pub fn Bite.notch_depth(self, line: Line) -> F64 { @notch.y - line.height_at(@notch.x) }

// How far below the line the nearest part is, or 0 if the line runs through the jaws.
pub fn Bite.gap(self, line: Line) -> F64 {
  (least, most) = @depths(line)
  0.0.clamp(least, most)
}

// The depths of the highest part and the lowest. The line is straight between its knots, so each of
// those is an end, or is at a knot. The notch is counted too, so that rounding can't leave it out.
pub fn Bite.depths(self, line: Line) -> (F64, F64) {
  (a, b) = (@depth(line, tips), @depth(line, @bend(line)))
  (c, d) = (@depth(line, @top(line)), @notch_depth(line))
  (min(min(a, b), min(c, d)), max(max(a, b), max(c, d)))
}

// The jaws are shorter than the space between knots, so no other knot can be over or under them.
fn Bite.last_knot(self, line: Line) -> Int {
  (max(@x(tips), @x(coil)) / knot_spacing).to_int_clamped(0, line.heights.size - 1)
}

// The part that's at that knot, or else an end.
fn Bite.bend(self, line: Line) -> F64 {
  along = (knot_x(@last_knot(line)) - @notch.x) / @axis.x
  along.max_ignoring_nan(tips).min_ignoring_nan(coil)
}

// The coil can poke out past a pole, where there's no line to touch. The pole is then the knot.
fn Bite.top(self, line: Line) -> F64 {
  is_past_a_pole = @x(coil) < 0.0 or @last_knot(line) == line.heights.size - 1
  if is_past_a_pole { @bend(line) } else { coil }
}

// Rounding is only small for numbers of an ordinary size. These limits are far outside any yard.
pub spec fn Bite.is_in_yard(self, line: Line) -> Bool {
  line.heights.size <= 1001
    and (every height in line.heights { height.abs() <= 1000.0 })
    and 10.0 <= @notch.x <= line.length() - 10.0
    and @notch.y.abs() <= 10000.0
    and @axis.x.abs() <= 1.0
    and @axis.y.abs() <= 1.0
}

// The gap misses no part from the tips to the coil, though the code looks at only four.
pub proof fn no_part_is_missed(jaws: Bite, rope: Line, along: F64, distance: F64) {
  require jaws.is_in_yard(rope) and tips <= along <= coil and 1.0 <= distance <= 100.0
  require 0.01 <= jaws.x(along) <= rope.length() - 0.01
  claim if jaws.depth(rope, along) <= distance - 0.01 { jaws.gap(rope) <= distance }
  claim if jaws.depth(rope, along) >= 0.01 - distance { jaws.gap(rope) >= -distance }

  no_part_is_nearer(jaws, rope, along)
  absorbs_rounding(jaws.gap(rope), jaws.depth(rope, along), distance)
}

// Nor does it count anything but the jaws. If they're all further off than this, so is the gap.
pub proof fn nothing_else_is_counted(jaws: Bite, rope: Line, distance: F64) {
  spec are_below = jaws.notch_depth(rope) > distance and every along: F64 {
    not (-8.0 <= along <= 26.0) or jaws.depth(rope, along) > distance
  }

  spec are_above = jaws.notch_depth(rope) < -distance and every along: F64 {
    not (-8.0 <= along <= 26.0) or jaws.depth(rope, along) < -distance
  }

  require distance >= 0.0

  claim if are_below { jaws.gap(rope) > distance }
  claim if are_above { jaws.gap(rope) < -distance }
}
