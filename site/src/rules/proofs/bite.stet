// Why only the ends of the jaws, and the part at a knot, can be nearest to the line.
part of bite

// The gap is 0, or it's on the same side of the line as this depth, and no further off.
spec fn is_as_near(gap: F64, depth: F64, rounding: F64) -> Bool {
  gap == 0.0 or 0.0 < gap <= depth + rounding or depth - rounding <= gap < 0.0
}

// The jaws are split at their bend, and each side lies over one straight piece of the line.
proof fn no_part_is_nearer(jaws: Bite, rope: Line, along: F64) {
  require jaws.is_in_yard(rope) and tips <= along <= coil
  require 0.01 <= jaws.x(along) <= rope.length() - 0.01
  claim is_as_near(jaws.gap(rope), jaws.depth(rope, along), 0.001)

  spec bend = jaws.bend(rope)
  counts_its_parts(jaws, rope)
  if jaws.axis.x.abs() < 1e-9 {
    finds_the_knot(jaws, rope)
    is_between_poles(jaws, rope, jaws.last_knot(rope), jaws.x(along))
    prove jaws.top(rope) == coil
    stays_between(jaws, rope, jaws.last_knot(rope), tips, along, coil)
  } else if along <= bend and bend > tips {
    lies_in_piece(jaws, rope, true, tips)
    lies_in_piece(jaws, rope, true, along)
    lies_in_piece(jaws, rope, true, bend)
    is_between_poles(jaws, rope, piece_under(jaws, rope, true), jaws.x(along))
    stays_between(jaws, rope, piece_under(jaws, rope, true), tips, along, bend)
  } else {
    lies_in_piece(jaws, rope, false, bend)
    lies_in_piece(jaws, rope, false, along)
    lies_in_piece(jaws, rope, false, coil)
    is_between_poles(jaws, rope, piece_under(jaws, rope, false), jaws.x(along))
    counts_the_coil(jaws, rope)
    stays_between(jaws, rope, piece_under(jaws, rope, false), bend, along, coil)
  }
}

proof fn counts_its_parts(jaws: Bite, rope: Line) {
  claim is_as_near(jaws.gap(rope), jaws.depth(rope, tips), 0.0)
  claim is_as_near(jaws.gap(rope), jaws.depth(rope, jaws.bend(rope)), 0.0)
  claim is_as_near(jaws.gap(rope), jaws.depth(rope, jaws.top(rope)), 0.0)
}

proof fn finds_the_knot(jaws: Bite, rope: Line) {
  spec (knot, right) = (jaws.last_knot(rope), max(jaws.x(tips), jaws.x(coil)))

  require jaws.is_in_yard(rope)

  claim jaws.notch.x <= 4e4 and 0.0 <= knot_x(knot) <= 4e4
  claim knot_x(knot) - 1e-8 <= right <= knot_x(knot) + knot_spacing + 1e-8

  prove jaws.notch.x <= 4e4
}

// A piece of the line runs from this knot to the next.
spec fn is_in_piece(knot: Int, x: F64) -> Bool {
  knot_x(knot) - 1e-7 <= x <= knot_x(knot) + knot_spacing + 1e-7
}

spec fn piece_height(rope: Line, knot: Int, x: F64) -> F64 {
  rope.heights[knot]
    + (rope.heights[knot + 1] - rope.heights[knot]) * (x / knot_spacing - F64(knot))
}

// Just past either end of a piece, the line is still nearly where that piece would put it.
proof fn is_straight(jaws: Bite, rope: Line, knot: Int, x: F64) {
  require jaws.is_in_yard(rope) and 0 <= knot < rope.heights.size - 1 and is_in_piece(knot, x)
  claim (rope.height_at(x) - piece_height(rope, knot, x)).abs() <= 1e-4

  spec place = (x / knot_spacing).clamp(0.0, F64(rope.heights.size - 1))
  spec left = place.to_int_clamped(0, rope.heights.size - 2)
  prove F64(left) <= place <= F64(left) + 1.0
  prove F64(knot) + 1.0 <= F64(rope.heights.size - 1)
  prove (place - x / knot_spacing).abs() <= 1e-8
  prove knot - 1 <= left <= knot + 1
  prove rope.heights[knot].abs() <= 1000.0 and rope.heights[knot + 1].abs() <= 1000.0
  prove rope.heights[left].abs() <= 1000.0 and rope.heights[left + 1].abs() <= 1000.0
  if left == knot {
    prove (rope.height_at(x) - piece_height(rope, knot, x)).abs() <= 1e-4
  } else if left == knot + 1 {
    prove F64(left) == F64(knot) + 1.0
    prove (rope.height_at(x) - rope.heights[knot + 1]).abs() <= 4e-5
    prove (piece_height(rope, knot, x) - rope.heights[knot + 1]).abs() <= 4e-5
  } else {
    prove F64(left) + 1.0 == F64(knot)
    prove (rope.height_at(x) - rope.heights[knot]).abs() <= 4e-5
    prove (piece_height(rope, knot, x) - rope.heights[knot]).abs() <= 4e-5
  }
}

// Over one piece, the depth starts at this level at the notch, and changes by this slope.
spec fn level(jaws: Bite, rope: Line, knot: Int) -> F64 {
  jaws.notch.y - piece_height(rope, knot, jaws.notch.x)
}

spec fn slope(jaws: Bite, rope: Line, knot: Int) -> F64 {
  jaws.axis.y - (rope.heights[knot + 1] - rope.heights[knot]) * jaws.axis.x / knot_spacing
}

proof fn changes_evenly(jaws: Bite, rope: Line, knot: Int, along: F64) {
  require jaws.is_in_yard(rope) and 0 <= knot < rope.heights.size - 1
  require tips <= along <= coil and is_in_piece(knot, jaws.x(along))

  spec even = level(jaws, rope, knot) + slope(jaws, rope, knot) * along
  claim (jaws.depth(rope, along) - even).abs() <= 2e-4
  claim level(jaws, rope, knot).abs() <= 1e8 and slope(jaws, rope, knot).abs() <= 100.0

  is_straight(jaws, rope, knot, jaws.x(along))
  prove rope.heights[knot].abs() <= 1000.0 and rope.heights[knot + 1].abs() <= 1000.0
  prove jaws.notch.x <= 4e4
  prove (jaws.notch.y + jaws.axis.y * along - piece_height(rope, knot, jaws.x(along)) - even).abs()
    <= 1e-5
}

// Of three parts in a row whose depths change evenly, the middle one isn't the nearest.
proof fn is_monotone(
  start: F64,
  rate: F64,
  parts: (F64, F64, F64),
  depths: (F64, F64, F64),
  gap: F64,
) {
  require start.abs() <= 1e8 and rate.abs() <= 100.0
  require tips <= parts.0 <= parts.1 <= parts.2 <= coil
  require (depths.0 - (start + rate * parts.0)).abs() <= 2e-4
  require (depths.1 - (start + rate * parts.1)).abs() <= 2e-4
  require (depths.2 - (start + rate * parts.2)).abs() <= 2e-4
  require is_as_near(gap, depths.0, 0.0) and is_as_near(gap, depths.2, 0.0)
  claim is_as_near(gap, depths.1, 0.001)

  if rate >= 0.0 {
    prove depths.0 <= depths.1 + 5e-4 and depths.1 - 5e-4 <= depths.2
  } else {
    prove depths.2 <= depths.1 + 5e-4 and depths.1 - 5e-4 <= depths.0
  }
}

proof fn stays_between(jaws: Bite, rope: Line, knot: Int, from: F64, along: F64, to: F64) {
  spec gap = jaws.gap(rope)

  require jaws.is_in_yard(rope) and 0 <= knot < rope.heights.size - 1
  require tips <= from <= along <= to <= coil
  require is_in_piece(knot, jaws.x(from))
    and is_in_piece(knot, jaws.x(along))
    and is_in_piece(knot, jaws.x(to))
  require is_as_near(gap, jaws.depth(rope, from), 0.0)
    and is_as_near(gap, jaws.depth(rope, to), 0.0)

  claim is_as_near(gap, jaws.depth(rope, along), 0.001)

  changes_evenly(jaws, rope, knot, from)
  changes_evenly(jaws, rope, knot, along)
  changes_evenly(jaws, rope, knot, to)
  spec depths = (jaws.depth(rope, from), jaws.depth(rope, along), jaws.depth(rope, to))
  is_monotone(level(jaws, rope, knot), slope(jaws, rope, knot), (from, along, to), depths, gap)
}

// The piece that's under the jaws on one side of their bend.
spec fn piece_under(jaws: Bite, rope: Line, is_tips_side: Bool) -> Int {
  if is_tips_side == (jaws.axis.x > 0.0) { jaws.last_knot(rope) - 1 } else { jaws.last_knot(rope) }
}

proof fn lies_in_piece(jaws: Bite, rope: Line, is_tips_side: Bool, along: F64) {
  spec (knot, bend) = (jaws.last_knot(rope), jaws.bend(rope))

  require jaws.is_in_yard(rope) and jaws.axis.x.abs() >= 1e-9 and tips <= along <= coil
  require if is_tips_side { along <= bend and bend > tips } else { along >= bend and bend < coil }

  claim is_in_piece(piece_under(jaws, rope, is_tips_side), jaws.x(along))

  finds_the_knot(jaws, rope)
  splits(jaws.notch.x, jaws.axis.x, knot_x(knot), is_tips_side, along)
  prove F64(knot - 1) + 1.0 == F64(knot)
}

// The same, in plain numbers. `run` is how far x changes for each unit along the peg.
proof fn splits(notch_x: F64, run: F64, split_x: F64, is_tips_side: Bool, along: F64) {
  spec meeting = (split_x - notch_x) / run
  spec bend = meeting.max_ignoring_nan(tips).min_ignoring_nan(coil)
  spec (tips_x, x, coil_x) = (notch_x + run * tips, notch_x + run * along, notch_x + run * coil)

  require 0.0 <= notch_x <= 4e4 and 0.0 <= split_x <= 4e4 and 1e-9 <= run.abs() <= 1.0
  require split_x - 1e-8 <= max(tips_x, coil_x) <= split_x + 40.0 + 1e-8 and tips <= along <= coil
  require if is_tips_side { along <= bend and bend > tips } else { along >= bend and bend < coil }

  claim if is_tips_side == (run > 0.0) {
    split_x - 39.0 <= x <= split_x + 5e-8
  } else {
    split_x - 5e-8 <= x <= split_x + 40.0 + 5e-8
  }

  if run > 0.0 {
    prove (notch_x + run * meeting - split_x).abs() <= 1e-8
    prove tips_x - 1e-8 <= x <= coil_x + 1e-8
    if is_tips_side { prove along <= meeting } else { prove along >= meeting }
  } else {
    prove (notch_x + run * meeting - split_x).abs() <= 1e-8
    prove coil_x - 1e-8 <= x <= tips_x + 1e-8
    if is_tips_side { prove along <= meeting } else { prove along >= meeting }
  }
}

proof fn is_between_poles(jaws: Bite, rope: Line, knot: Int, x: F64) {
  require jaws.is_in_yard(rope) and -1 <= knot < rope.heights.size
  require is_in_piece(knot, x) and 0.01 <= x <= rope.length() - 0.01
  claim 0 <= knot < rope.heights.size - 1
}

proof fn counts_the_coil(jaws: Bite, rope: Line) {
  require jaws.is_in_yard(rope) and 0 <= piece_under(jaws, rope, false) < rope.heights.size - 1
  require jaws.axis.x.abs() >= 1e-9
  claim jaws.top(rope) == coil

  finds_the_knot(jaws, rope)
  if jaws.axis.x < 0.0 {
    prove knot_x(jaws.last_knot(rope)) >= 40.0
    prove jaws.last_knot(rope) < rope.heights.size - 1
  }
}

proof fn absorbs_rounding(gap: F64, depth: F64, distance: F64) {
  require is_as_near(gap, depth, 0.001) and 1.0 <= distance <= 100.0
  claim if depth <= distance - 0.01 { gap <= distance }
  claim if depth >= 0.01 - distance { gap >= -distance }
}
