// The washing line, as a taut string whose knots move only up and down. Heights grow downward, as
// they do in SVG, and are 0 at the tops of the poles.
import ./plane { Point, point }

pub const ticks_per_second = 120
pub const tick_seconds = 1.0 / F64(ticks_per_second)
pub const knot_spacing = 40.0
pub const grass_height = 440.0

const gravity = 1500.0
const tension = 1.0e7
const knot_grams = 60.0
const blow_grams = 330.0
const air_drag = 1.5

// Friction between neighboring knots, which smooths ripples and spares the slow bounce.
const fiber_drag = 2000.0

pub fn knot_x(knot: Int) -> F64 { F64(knot) * knot_spacing }

// The supports are the knots that don't move, in order: the near pole, any props, and the far pole.
pub type Line { pub readonly heights: List<F64>, speeds: List<F64>, supports: List<Int> }
  claim @heights.size == @speeds.size >= 2

// A line that has settled under these loads, which are the grams on each knot.
pub fn Line.at_rest(loads: [Int], props: [Int]) -> Line {
  require loads.size >= 2

  var supports: List<Int> = [0]
  supports.extend(props)
  supports.push(loads.size - 1)

  var heights = List.filled(loads.size, 0.0)
  for i in 1..supports.size {
    (from, to) = (supports[i - 1], supports[i])
    for knot in from..to { heights[knot] = sag(loads[from..to + 1], knot - from) }
  }

  Line { heights, speeds: List.filled(loads.size, 0.0), supports }
}

// Each weight by itself would pull a span into a V, and the span's sag is the sum of those.
fn sag(span: [Int], knot: Int) -> F64 {
  last = span.size - 1
  var moment = 0.0
  for other, grams in span {
    leverage = F64(min(knot, other) * (last - max(knot, other))) / F64(last)
    moment += (knot_grams + F64(grams)) * leverage
  }

  moment * gravity * knot_spacing / tension
}

pub fn Line.length(self) -> F64 { knot_x(@heights.size - 1) }
pub fn Line.knot_place(self, knot: Int) -> Point { point(knot_x(knot), @heights[knot]) }
pub fn Line.height_at(self, x: F64) -> F64 { between_knots(@heights, x) }

// How fast the line is moving upward.
pub fn Line.rise_at(self, x: F64) -> F64 { -between_knots(@speeds, x) }

// The line's tilt in radians, which is positive where it runs downhill toward the far pole.
pub fn Line.tilt_at(self, x: F64) -> F64 {
  (@height_at(x + knot_spacing / 2.0) - @height_at(x - knot_spacing / 2.0)).atan2(knot_spacing)
}

// Past a pole, this gives the value at the pole.
fn between_knots(values: [F64], x: F64) -> F64 {
  place = (x / knot_spacing).clamp(0.0, F64(values.size - 1))
  left = place.to_int_clamped(0, values.size - 2)
  values[left] + (values[left + 1] - values[left]) * (place - F64(left))
}

// The line keeps no weights of its own. It's told them at every tick, so it can't go on carrying a
// garment that has fallen.
pub fn Line.tick(edit self, loads: [Int], heave: F64) {
  for knot, grams in loads {
    if @supports.has(knot) { continue }
    pull = tension / knot_spacing * bend(@heights, knot) + fiber_drag * bend(@speeds, knot)
    acceleration = pull / (knot_grams + F64(grams)) + gravity + heave - air_drag * @speeds[knot]
    @speeds[knot] += acceleration * tick_seconds
  }

  for knot, speed in @speeds { @heights[knot] += speed * tick_seconds }
}

fn bend(values: [F64], knot: Int) -> F64 {
  values[knot - 1] - 2.0 * values[knot] + values[knot + 1]
}

// Something hits the line at x, going down at this speed. The whole span takes the blow, so a bare
// one bounces more than a laden one, and its middle more than its ends.
pub fn Line.shove(edit self, loads: [Int], x: F64, speed: F64) {
  from = @supports.last_where(support => knot_x(support) < x) else return
  to = @supports.first_where(support => support > from) else return
  (before, after) = (x - knot_x(from), knot_x(to) - x)
  slackness = 4.0 * before * after / (before + after).powi(2)

  // The span moves as a V with its point at x, so weight near the point resists the most.
  shape = List.filled_by(to - from, i => min(knot_x(i) / before, knot_x(to - from - i) / after))
  var resisting_grams = 0.0
  for i, share in shape {
    resisting_grams += (knot_grams + F64(loads[from + i])) * share * share
  }

  for i, share in shape {
    @speeds[from + i] += speed * share * slackness * blow_grams / resisting_grams
  }
}
