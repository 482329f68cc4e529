// The peg that the player steers: how it balances, flips and clamps.
import math { tau }
import ./billow { Billow }
import ./bite { Bite }
import ./line { Line, grass_height, tick_seconds, ticks_per_second }
import ./plane { Point, direction, point, wrapped }
import ./robin { Rescue }

pub const length = 64.0

// Jaws are touching the line if any part of them is this near to it.
pub const reach = 5.0

// The jaws keep this far inside the poles, so that there's always line for them to close on.
const pole_clearance = 12.0

// The peg rights itself from a lean of up to this many radians, and topples from more.
const tipping_point = 1.25

// The jaws are stiff for this long however brief the squeeze, so that a tap gets clear of the line.
const least_open_ticks = 14

// A tap lifts the jaws this far above the line, which leaves some room for steering and the wind.
const tap_clearance = reach + 2.0

// Open jaws catch the air, so the peg floats until they close, and then it dives.
const floating_gravity = 900.0
const diving_gravity = 2300.0

pub table Lean | sign: F64 {
  back         | -1.0
  upright      | 0.0
  forward      | 1.0
}

pub data Controls { lean: Lean = :upright, is_squeezing: Bool = false }

pub type Footing = holding | flying | rescued(Rescue)

// `jaws` is where their notch is. The angle is that of the body, from the jaws to the tails. The
// velocity is that of its middle.
pub type Hero {
  pub readonly jaws: Point,
  pub readonly velocity: Point = point(0.0, 0.0),
  pub readonly angle: F64 = 0.0,
  pub readonly footing: Footing = :holding,
  pub readonly is_open: Bool = false,
  spin: F64 = 0.0,
  // Where the robin would take the peg.
  pub readonly last_hold_x: F64 = 0.0,
  // How many more ticks must pass before the jaws can close, unless the line catches up with them.
  pub readonly stiff_ticks: Int = 0,
  // How far below the line the nearest part of the jaws was when the last tick ended.
  pub readonly gap: F64 = 0.0,
}
  // Open jaws never hold.
  claim not (@is_open and @footing == :holding)
  // They're stiff for under an eighth of a second.
  claim 0 <= @stiff_ticks < ticks_per_second / 8

pub fn Hero.new(line: Line, x: F64) -> Hero {
  (jaws, angle) = (point(x, line.height_at(x)), line.tilt_at(x))
  Hero { jaws, angle, gap: Bite { notch: jaws, axis: direction(angle) }.gap(line) }
}

pub fn Hero.is_holding(self) -> Bool { @footing == :holding }
pub fn Hero.bite(self) -> Bite { Bite { notch: @jaws, axis: direction(@angle) } }
pub fn Hero.middle(self) -> Point { @jaws + direction(@angle) * (length / 2.0) }
pub fn Hero.tails(self) -> Point { @jaws + direction(@angle) * length }
pub fn Hero.is_dangling(self) -> Bool { @is_holding() and @angle.abs() > 2.0 }

pub fn Hero.is_at_far_pole(self, line: Line) -> Bool { @middle().x >= line.length() - length / 2.0 }

// Jaws touch the line in a tick if they start or end it within reach, or go from one side of the
// line to the other.
pub spec fn touches(gap_before: F64, gap: F64) -> Bool {
  -reach <= gap_before <= reach
    or -reach <= gap <= reach
    or gap_before < 0.0 < gap
    or gap < 0.0 < gap_before
}

// Nothing keeps the jaws open but a squeeze, their stiffness after a hop, or the robin.
pub spec fn Hero.can_close(self) -> Bool { @stiff_ticks <= 1 and @footing is not :rescued(_) }

// Returns whether the peg rebounded from a sheet.
pub fn Hero.tick(
  edit self,
  line: Line,
  controls: Controls,
  wind: F64,
  sheets: [Billow] = [],
) -> ignorable Bool {
  // Closed jaws that touch the line always hold.
  claim if not @is_open and touches(old @gap, @bite().gap(line)) { @is_holding() }
  claim identical(@gap, @bite().gap(line))

  // Nothing but a squeeze can shake the peg off or slide it along, and it rides on the line.
  claim if old @is_holding() and not controls.is_squeezing {
    @is_holding() and identical(@jaws.x, old @jaws.x)
  }

  claim if @is_holding() { identical(@jaws.y, line.height_at(@jaws.x)) }

  // The jaws do as they're told, except while the robin has the peg.
  claim if controls.is_squeezing { @is_open }
  claim if not controls.is_squeezing and old @can_close() { not @is_open }
  claim if not controls.is_squeezing and not old @is_open and old @footing is not :rescued(_) {
    not @is_open
  }

  // Without a squeeze, even stiff jaws don't let the line past.
  claim if not controls.is_squeezing and old @footing is not :rescued(_) {
    @is_holding() or not (old @gap <= reach < @gap)
  }

  // They can't be stuck open: the stiffness wears off, and the robin lets go after 200 ticks.
  claim if not old @is_holding() { @stiff_ticks == max(old @stiff_ticks - 1, 0) }
  claim if old @footing is :rescued(rescue) {
    if rescue.ticks >= 200 and not controls.is_squeezing {
      @footing == :flying
    } else {
      @footing is :rescued(later) and later.ticks == rescue.ticks + 1
    }
  }

  // The robin comes only for a peg that's in the grass, and its ticks count from then.
  claim if old @footing is not :rescued(_) and @footing is :rescued(begun) {
    begun.ticks == 0 and @middle().y > grass_height
  }

  // If it falls from the far pole, the robin takes it there.
  claim if old @footing is not :rescued(_) and @is_at_far_pole(line) {
    @is_holding() or @last_hold_x >= line.length() - length / 2.0
  }

  @work_jaws(line, controls.is_squeezing)
  var has_rebounded = false
  match @footing {
    :holding => @balance(line, controls.lean, wind)
    :flying => {
      has_rebounded = @fly(controls.lean, wind, sheets)
      @keep_in_yard(line)
      if not controls.is_squeezing { @close_if_overtaken(line) }
    }
    :rescued(rescue) => @be_carried(rescue, line, controls.is_squeezing)
  }

  @clamp_if_touching(line)
  has_rebounded
}

fn Hero.work_jaws(edit self, line: Line, is_squeezing: Bool) {
  if @stiff_ticks > 0 { @stiff_ticks -= 1 }
  if is_squeezing and @is_holding() { @spring_off(line) }

  // The robin carries the peg by its tails, which pinches the jaws open.
  @is_open = is_squeezing or @footing is :rescued(_) or (@is_open and @stiff_ticks > 0)
}

// The peg's own spring throws it the way it leans, and a line that's rising adds to the throw.
fn Hero.spring_off(edit self, line: Line) {
  lift = 420.0 + 80.0 * @angle.cos() + max(line.rise_at(@jaws.x), 0.0)
  @velocity = point(300.0 * @angle.sin(), -lift)
  @spin = if @angle < 0.0 { -6.0 } else { 6.0 }
  @footing = :flying
  @last_hold_x = @jaws.x
  @stiff_ticks = least_open_ticks
  @velocity.y -= @lift_lacking(line)
}

// A dangling peg has the whole of its jaws to lift past the line. This is how much faster it would
// have to spring for them to be clear when they close after a tap.
fn Hero.lift_lacking(self, line: Line) -> F64 {
  var tapped = Hero { ..self, footing: :flying, is_open: true }
  for _ in 0..least_open_ticks { _ = tapped.fly(:upright, 0.0, []) }
  (_, lowest) = tapped.bite().depths(line)
  max(lowest + tap_clearance, 0.0) / (F64(least_open_ticks) * tick_seconds)
}

fn Hero.balance(edit self, line: Line, lean: Lean, wind: F64) {
  tilt = wrapped(@angle - line.tilt_at(@jaws.x))
  is_balanced = tilt.abs() < tipping_point
  torque = if lean != :upright {
    // A lean is slow on top, where the player is aiming, and quick underneath.
    pace = if is_balanced { 1.8 } else { 7.0 }
    16.0 * (lean.sign * pace - @spin)
  } else if is_balanced {
    -16.0 * tilt - 6.0 * @spin
  } else {
    34.0 * @angle.sin() - 2.5 * @spin
  }

  @spin += (torque + 3.0 * wind * wind) * tick_seconds
  @angle = wrapped(@angle + @spin * tick_seconds)
  @velocity = direction(@angle + tau / 4.0) * (@spin * length / 2.0)
}

// Returns whether the peg rebounded from a sheet.
fn Hero.fly(edit self, lean: Lean, wind: F64, sheets: [Billow]) -> Bool {
  pull = if @is_open { point(50.0 * wind, floating_gravity) } else { point(0.0, diving_gravity) }
  steering = point(230.0 * lean.sign - 0.5 * @velocity.x, 0.0)
  @velocity += (pull + steering) * tick_seconds
  var has_rebounded = false
  for sheet in sheets {
    @velocity = sheet.rebound(@middle(), @velocity) else continue
    has_rebounded = true
  }

  if not @is_open { @spin = righting_spin(@angle, @spin) }

  middle = @middle() + @velocity * tick_seconds
  @angle = wrapped(@angle + @spin * tick_seconds)
  @jaws = middle - direction(@angle) * (length / 2.0)
  has_rebounded
}

// The near pole turns the peg back, and the far one stops it. If it falls from there, it has still
// arrived, so that's where the robin will take it.
fn Hero.keep_in_yard(edit self, line: Line) {
  @jaws.x = @jaws.x.clamp(pole_clearance, line.length() - pole_clearance)
  if @middle().x < length / 2.0 { @velocity.x = max(@velocity.x, 60.0) }
  if @is_at_far_pole(line) {
    @velocity.x = 0.0
    @last_hold_x = @middle().x
  }

  if @middle().y > grass_height { @footing = :rescued(Rescue { found_at: @jaws }) }
}

// A line that whips up can outrun a hop. Stiff jaws would let it through, so they snap shut.
fn Hero.close_if_overtaken(edit self, line: Line) {
  gap = @bite().gap(line)
  is_line_gaining = gap > @gap
  if is_line_gaining and @gap <= reach and gap >= -reach { @is_open = false }
}

fn Hero.be_carried(edit self, rescue: Rescue, line: Line, is_squeezing: Bool) {
  @jaws = rescue.jaws(point(@last_hold_x, line.height_at(@last_hold_x)))
  @velocity = point(0.0, 0.0)
  @angle *= 0.96
  @spin = 0.0

  // The robin waits for the player to stop squeezing, or the peg would only fall again.
  @footing = if rescue.is_ready_to_drop() and not is_squeezing {
    :flying
  } else {
    :rescued(Rescue { ..rescue, ticks: rescue.ticks + 1 })
  }
}

// A closed peg turns jaws down. It finishes its flip, unless it's only just past upright.
fn righting_spin(angle: F64, spin: F64) -> F64 {
  is_mid_flip = angle.abs() > 1.1 and angle * spin > 0.0
  turn_left = if is_mid_flip { tau.copysign(spin) - angle } else { -angle }
  (turn_left * 14.0).clamp(-15.0, 15.0)
}

fn Hero.clamp_if_touching(edit self, line: Line) {
  // Jaws never take hold of a line that they haven't touched.
  claim if @is_holding() and not old @is_holding() {
    touches(old @gap, (old self).bite().gap(line))
  }

  gap = @bite().gap(line)
  has_crossed = (@gap < 0.0 and gap > 0.0) or (@gap > 0.0 and gap < 0.0)

  // The jaws close at the start of a tick, so where they were then counts too.
  is_near = @gap.abs() <= reach or gap.abs() <= reach
  if not @is_open and not @is_holding() and (is_near or has_crossed) {
    @footing = :holding
    @spin = 0.25 * @spin + 0.4 * @velocity.x / length
  }

  // Wherever the jaws caught the line, they hold it in their notch.
  if @is_holding() { @jaws.y = line.height_at(@jaws.x) }
  @gap = @bite().gap(line)
}
