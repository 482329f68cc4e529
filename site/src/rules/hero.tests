import random
import ./line { knot_x }
import ./run { Run }
import ./yards { Day }

const idle = Controls {}
const forward = Controls { lean: :forward }
const squeeze = Controls { is_squeezing: true }

fn bare_line() -> Line { Line.at_rest(List.filled(41, 0), []) }

pub fn in_flight(line: Line, jaws: Point, velocity: Point, angle: F64 = 0.0) -> Hero {
  gap = Bite { notch: jaws, axis: direction(angle) }.gap(line)
  Hero { jaws, angle, gap, velocity, footing: :flying }
}

// Starts in the middle of a still line, and keeps each of the controls for so many ticks.
fn after(moves: [(Controls, Int)]) -> Hero {
  line = bare_line()
  var hero = Hero(line, 800.0)
  for (controls, ticks) in moves {
    for _ in 0..ticks { hero.tick(line, controls, 0.0) }
  }

  hero
}

test "the peg rights itself from a small lean" {
  expect after([(forward, 50)]).angle > 0.5
  expect after([(forward, 50), (idle, 300)]).angle.abs() < 0.01
}

test "the peg topples from a long lean, keeps its hold, and can swing back up" {
  expect after([(forward, 100), (idle, 400)]).is_dangling()
  expect after([(forward, 100), (idle, 400), (forward, 50), (idle, 300)]).angle.abs() < 0.01
}

test "a lean and a squeeze flip the peg end over end, and it lands on its jaws" {
  expect after([(forward, 50), (squeeze, 50)]).angle.abs() > 2.8
  landed = after([(forward, 50), (squeeze, 80), (idle, 45)])
  expect landed.is_holding() and landed.angle.abs() < 0.5
  expect 930.0 < landed.jaws.x < 1000.0
}

test "the briefest tap is a hop, and a longer squeeze goes further" {
  tapped = after([(forward, 50), (squeeze, 1), (idle, 120)])
  held = after([(forward, 50), (squeeze, 60), (idle, 120)])
  expect tapped.is_holding() and 860.0 < tapped.jaws.x < held.jaws.x - 30.0
}

test "open jaws fall past the line" {
  hero = after([(squeeze, 170), (idle, 5)])
  expect not hero.is_holding() and hero.gap > 100.0
}

test "closed jaws hold at any speed, from above or below" {
  line = bare_line()
  speed = each(900.0, 5000.0, 30000.0) * each(1.0, -1.0)
  jaws = point(800.0, line.height_at(800.0) - 40.0 * speed.sign())
  var hero = in_flight(line, jaws, point(0.0, speed))
  for _ in 0..10 { hero.tick(line, idle, 1.0) }
  expect hero.is_holding()
}

test "closed jaws don't hold until they reach the line" {
  line = bare_line()
  var hero = after([(squeeze, 60)])
  while hero.gap < -15.0 {
    hero.tick(line, idle, 0.0)
    expect not hero.is_holding()
  }
}

// The player lets go of a peg that's falling past a still, level line.
fn holds_if_let_go(degrees: F64, notch_depth: F64) -> Bool {
  // A prop on every knot makes the line dead level.
  line = Line.at_rest(List.filled(41, 0), List.filled_by(39, i => i + 1))
  var hero =
    in_flight(line, point(800.0, notch_depth), point(0.0, 400.0), angle: degrees.to_radians())
  hero.is_open = true
  for _ in 0..10 { hero.tick(line, idle, 0.0) }
  expect not hero.is_holding() or hero.jaws.y == 0.0
  hero.is_holding()
}

// The tips are 8 past the notch, the coil is 26 behind it, and the tails catch nothing.
test holds_if_let_go {
  0.0, 25.0   => true
  0.0, 30.9   => true
  0.0, 31.1   => false
  0.0, 35.0   => false
  0.0, 60.0   => false
  180.0, 10.0 => true
  180.0, 12.9 => true
  180.0, 13.1 => false
  180.0, 25.0 => false
  90.0, 4.9   => true
  90.0, 5.1   => false
}

fn laden_line(day: Day) -> Line { Run(day.yard()).line }

// A slow model of touching, which tries a part at every twentieth of a unit from tips to coil.
fn has_touched(line: Line, before: Hero, now: Hero, within: F64) -> Bool {
  List.filled_by(681, i => F64(i) / 20.0 - 8.0).any(along => {
    depths = [before, now]
      .map(peg => peg.jaws + direction(peg.angle) * along)
      .filter(place => 0.0 <= place.x <= line.length())
      .map(place => place.y - line.height_at(place.x))
    depths.any(depth => depth.abs() <= within)
      or (depths.any(depth => depth < 0.0) and depths.any(depth => depth > 0.0))
  })
}

test "closed jaws hold just when some part of them touches the line, however they're turned" (
  day: Day,
  seed: u64,
) {
  line = laden_line(day)
  var dice = random.new(seed)

  // The line bends at its props and under its pegs, and it ends at the poles.
  knots =
    [0, day.yard().far_pole] + day.yard().props + day.yard().laundry.map(one => one.first_knot)
  for knot in knots {
    x = (knot_x(knot) + 60.0 * dice.float() - 30.0).clamp(12.0, line.length() - 12.0)
    jaws = point(x, line.height_at(x) + 80.0 * dice.float() - 40.0)
    velocity = direction(tau * dice.float()) * (2000.0 * dice.float().powi(3))
    before = in_flight(line, jaws, velocity, angle: wrapped(tau * dice.float()))

    var hero = copy before, free = copy before
    hero.tick(line, idle, 0.0)
    _ = free.fly(:upright, 0.0, [])
    free.keep_in_yard(line)

    // The model can miss the nearest part by a twentieth.
    if has_touched(line, before, free, 5.0) { expect hero.is_holding() }
    if not has_touched(line, before, free, 5.06) { expect not hero.is_holding() }
    if hero.is_holding() {
      expect hero.jaws == point(free.jaws.x, line.height_at(free.jaws.x))
    }
  }
}

test "a tap gets clear of a still line, however the peg is turned and the line slopes" {
  line = laden_line(each(Day.all))
  (lean, wind) = (each(Lean.all), each(0.0, 1.0))
  for x in 20..line.length().to_int_clamped() - 20 by 25 {
    for degrees in -180..180 by 15 {
      var hero = in_flight(
        line,
        point(F64(x), line.height_at(F64(x))),
        point(0.0, 0.0),
        angle: F64(degrees).to_radians(),
      )
      hero.footing = :holding
      hero.tick(line, Controls { lean, is_squeezing: true }, wind)
      while hero.is_open { hero.tick(line, Controls { lean }, wind) }
      expect hero.footing == :flying and hero.gap < -5.0
    }
  }
}
