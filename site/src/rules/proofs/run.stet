// The terms that run.stet's claims are written in, and the proofs that build on those claims.
// The game runs none of this. Where it looks like a copy of the code, it's kept apart on purpose,
// so that one slip can't change both.
part of run

// How far below the line the nearest part of the jaws is.
spec fn depth(peg: Hero, rope: Line) -> F64 { peg.bite().gap(rope) }

spec fn is_by_far_pole(x: F64, rope: Line) -> Bool { x >= rope.length() - 32.0 }

// The line a tick after `before`, if all that it carries is the wash as it is `now`. That goes for
// its swing, and for the jolt of a hop or a landing.
spec fn carrying(before: Run, now: Run) -> Line {
  loads = now.wash.loads(before.line.heights.size)
  var moved = before.line
  moved.tick(loads, wind.heave(now.seconds()))
  match (before.hero.footing, now.hero.footing) {
    (:holding, :flying) => moved.shove(loads, now.hero.jaws.x, kick_speed)
    (:flying, :holding) => moved.shove(loads, now.hero.jaws.x, now.hero.velocity.y)
    else => {}
  }

  moved
}

// The hero is about to hit whatever peg stands on this knot, and hard enough to knock it loose.
spec fn hits(peg: Hero, rope: Line, knot: Knot) -> Bool {
  if peg.velocity.length() < knocking_speed or knot >= rope.heights.size { return false }
  distance_to(peg, rope.knot_place(knot) - point(0.0, peg_height)) < knocking_reach
}

// No gust or catapult shakes the hero off, or slides it along.
spec fn keeps_its_hold(before: Hero, now: Hero) -> Bool {
  not before.is_holding() or (now.is_holding() and identical(now.jaws.x, before.jaws.x))
}

// The jaws were on or above the line, and now they're out of reach below it. Only the robin may
// take them there without a squeeze.
spec fn slips_past_the_line(before: Run, now: Run) -> Bool {
  depth(before.hero, before.line) <= hero.reach < depth(now.hero, now.line)
    and before.hero.footing is not :rescued(_)
    and not now.hero.is_holding()
}

spec fn clamps_on_touching(before: Run, now: Run) -> Bool {
  has_touched = hero.touches(depth(before.hero, before.line), depth(now.hero, now.line))
  now.hero.is_open or not has_touched or now.hero.is_holding()
}

// The part of the peg that's this far from its notch, toward its tails.
spec fn part_of(peg: Hero, along: F64) -> Point { peg.jaws + direction(peg.angle) * along }

spec fn depth_of(place: Point, rope: Line) -> F64 { place.y - rope.height_at(place.x) }

spec fn is_between_poles(place: Point, rope: Line) -> Bool {
  0.01 <= place.x <= rope.length() - 0.01
}

// This part starts or ends the tick within 5 of the line, less a hundredth for rounding, or it
// passes from one side to the other.
spec fn part_touches(before: Run, now: Run, along: F64) -> Bool {
  (from, to) = (part_of(before.hero, along), part_of(now.hero, along))
  (start, end) = (depth_of(from, before.line), depth_of(to, now.line))
  (starts_inside, ends_inside) =
    (is_between_poles(from, before.line), is_between_poles(to, now.line))
  (starts_inside and start.abs() <= 4.99)
    or (ends_inside and end.abs() <= 4.99)
    or (starts_inside and ends_inside and (start < 0.0 < end or end < 0.0 < start))
}

// Closed jaws that touch the line always hold, wherever they touch it, from the tips that are drawn
// 8 past the notch to the coil that's 26 behind it. Every tick and drift meets the first condition.
pub proof fn closed_jaws_hold_wherever_they_touch(before: Run, now: Run, along: F64) {
  require clamps_on_touching(before, now)
  require before.hero.bite().is_in_yard(before.line) and now.hero.bite().is_in_yard(now.line)
  claim if not now.hero.is_open and -8.0 <= along <= 26.0 and part_touches(before, now, along) {
    now.hero.is_holding()
  }

  if -8.0 <= along <= 26.0 {
    the_gap_covers(before.hero, before.line, along)
    the_gap_covers(now.hero, now.line, along)
  }
}

proof fn the_gap_covers(peg: Hero, rope: Line, along: F64) {
  spec (place, gap) = (part_of(peg, along), depth(peg, rope))

  require peg.bite().is_in_yard(rope) and -8.0 <= along <= 26.0

  claim if is_between_poles(place, rope) and depth_of(place, rope) <= 4.99 { gap <= hero.reach }
  claim if is_between_poles(place, rope) and depth_of(place, rope) >= -4.99 { gap >= -hero.reach }

  if is_between_poles(place, rope) { bite.no_part_is_missed(peg.bite(), rope, along, hero.reach) }
}

// At the notch, that's exact, for any peg and any line.
pub proof fn closed_jaws_hold_at_the_notch(before: Run, now: Run) {
  spec (start, end) = (depth_of(before.hero.jaws, before.line), depth_of(now.hero.jaws, now.line))

  require clamps_on_touching(before, now)

  claim if not now.hero.is_open and hero.touches(start, end) { now.hero.is_holding() }
}

// No shirt or jeans hangs by one peg for more than two seconds of the rain's clock, whatever the
// player does.
pub proof fn one_peg_never_holds_a_shirt_for_long(before: Run, moves: [Controls], after: Run) {
  require identical(played_on(before, moves), after)
  require after.raced_ticks - before.raced_ticks >= 2 * 120
  claim every i, garment in before.wash.garments {
    if garment.kind is :shirt | :jeans and garment.pegs().size == 1 {
      after.wash.garments[i].hold == :fallen
    }
  }
}

// This serves only the proof above, which needs a loop to reason about many ticks.
fn played_on(before: Run, moves: [Controls]) -> Run {
  claim result.wash.garments.size == before.wash.garments.size
  claim every i, garment in before.wash.garments {
    if garment.is_straining() and result.wash.garments[i].is_hanging() {
      result.wash.garments[i].strained_ticks - garment.strained_ticks
        == result.raced_ticks - before.raced_ticks
    }
  }

  var run = before
  for controls in moves {
    invariant every i, garment in before.wash.garments {
      if garment.is_straining() and run.wash.garments[i].is_hanging() {
        run.wash.garments[i].is_straining()
          and run.wash.garments[i].strained_ticks - garment.strained_ticks
            == run.raced_ticks - before.raced_ticks
      }
    }

    run.tick(controls)
  }

  run
}
