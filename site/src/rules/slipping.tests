// One peg can't hold a wet shirt for long.
import ./helpers { clip, run_with, set_down_by_pole, wait_until }
import ./hero { Controls }
import ./run { Run }
import ./score { Tally }
import ./wash { Garment, Kind }
import ./yards { Day }

// The garments hanging and fallen after this tick.
fn count_after(edit run: Run, tick: Int) -> (Int, Int) {
  wait_until(edit run, tick)
  tally = Tally(run)
  (tally.hanging, tally.fallen)
}

fn reach_pole(edit run: Run, tick: Int) {
  wait_until(edit run, tick - 1)
  set_down_by_pole(edit run)
  run.tick(Controls {})
  expect run.ending == :reached_pole
}

fn drops(run: Run) -> Int {
  run.history.count(happening => happening.incident is :dropped(_))
}

test "a shirt or jeans that loses either peg in tick 300 comes down in tick 540" {
  (day, knot, wash) =
    each((Day.monday, 13, 6), (Day.monday, 16, 6), (Day.wednesday, 13, 14), (Day.wednesday, 15, 14))
  var run = Run(day.yard())
  clip(edit run, knot, 300)
  expect count_after(edit run, 539) == (wash, 0) and drops(run) == 0
  expect count_after(edit run, 540) == (wash - 1, 1) and drops(run) == 1
  expect run.knocks().size == 1 and not run.is_catapulting()
}

test "a shirt that has come down counts as fallen for the score and the stars" {
  var run = Run(Day.monday.yard())
  clip(edit run, 13, 300)
  reach_pole(edit run, 1440)
  tally = Tally(run)
  expect tally.tenths == 120 and tally.hanging == 5 and tally.fallen == 1
  worth = tally.score(Day.monday.brisk_seconds)
  expect worth.points() == 4550 and worth.stars() == 3
}

test "shorts and a towel hang by one peg until the rain, and neither strains" {
  var run = Run(Day.monday.yard())
  clip(edit run, 7, 300)
  clip(edit run, 27, 400)
  expect count_after(edit run, 45 * 120) == (6, 0) and run.ending == :rained_on
  expect run.knocks().size == 2 and not run.wash.garments.any(garment => garment.is_straining())
}

test "no other kind of garment comes down by itself" {
  kind = each(Kind.all)
  var run = run_with([Garment(kind, 12)])
  if kind.span > 0 { clip(edit run, 12, 300) }
  expect count_after(edit run, 20 * 120) == if kind is :shirt | :jeans { (0, 1) } else { (1, 0) }
}

test "knocking a shirt's other peg drops it at once, and it doesn't fall again" {
  tick = each(400, 539, 540)
  var run = Run(Day.monday.yard())
  clip(edit run, 13, 300)
  expect count_after(edit run, tick - 1) == (6, 0)
  clip(edit run, 16, tick)
  expect count_after(edit run, tick) == (5, 1)
  expect count_after(edit run, 540) == (5, 1) and drops(run) == 1
}

test "the line starts up in the very tick that a shirt comes down" {
  var run = run_with([Garment(:shirt, 12)])

  // It comes down in the first lull.
  clip(edit run, 12, 600)
  wait_until(edit run, 839)
  rise = run.line.rise_at(600.0)
  run.tick(Controls {})
  expect run.line.rise_at(600.0) > rise + 200.0
}

test "a shirt that's due in the last tick of a race falls, and one that's due later stays up" {
  (last_tick, is_due) = (each(1440, 45 * 120), each(true, false))
  var run = Run(Day.monday.yard())
  clip(edit run, 13, last_tick - if is_due { 240 } else { 239 })
  if last_tick == 1440 { reach_pole(edit run, 1440) } else { wait_until(edit run, last_tick) }
  for _ in 0..480 { run.drift() }
  expect run.ending is not none and Tally(run).fallen == if is_due { 1 } else { 0 }
}

// On Thursday, jeans hang from knots 57 and 59, a shirt from 59 and 62, and a dress from 62 and 64.
test "jeans take a shared peg down with them, which starts the next shirt's two seconds" {
  var run = Run(Day.thursday.yard())
  clip(edit run, 57, 300)
  expect count_after(edit run, 539) == (12, 0) and run.wash.pegs().has(59)
  expect count_after(edit run, 540) == (11, 1) and not run.wash.pegs().has(59)
  expect run.wash.garments[9].is_straining()
  expect count_after(edit run, 779) == (11, 1) and run.wash.pegs().has(62)
  expect count_after(edit run, 780) == (10, 2) and not run.wash.pegs().has(62)
  expect count_after(edit run, 40 * 120) == (10, 2) and run.ending == :rained_on
  expect run.wash.garments[10].hold == :one_peg(64)
}

test "a shirt falls with the jeans that share its last peg, though it had time left" {
  var run = Run(Day.thursday.yard())
  clip(edit run, 57, 300)
  clip(edit run, 62, 400)
  expect count_after(edit run, 539) == (12, 0)
  rise = run.line.rise_at(59.0 * 40.0)
  expect count_after(edit run, 540) == (10, 2) and drops(run) == 2
  expect run.wash.loads(75)[57..=62] == [0, 0, 0, 0, 0, 0]
  expect run.line.rise_at(59.0 * 40.0) > rise + 200.0
}

test "jeans fall with the shirt that shares their last peg, and the dress beyond it hangs on" {
  var run = Run(Day.thursday.yard())
  pegs = run.wash.pegs().size
  clip(edit run, 62, 300)
  clip(edit run, 57, 400)
  expect count_after(edit run, 539) == (12, 0)
  expect count_after(edit run, 540) == (10, 2) and drops(run) == 2
  expect run.wash.pegs().size == pegs - 3 and run.lost_pegs().size == 3
  expect count_after(edit run, 40 * 120) == (10, 2) and run.ending == :rained_on
  expect run.wash.garments[8..=10].map(garment => garment.hold) == [:fallen, :fallen, :one_peg(64)]
}

// Its first towel hangs from knots 6 and 8, a shirt from 8 and 11, and shorts from 11 and 13.
test "shorts fall with the shirt that shares their last peg" {
  var run = Run(Day.thursday.yard())
  clip(edit run, 13, 200)
  clip(edit run, 8, 300)
  expect count_after(edit run, 539) == (12, 0)
  expect count_after(edit run, 540) == (10, 2) and not run.wash.pegs().has(11)
  expect count_after(edit run, 40 * 120) == (10, 2) and run.ending == :rained_on
  expect run.wash.garments[..3].map(garment => garment.hold) == [:one_peg(6), :fallen, :fallen]
}

test "jeans and a shirt that lose the peg between them come down together" {
  var run = Run(Day.thursday.yard())
  clip(edit run, 59, 300)
  expect count_after(edit run, 539) == (12, 0)
  expect count_after(edit run, 540) == (10, 2) and drops(run) == 2
}
