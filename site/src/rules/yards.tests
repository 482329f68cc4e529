import random
import ./gardens { StreetNumber, gardens_of }
import ./helpers { Hop, clip, keep, make_hop, run_with, wait_until }
import ./hero { Controls, Lean }
import ./line { grass_height }
import ./run { Incident, Run }
import ./score { Tally }
import ./wash { Garment, Kind }

// Works along the line, keeping the cheapest way found to each knot, and hopping on from there. A
// fallen garment costs as much as `drop_seconds` do.
fn best_ways(yard: Yard, drop_seconds: F64) -> Map<Int, Run> {
  var best = Map<Int, Run>()
  best[0] = Run(yard)
  for knot in 0..yard.far_pole {
    from = best.get(knot) else continue
    for tried in useful_waits(from).flat_map(wait => after_each_hop(from, wait)) {
      reached = if tried.ending == :reached_pole { yard.far_pole } else { nearest_knot(tried) }
      if best.get(reached) is some(known)
          and cost(known, drop_seconds) <= cost(tried, drop_seconds) {
        continue
      }

      best[reached] = tried
    }
  }

  best
}

pub fn best_run(yard: Yard, drop_seconds: F64) -> Run {
  best_ways(yard, drop_seconds).get(yard.far_pole) else panic("no way across was found")
}

fn best_crossing(day: Day, drop_seconds: F64) -> Tally { Tally(best_run(day.yard(), drop_seconds)) }

// A peg that leans back can hold beside the far pole, and not have reached it yet.
fn nearest_knot(crossing: Run) -> Int {
  (crossing.hero.jaws.x / 40.0).round().to_int_clamped(0, crossing.yard.far_pole - 1)
}

fn useful_waits(crossing: Run) -> List<Int> {
  is_near_sheet = crossing.billows().any(sheet => 0.0 < sheet.left - crossing.hero.jaws.x < 200.0)
  if is_near_sheet { [0, 150, 300, 450, 600, 750] } else { [0] }
}

fn after_each_hop(crossing: Run, wait: Int) -> List<Run> {
  var tries = List<Run>()
  for lean in [15, 30, 45] {
    for squeeze in [30, 45, 60, 75, 90, 140] {
      var tried = crossing
      make_hop(edit tried, Hop { wait, lean, squeeze })

      // A drop only pays off in the hop after it, so the two are tried together.
      if coats_down(tried) > coats_down(crossing) {
        tries.extend(after_each_hop(tried, 0))
      } else {
        tries.push(tried)
      }
    }
  }

  tries
}

fn coats_down(crossing: Run) -> Int {
  crossing.wash.fallen().count(garment => garment.kind == :coat)
}

fn cost(crossing: Run, drop_seconds: F64) -> F64 {
  damage = F64(crossing.wash.fallen().size) + 0.2 * F64(crossing.knocks().size)
  crossing.seconds() + drop_seconds * damage
}

expect Day.all.filter_map(day => day.next()) == [:tuesday, :wednesday, :thursday, :friday]

test "each day starts with all its wash up, between the poles and clear of the props" {
  yard = each(Day.all).yard()
  expect yard.props == yard.props.sorted() and yard.props.all(knot => 0 < knot < yard.far_pole)
  for garment in yard.laundry {
    expect garment.is_hanging()
    expect garment.pegs().all(knot => 0 < knot < yard.far_pole and not yard.props.has(knot))
  }
}

test "each day can be won with three stars" {
  set_time_limit(120s)
  day = each(Day.all)
  expect best_crossing(day, 2.5).stars(day.brisk_seconds) == 3
}

test "each day can be crossed without dropping anything" {
  set_time_limit(120s)
  tally = best_crossing(each(Day.all), 100.0)
  expect tally.has_crossed and tally.fallen == 0
}

fn expect_in_order(crossing: Run, yard: Yard) {
  expect crossing.line.heights.all(height => height.abs() < grass_height - 100.0)
  expect -10.0 < crossing.hero.jaws.x < crossing.line.length() + 10.0

  // The proof that the whole jaws hold takes these for granted.
  expect crossing.hero.jaws.y.abs() <= 10000.0
  if crossing.ending is none {
    expect 10.0 <= crossing.hero.jaws.x <= crossing.line.length() - 10.0
  }

  // Each peg is drawn once, either on the line or loose.
  expect crossing.wash.pegs().size + crossing.lost_pegs().size == Run(yard).wash.pegs().size

  gone = ticks_of_losses(crossing)
  for knot in Run(yard).wash.pegs() {
    losses = ticks_of(crossing, :knocked(knot)) + ticks_of(crossing, :gave_way(knot))
    expect losses.first() == gone.get(knot) and crossing.wash.pegs().has(knot) != gone.has(knot)
  }

  for i, pegged_out in yard.laundry {
    losses = pegged_out.pegs().filter_map(knot => gone.get(knot)).sorted()
    has_fallen = losses.size == pegged_out.pegs().size
    expect crossing.wash.garments[i].is_hanging() != has_fallen
    expect ticks_of(crossing, :dropped(i)) == losses[losses.size - if has_fallen { 1 } else { 0 }..]
  }
}

// The ticks of the race, counted from 1, in which this has happened.
fn ticks_of(crossing: Run, incident: Incident) -> List<Int> {
  happenings = crossing.history.filter(happening => happening.incident == incident)
  happenings.map(happening => happening.tick - crossing.yard.wind_start + 1)
}

// A plain model of the tick in which each peg has left the line, which goes by nothing but the
// knocks and the clock. Two seconds after a shirt or jeans loses one peg, the other goes if it's
// still there.
fn ticks_of_losses(crossing: Run) -> Map<Int, Int> {
  var gone = Map<Int, Int>()
  for knot in crossing.yard.laundry.flat_map(garment => garment.pegs()) {
    if ticks_of(crossing, :knocked(knot)).first() is some(tick) { gone[knot] = tick }
  }

  // Each round follows a row of shared pegs one garment further.
  heavy = crossing.yard.laundry.filter(garment => garment.kind is :shirt | :jeans)
  for _ in heavy {
    for garment in heavy {
      first_loss = garment.pegs().filter_map(knot => gone.get(knot)).min() else continue
      due = first_loss + 240
      if due > crossing.raced_ticks { continue }
      for knot in garment.pegs() { gone[knot] = min(gone.get(knot) else due, due) }
    }
  }

  gone
}

test "whatever the player does, the rules hold and nothing leaves the yard" (
  day: Day,
  moves: List<(Controls, u8)>,
) {
  var crossing = Run(day.yard())
  for (controls, ticks) in moves {
    keep(edit crossing, controls, ticks)
    expect_in_order(crossing, day.yard())
  }
}

// Generated lists of moves are mostly too short to get far along the line.
test "the rules hold through a whole race of wild flips, and its closing view" (
  day: Day,
  seed: u64,
) {
  race_wildly(day.yard(), seed)
}

test "they hold in a street's gardens too" (number: StreetNumber, place: u8, seed: u64) {
  race_wildly(gardens_of(number)[place % 8].yard(45 * 120), seed)
}

// Wild flips seldom knock several pegs of one row, or one in the very tick of a slip.
test "they hold for any row of garments that share pegs, whichever are knocked and when" (
  seed: u64,
) {
  var dice = random.new(seed), laundry = List<Garment>(), knot = 4
  for _ in 0..6 {
    kind = [Kind.shirt, :jeans, :towel, :shorts][dice.below(4)]
    laundry.push(Garment(kind, knot))
    knot += kind.span
  }

  var crossing = run_with(laundry)
  pegs = crossing.wash.pegs()
  for _ in 0..4 {
    gap = [1, 120, 239, 240, 241][dice.below(5)]
    clip(edit crossing, pegs[dice.below(pegs.size)], crossing.raced_ticks + gap)
    expect_in_order(crossing, crossing.yard)
  }

  wait_until(edit crossing, 20 * 120)
  expect_in_order(crossing, crossing.yard)
}

fn race_wildly(yard: Yard, seed: u64) {
  var crossing = Run(yard), dice = random.new(seed)
  while crossing.ending is none {
    lean: Lean = if dice.below(6) == 0 { :back } else { :forward }
    keep(edit crossing, Controls { lean }, 40 + dice.below(70))
    keep(edit crossing, Controls { lean, is_squeezing: true }, 1 + dice.below(120))
    expect_in_order(crossing, yard)
  }

  at_the_end = Tally(crossing)
  for _ in 0..720 { crossing.drift() }
  expect_in_order(crossing, yard)
  expect Tally(crossing) == at_the_end and crossing.hero.is_holding()
  expect not at_the_end.has_crossed or crossing.hero.jaws.x >= crossing.line.length() - hero.length
}
