// Races of random moves, all through which the rules have to hold.
import random
import ./gardens { StreetNumber, gardens_of }
import ./helpers { clip, keep, run_with, wait_until }
import ./hero { Controls, Lean }
import ./line { grass_height }
import ./lost_pegs { expect_losses_as_modeled }
import ./run { Run }
import ./score { Tally }
import ./wash { Garment, Kind }
import ./yards { Day, Yard }

fn expect_in_order(crossing: Run, yard: Yard) {
  expect crossing.line.heights.all(height => height.abs() < grass_height - 100.0)
  expect -10.0 < crossing.hero.jaws.x < crossing.line.length() + 10.0

  // The proof that the whole jaws hold takes these for granted.
  expect crossing.hero.jaws.y.abs() <= 10000.0
  if crossing.ending is none {
    expect 10.0 <= crossing.hero.jaws.x <= crossing.line.length() - 10.0
  }

  // Each peg is drawn once, either on the line or loose.
  expect crossing.wash.pegs().size + crossing.lost_pegs().size == Run(yard).wash.pegs().size

  expect_losses_as_modeled(crossing, yard)
}

test "whatever the player does, the rules hold and nothing leaves the yard" (
  day: Day,
  moves: List<(Controls, u8)>,
) {
  var crossing = Run(day.yard())
  for (controls, ticks) in moves {
    keep(edit crossing, controls, ticks)
    expect_in_order(crossing, day.yard())
  }
}

fn race_wildly(yard: Yard, seed: u64) {
  var crossing = Run(yard), dice = random.new(seed)
  while crossing.ending is none {
    lean: Lean = if dice.below(6) == 0 { :back } else { :forward }
    keep(edit crossing, Controls { lean }, 40 + dice.below(70))
    keep(edit crossing, Controls { lean, is_squeezing: true }, 1 + dice.below(120))
    expect_in_order(crossing, yard)
  }

  at_the_end = Tally(crossing)
  for _ in 0..720 { crossing.drift() }
  expect_in_order(crossing, yard)
  expect Tally(crossing) == at_the_end and crossing.hero.is_holding()
  expect not at_the_end.has_crossed or crossing.hero.jaws.x >= crossing.line.length() - hero.length
}

// Generated lists of moves are mostly too short to get far along the line.
test "the rules hold through a whole race of wild flips, and its closing view" (
  day: Day,
  seed: u64,
) {
  race_wildly(day.yard(), seed)
}

test "they hold in a street's gardens too" (number: StreetNumber, place: u8, seed: u64) {
  race_wildly(gardens_of(number)[place % 8].yard(45 * 120), seed)
}

// Wild flips seldom knock several pegs of one row, or one in the very tick of a slip.
test "they hold for any row of garments that share pegs, whichever are knocked and when" (
  seed: u64,
) {
  var dice = random.new(seed), laundry = List<Garment>(), knot = 4
  for _ in 0..6 {
    kind = [Kind.shirt, :jeans, :towel, :shorts][dice.below(4)]
    laundry.push(Garment(kind, knot))
    knot += kind.span
  }

  var crossing = run_with(laundry)
  pegs = crossing.wash.pegs()
  for _ in 0..4 {
    gap = [1, 120, 239, 240, 241][dice.below(5)]
    clip(edit crossing, pegs[dice.below(pegs.size)], crossing.raced_ticks + gap)
    expect_in_order(crossing, crossing.yard)
  }

  wait_until(edit crossing, 20 * 120)
  expect_in_order(crossing, crossing.yard)
}
