import random
import ./helpers { clip, knock_off, set_down_by_pole, wait_until }
import ./hero { Lean }
import ./routes { best_run }
import ./score { on_the_clock }
import ./yards

// The first street whose gardens suit a case.
pub fn street_where(suits: fn([Garden]) -> Bool) -> Street {
  for number in 1..=9999 {
    if suits(gardens_of(number)) { return Street(number) }
  }

  panic("no street suits")
}

// Knocks pegs from the near end until just so many garments hang.
pub fn leave_hanging(edit street: Street, count: Int) {
  for knot in street.crossing.wash.pegs() {
    if street.crossing.wash.hanging().size > count { knock_off(edit street.crossing, knot) }
  }

  expect street.crossing.wash.hanging().size == count
}

pub fn idle(edit street: Street, ticks: Int) {
  for _ in 0..ticks { street.tick(Controls {}) }
}

// The peg reaches this garden's pole in so many ticks, with so many garments hanging.
pub fn cross(edit street: Street, ticks: Int, hanging: Int) {
  leave_hanging(edit street, hanging)
  idle(edit street, ticks - 1)
  set_down_by_pole(edit street.crossing)
  street.tick(Controls {})
  expect street.crossing.ending == :reached_pole and street.crossing.wash.hanging().size == hanging
}

// Plays the garden that has just been entered, by the best route that a search can find.
pub fn cross_well(edit street: Street) { street.crossing = best_run(street.crossing.yard, 1.5) }

// Crosses each garden before this one in a second, and leaves all its wash up.
pub fn hurry_to(edit street: Street, place: Int) {
  while street.place() < place {
    cross(edit street, 120, street.garden().laundry.size)
    street.enter_next_garden()
  }
}

test "a pole pays for what's hanging, and the next garden is the same however long the wait" {
  var street = Street(7)
  cross(edit street, 1500, 6)
  expect street.stage() == :between_gardens and street.seconds_earned() == 6
  expect on_the_clock(street.ticks_left()) == 535

  for _ in 0..each(2, 60) * 120 { street.drift() }
  street.enter_next_garden()
  expect street.place() == 2 and street.ticks_left() == 6420 and street.seconds_earned() == 0
  expect street.crossing == Run(gardens_of(7)[1].yard(6420))
}

test "each shirt in a garden has its own two seconds, and earns none once it's down" {
  var street = Street(1)
  clip(edit street.crossing, 32, 800)
  clip(edit street.crossing, 42, 950)
  for (tick, fallen) in [(1039, 0), (1040, 1), (1189, 1), (1190, 2)] {
    wait_until(edit street.crossing, tick)
    expect street.crossing.wash.fallen().size == fallen
  }

  cross(edit street, 1800 - 1190, 9)
  expect street.crossed() == [Leg { hanging: 9, fallen: 2, raced_ticks: 1800 }]
  expect street.seconds_earned() == 9 and on_the_clock(street.ticks_left()) == 540
}

test "the clock carries over to the tick, and a second press of Next garden does nothing" {
  var street = Street(7)
  cross(edit street, 1501, 7)
  for _ in 0..2 { street.enter_next_garden() }
  expect street.place() == 2 and street.ticks_left() == 7200 - 1501 + 840
}

test "a tie at garden 4's pole goes on with the seconds that it earns" {
  var street = Street(7)
  hurry_to(edit street, 4)
  cross(edit street, street.ticks_left(), 5)
  street.enter_next_garden()
  expect street.place() == 5 and street.stage() == :racing and street.ticks_left() == 600
}

test "a tie at garden 4's pole with nothing hanging is rained on, with four gardens crossed" {
  var street = Street(7)
  hurry_to(edit street, 4)
  cross(edit street, street.ticks_left(), 0)
  street.enter_next_garden()
  expect street.stage() == :rained_on and street.crossed().size == 4 == street.entered().size
}

test "with a tick to spare and nothing hanging, the next garden gets that tick" {
  var street = Street(7)
  cross(edit street, 7199, 0)
  street.enter_next_garden()
  expect street.place() == 2 and street.stage() == :racing
  idle(edit street, 1)
  expect street.stage() == :rained_on and street.crossed().size == 1
}

test "a tie at garden 8's pole finishes the street with no time to spare, whatever is hanging" {
  var street = Street(7)
  hurry_to(edit street, 8)
  cross(edit street, street.ticks_left(), each(0, 11))
  street.enter_next_garden()
  expect street.stage() == :finished and street.ticks_left() == 0 and street.crossed().size == 8
}

test "a street has the same gardens whether it's crossed quickly or slowly" {
  var quick = Street(7), slow = Street(7)
  for _ in 0..8 {
    expect Run(yards.Yard { ..slow.crossing.yard, rain_ticks: quick.ticks_left() })
      == quick.crossing
    expect quick.crossing.yard.laundry != Street(8).gardens[quick.place() - 1].laundry
    cross(edit quick, 100, quick.garden().laundry.size)
    cross(edit slow, 777, 0)
    quick.enter_next_garden()
    slow.enter_next_garden()
  }
}

// The model is one clock, which knows nothing of how a street hands its time from garden to garden.
test "wild play keeps to a plain model of the clock and the wash" (
  number: StreetNumber,
  seed: u64,
) {
  set_time_limit(120s)
  var street = Street(number), dice = random.new(seed), controls = Controls {}
  var clock = 60 * 120, poles = 0, wash = street.garden().laundry.size
  while street.stage() == :racing {
    if dice.below(60) == 0 {
      lean: Lean = if dice.below(8) == 0 { :back } else { :forward }
      controls = Controls { lean, is_squeezing: not controls.is_squeezing }
    }

    // Wild play alone would seldom see the later gardens.
    if dice.below(2500) == 0 { set_down_by_pole(edit street.crossing) }

    is_free = street.crossing.hero.footing is not :rescued(_)
    street.tick(controls)
    clock -= 1
    if is_free and street.crossing.hero.is_at_far_pole(street.crossing.line) {
      poles += 1
      if poles < 8 {
        clock += 120 * street.crossing.wash.garments.count(it => it.hold != :fallen)
      }

      for _ in 0..dice.below(300) { street.drift() }
      if poles < 8 and clock > 0 { wash += street.gardens[poles].laundry.size }
    }

    street.enter_next_garden()
    expect street.ticks_left() == clock and street.crossed().size == poles
    expect street.entered().sum(leg => leg.hanging + leg.fallen) == wash
  }

  expect if poles == 8 {
    street.stage() == :finished
  } else {
    street.stage() == :rained_on and clock == 0
  }
}
