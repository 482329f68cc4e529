import ./helpers { Rhythm }
import ./street { cross, cross_well, idle, leave_hanging, street_where }

// The rain comes in garden 3, with 2 of its 9 in the grass, after 6 of 7 and 8 of 8 were left up.
pub fn rained_on_in_garden_3() -> Street {
  // A thrifty household shares its pegs, so dropping one garment could bring down the next.
  var street = street_where(gardens => {
    gardens[..3].map(garden => garden.laundry.size) == [7, 8, 9]
      and gardens[..3].all(garden => garden.household != :thrifty)
  })

  for hanging in [6, 8] {
    cross(edit street, 1200, hanging)
    street.enter_next_garden()
  }

  leave_hanging(edit street, 7)
  idle(edit street, street.ticks_left())
  street
}

test "the crossed gardens score though the rain comes later, and the last one entered doesn't" {
  street = rained_on_in_garden_3()
  score = score_of(street)
  expect street.crossed().size == 2 and score.hanging == 21 and score.fallen == 3
  expect score.points() == 3500 and score.stars() == 0
}

// A street of 70 garments, finished with so many hanging and so many ticks to spare.
pub fn finished_with(hanging: Int, spare_ticks: Int) -> Street {
  var street = street_where(gardens => gardens.sum(garden => garden.laundry.size) == 70)

  // The first seven gardens each lose two, and the last loses the rest.
  for _ in 0..7 {
    cross(edit street, 1000, street.garden().laundry.size - 2)
    street.enter_next_garden()
  }

  cross(
    edit street,
    street.ticks_left() - spare_ticks,
    street.garden().laundry.size - (56 - hanging),
  )
  street
}

fn worth(hanging: Int, spare_ticks: Int) -> (Int, Int) {
  score = score_of(finished_with(hanging, spare_ticks))
  (score.points(), score.stars())
}

// The clock shows 20.0 from 2,400 ticks down to 2,389.
test worth {
  53, 2400 => (15250, 3)
  53, 2389 => (15250, 3)
  52, 2388 => (14990, 1)
  52, 2400 => (15000, 2)
  53, 0    => (13250, 2)
}

test "streets 1, 2 and 9999 can each be won with three stars" {
  set_time_limit(180s)
  var street = Street(each(1, 2, 9999))
  for _ in 0..8 {
    cross_well(edit street)
    street.enter_next_garden()
  }

  expect score_of(street).stars() == 3
}

// The rhythm either starts afresh in each garden, or goes on from where it was.
fn finishes_blind(number: Int, rhythm: Rhythm, starts_afresh: Bool) -> Bool {
  var street = Street(number), ticks = 0
  while street.stage() == :racing {
    street.tick(rhythm.controls_at(if starts_afresh { street.crossing.raced_ticks } else { ticks }))
    street.enter_next_garden()
    ticks += 1
  }

  street.stage() == :finished
}

test "at most 3 of 36 blind rhythms finish street 1, 2 or 9999" {
  set_time_limit(120s)
  (number, starts_afresh) = (each(1, 2, 9999), each(true, false))
  var finishes = 0
  for lean in [24, 36, 48] {
    for squeeze in [60, 72, 84, 96] {
      finishes += [36, 48, 60].count(
        rest => finishes_blind(number, Rhythm { lean, squeeze, rest }, starts_afresh)
      )
    }
  }

  expect finishes <= 3
}
