import ./helpers { Hop, make_hop }
import ./run { Run }
import ./yards { Yard }

const sail = Billow { left: 100.0, right: 300.0, top: -200.0, bottom: 150.0 }
const onward = point(200.0, 50.0)

expect sail.rebound(point(90.0, -50.0), onward) == point(-200.0, 50.0)
expect sail.rebound(point(310.0, -50.0), -onward) == point(200.0, -50.0)
expect sail.rebound(point(200.0, -210.0), onward) == point(200.0, -520.0)
expect sail.rebound(point(70.0, -50.0), onward) is none
expect sail.rebound(point(200.0, -230.0), onward) is none
expect sail.rebound(point(90.0, 151.0), onward) is none

// Two hops bring the hero to a coat, beyond which a sheet runs from 700 to 940.
fn approach(second_hop: Hop) -> Run {
  laundry: List<Garment> = [Garment(:coat, 12), Garment(:sheet, 18)]
  var crossing = Run(Yard { far_pole: 40, props: [29], laundry, rain_ticks: 30 * 120 })
  make_hop(edit crossing, Hop { lean: 25, squeeze: 40 })
  make_hop(edit crossing, second_hop)
  crossing
}

const onto_coat = Hop { lean: 30, squeeze: 47 }
const past_coat = Hop { lean: 35, squeeze: 95 }

test "dropping a coat catapults the hero over a sheet" {
  var crossing = approach(onto_coat)
  expect crossing.wash.fallen().size == 1
  make_hop(edit crossing, Hop { lean: each(5, 20, 40), squeeze: 170 })
  expect crossing.hero.jaws.x > 940.0
}

test "with the coat still up, the sheet turns the hero back" {
  var crossing = approach(past_coat)
  expect crossing.wash.fallen().is_empty()
  make_hop(edit crossing, Hop { lean: each(5, 20, 40), squeeze: 100 })
  expect crossing.hero.jaws.x < 700.0
  expect crossing.history.any(happening => happening.incident == :rebounded)
}

test "a patient hero gets over in the lull, and drops nothing" {
  var crossing = approach(past_coat)
  make_hop(edit crossing, Hop { wait: 660 - crossing.ticks, lean: 55, squeeze: 170 })
  expect crossing.hero.jaws.x > 940.0 and crossing.wash.fallen().is_empty()
}
