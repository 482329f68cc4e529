// What a run along a street is worth.
import ./hero { Controls }
import ./score { Score, on_the_clock }
import ./street { Street }

// Finishing with this long to spare earns the third star.
pub const brisk_spare_seconds = 20

pub fn score_of(street: Street) -> Score {
  // Garments hanging and garments fallen add up to the wash of the gardens entered.
  claim result.hanging + result.fallen
    == street.gardens[..street.place()].sum(garden => garden.laundry.size)
  claim result.fallen
    == street.behind.sum(leg => leg.fallen)
      + street.crossing.wash.garments.count(garment => not garment.is_hanging())

  // A garden's wash scores only once its pole is reached, and goes on scoring whatever comes later.
  claim result.kept
    == if street.crossing.ending == :reached_pole {
      result.hanging
    } else {
      street.behind.sum(leg => leg.hanging)
    }

  claim result.has_won == (street.crossed().size == 8)
  claim result.spare_tenths == on_the_clock(street.ticks_left())

  spare_tenths = on_the_clock(street.ticks_left())
  Score {
    has_won: street.stage() == :finished,
    hanging: street.entered().sum(leg => leg.hanging),
    fallen: street.entered().sum(leg => leg.fallen),
    kept: street.crossed().sum(leg => leg.hanging),
    spare_tenths,
    has_made_time: spare_tenths >= brisk_spare_seconds * 10,
  }
}

// Nobody loses points by racing on, even into the rain.
pub proof fn going_on_never_costs_points(before: Street, controls: Controls, after: Street) {
  require identical(gone_on(before, controls), some(after))
  claim score_of(after).points() >= score_of(before).points()
}

// This serves only the proof above.
fn gone_on(before: Street, controls: Controls) -> Street? {
  var street = before
  street.enter_next_garden()
  street.tick(controls)
  street
}
