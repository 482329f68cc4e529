// What a run along a street is worth.
import ./score { most_of, on_the_clock, points_per_garment, points_per_tenth }
import ./street { Street }
import ./hero { Controls }

// Finishing with this long to spare earns the third star.
pub const brisk_spare_seconds = 20

// `hanging` and `fallen` are for all the gardens entered, and `kept` is what hangs in the crossed.
pub data StreetTally {
  has_finished: Bool,
  crossed: Size,
  hanging: Int,
  fallen: Int,
  kept: Int,
  spare_tenths: Int,
}

pub fn StreetTally.new(street: Street) -> StreetTally {
  // Garments hanging and garments fallen add up to the wash of the gardens entered.
  claim result.hanging + result.fallen
    == street.gardens[..street.place()].sum(garden => garden.laundry.size)
  claim result.fallen
    == street.behind.sum(leg => leg.fallen)
      + street.crossing.wash.garments.count(garment => not garment.is_hanging())

  // A garden's wash scores only once its pole is reached, and goes on scoring whatever comes later.
  claim result.kept
    == if street.crossing.ending == :reached_pole {
      result.hanging
    } else {
      street.behind.sum(leg => leg.hanging)
    }

  claim result.crossed
    == street.behind.size + if street.crossing.ending == :reached_pole { 1 } else { 0 }
  claim result.has_finished == (result.crossed == 8)
  claim result.spare_tenths == on_the_clock(street.ticks_left())

  StreetTally {
    has_finished: street.stage() == :finished,
    crossed: street.crossed().size,
    hanging: street.entered().sum(leg => leg.hanging),
    fallen: street.entered().sum(leg => leg.fallen),
    kept: street.crossed().sum(leg => leg.hanging),
    spare_tenths: on_the_clock(street.ticks_left()),
  }
}

pub fn StreetTally.wash_points(self) -> Int { points_per_garment * @kept }

pub fn StreetTally.time_points(self) -> Int {
  if @has_finished { points_per_tenth * @spare_tenths } else { 0 }
}

pub fn StreetTally.points(self) -> Int { @wash_points() + @time_points() }

pub fn StreetTally.is_tidy(self) -> Bool {
  @has_finished and @hanging >= most_of(@hanging + @fallen)
}

pub fn StreetTally.is_brisk(self) -> Bool {
  @has_finished and @spare_tenths >= brisk_spare_seconds * 10
}

pub fn StreetTally.stars(self) -> Int {
  claim (result > 0) == @has_finished

  [@has_finished, @is_tidy(), @is_brisk()].count(is_earned => is_earned)
}

// Nobody loses points by racing on, even into the rain.
pub proof fn going_on_never_costs_points(before: Street, controls: Controls, after: Street) {
  require identical(gone_on(before, controls), some(after))
  claim StreetTally(after).points() >= StreetTally(before).points()
}

// This serves only the proof above.
fn gone_on(before: Street, controls: Controls) -> Street? {
  var street = before
  street.enter_next_garden()
  street.tick(controls)
  street
}
