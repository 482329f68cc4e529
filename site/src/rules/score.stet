// What a run is worth. The best ones cross quickly and leave most of the wash hanging.
import ./line { ticks_per_second }
import ./run { Run }

pub const points_per_garment = 250
pub const points_per_tenth = 10

// Times are in tenths of a second, as the clock shows them.
pub data Tally { has_crossed: Bool, hanging: Size, fallen: Size, tenths: Int, spare_tenths: Int }

pub fn Tally.new(crossing: Run) -> Tally {
  // Garments hanging and garments fallen always add up to the original wash.
  claim result.hanging + result.fallen == crossing.yard.laundry.size
  claim result.fallen == crossing.wash.garments.count(garment => not garment.is_hanging())

  // Only reaching the pole is a crossing, and its time is the race's own, rounded down.
  claim result.has_crossed == (crossing.ending == :reached_pole)
  claim 0 <= 10 * crossing.raced_ticks - result.tenths * ticks_per_second < ticks_per_second
  claim result.spare_tenths == on_the_clock(crossing.yard.rain_ticks - crossing.raced_ticks)
  claim if crossing.yard.rain_ticks % ticks_per_second == 0 {
    (result.tenths + result.spare_tenths) * ticks_per_second == crossing.yard.rain_ticks * 10
  }

  claim result.tenths >= 0 and result.spare_tenths >= 0

  Tally {
    has_crossed: crossing.ending == :reached_pole,
    hanging: crossing.wash.hanging().size,
    fallen: crossing.wash.fallen().size,
    tenths: crossing.raced_ticks * 10 / ticks_per_second,
    spare_tenths: on_the_clock(crossing.ticks_until_rain()),
  }
}

// The tenths that the rain's clock shows. It rounds up, so it shows 0.0 only when the time is up.
pub fn on_the_clock(ticks_left: Int) -> Int {
  claim 0 <= result * ticks_per_second - 10 * ticks_left < ticks_per_second

  (10 * ticks_left).ceil_div(ticks_per_second)
}

pub fn in_seconds(tenths: Int) -> Text { "{tenths / 10}.{tenths % 10} s" }

// "Most of the wash" is three quarters of it.
pub fn most_of(garments: Int) -> Int { (3 * garments).ceil_div(4) }

pub fn Tally.wash_points(self) -> Int { points_per_garment * @hanging }
pub fn Tally.time_points(self) -> Int { points_per_tenth * @spare_tenths }

pub fn Tally.points(self) -> Int {
  if @has_crossed { @wash_points() + @time_points() } else { 0 }
}

pub fn Tally.is_tidy(self) -> Bool { @has_crossed and @hanging >= most_of(@hanging + @fallen) }

pub fn Tally.is_brisk(self, brisk_seconds: Int) -> Bool {
  @has_crossed and @tenths <= brisk_seconds * 10
}

pub fn Tally.stars(self, brisk_seconds: Int) -> Int {
  [@has_crossed, @is_tidy(), @is_brisk(brisk_seconds)].count(is_earned => is_earned)
}

// Nobody gains by dawdling or by dropping more of the wash.
pub proof fn a_worse_run_never_scores_more(better: Tally, worse: Tally, brisk_seconds: Int) {
  require better.has_crossed and better.hanging + better.fallen == worse.hanging + worse.fallen
  require better.hanging >= worse.hanging
  require better.tenths <= worse.tenths and better.spare_tenths >= worse.spare_tenths >= 0
  claim better.points() >= worse.points()
  claim better.stars(brisk_seconds) >= worse.stars(brisk_seconds)
}
