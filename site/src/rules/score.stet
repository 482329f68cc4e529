// What a run is worth. The best ones cross quickly and leave most of the wash hanging.
import ./line { ticks_per_second }
import ./run { Run }

const points_per_garment = 250
const points_per_tenth = 10

// The count in one yard or garden. Times are in tenths of a second, as the clock shows them.
pub data Tally { has_crossed: Bool, hanging: Size, fallen: Size, tenths: Int, spare_tenths: Int }

pub fn Tally.new(crossing: Run) -> Tally {
  // Garments hanging and garments fallen always add up to the original wash.
  claim result.hanging + result.fallen == crossing.yard.laundry.size
  claim result.fallen == crossing.wash.garments.count(garment => not garment.is_hanging())

  // Only reaching the pole is a crossing, and its time is the race's own, rounded down.
  claim result.has_crossed == (crossing.ending == :reached_pole)
  claim 0 <= 10 * crossing.raced_ticks - result.tenths * ticks_per_second < ticks_per_second
  claim result.spare_tenths == on_the_clock(crossing.yard.rain_ticks - crossing.raced_ticks)
  claim if crossing.yard.rain_ticks % ticks_per_second == 0 {
    (result.tenths + result.spare_tenths) * ticks_per_second == crossing.yard.rain_ticks * 10
  }

  claim result.tenths >= 0 and result.spare_tenths >= 0

  Tally {
    has_crossed: crossing.ending == :reached_pole,
    hanging: crossing.wash.hanging().size,
    fallen: crossing.wash.fallen().size,
    tenths: crossing.raced_ticks * 10 / ticks_per_second,
    spare_tenths: on_the_clock(crossing.ticks_until_rain()),
  }
}

// The tenths that the rain's clock shows. It rounds up, so it shows 0.0 only when the time is up.
pub fn on_the_clock(ticks_left: Int) -> Int {
  claim 0 <= result * ticks_per_second - 10 * ticks_left < ticks_per_second

  (10 * ticks_left).ceil_div(ticks_per_second)
}

pub fn in_seconds(tenths: Int) -> Text { "{tenths / 10}.{tenths % 10} s" }

// "Most of the wash" is three quarters of it.
pub fn most_of(garments: Int) -> Int { (3 * garments).ceil_div(4) }

// What a weekday's run or a street's is worth. `kept` is how many of the hanging garments score,
// and `has_made_time` is whether the run was quick enough for the third star.
pub data Score {
  has_won: Bool,
  hanging: Int,
  fallen: Int,
  kept: Int,
  spare_tenths: Int,
  has_made_time: Bool,
}

// A weekday's wash scores only if the peg has crossed. street_score.stet has Saturday's rules.
pub fn Tally.score(self, brisk_seconds: Int) -> Score {
  claim result.has_won == @has_crossed

  Score {
    has_won: @has_crossed,
    hanging: @hanging,
    fallen: @fallen,
    kept: if @has_crossed { @hanging } else { 0 },
    spare_tenths: @spare_tenths,
    has_made_time: @tenths <= brisk_seconds * 10,
  }
}

pub fn Score.wash_points(self) -> Int { points_per_garment * @kept }

pub fn Score.time_points(self) -> Int {
  if @has_won { points_per_tenth * @spare_tenths } else { 0 }
}

pub fn Score.points(self) -> Int { @wash_points() + @time_points() }

pub fn Score.garments(self) -> Int { @hanging + @fallen }
pub fn Score.is_tidy(self) -> Bool { @has_won and @hanging >= most_of(@garments()) }
pub fn Score.is_brisk(self) -> Bool { @has_won and @has_made_time }

pub fn Score.stars(self) -> Int {
  claim (result > 0) == @has_won

  [@has_won, @is_tidy(), @is_brisk()].count(is_earned => is_earned)
}

// Nobody gains by dawdling or by dropping more of the wash.
pub proof fn a_worse_run_never_scores_more(better: Tally, worse: Tally, brisk_seconds: Int) {
  require better.has_crossed and better.hanging + better.fallen == worse.hanging + worse.fallen
  require better.hanging >= worse.hanging
  require better.tenths <= worse.tenths and better.spare_tenths >= worse.spare_tenths >= 0
  claim better.score(brisk_seconds).points() >= worse.score(brisk_seconds).points()
  claim better.score(brisk_seconds).stars() >= worse.score(brisk_seconds).stars()
}
