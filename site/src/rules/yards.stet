// The yards to cross, one for each day of the washing week.
import ./line { ticks_per_second }
import ./wash { Garment, Kind, Knot }

pub data Yard {
  far_pole: Knot,
  props: List<Int> = [],
  laundry: List<Garment> = [],
  rain_ticks: Int,
  // How many ticks into its round the wind is when the race starts.
  wind_start: Int = 0,
} where rain_ticks > 0

// A crossing within `brisk_seconds` earns a star.
pub table Day | label: Str  | title: Str          | brisk_seconds: Int {
  monday      | "Monday"    | "Smalls and shirts" | 13
  tuesday     | "Tuesday"   | "The first sheet"   | 14
  wednesday   | "Wednesday" | "Odd socks"         | 19
  thursday    | "Thursday"  | "Short of pegs"     | 20
  friday      | "Friday"    | "The big wash"      | 24
}

pub table Day.yard(self) -> Yard {
  :monday    => monday
  :tuesday   => tuesday
  :wednesday => wednesday
  :thursday  => thursday
  :friday    => friday
}

pub fn Day.rain_seconds(self) -> Int { @yard().rain_ticks / ticks_per_second }
pub fn Day.next(self) -> Day? { Day.all.get(Int(self) + 1) }

// The clock counts down, so the third star's time is given both ways.
pub fn Day.target(self) -> Text {
  "Cross in {@brisk_seconds} s, with {@rain_seconds() - @brisk_seconds} s to spare"
}

fn pegged(places: [(Kind, Knot)]) -> List<Garment> {
  places.map(((kind, knot)) => Garment(kind, knot))
}

const monday = Yard {
  far_pole: 46,
  props: [23],
  laundry: pegged([
    (:shorts, 7), (:shirt, 13), (:sock, 20), (:towel, 27), (:shirt, 33), (:teddy, 41),
  ]),
  rain_ticks: 45 * ticks_per_second,
}

// Each sheet has a coat a little way before it, to be its catapult.
const tuesday = Yard {
  far_pole: 56,
  props: [30],
  laundry: pegged([
    (:mitten, 6), (:coat, 13), (:sheet, 19), (:sock, 28), (:dress, 34),
    (:shirt, 40), (:shorts, 47), (:sock, 52),
  ]),
  rain_ticks: 45 * ticks_per_second,
}

const wednesday = Yard {
  far_pole: 66,
  props: [22, 45],
  laundry: pegged([
    (:sock, 6), (:sock, 9), (:jeans, 13), (:mitten, 19), (:sock, 25), (:teddy, 28), (:shirt, 32),
    (:sock, 39), (:sock, 41), (:mitten, 48), (:mitten, 50), (:dress, 54), (:sock, 60), (:sock, 62),
  ]),
  rain_ticks: 40 * ticks_per_second,
}

// Most of the neighbors here share a peg.
const thursday = Yard {
  far_pole: 74,
  props: [22, 52],
  laundry: pegged([
    (:towel, 6), (:shirt, 8), (:shorts, 11), (:dress, 17), (:shorts, 25), (:towel, 27), (:coat, 35),
    (:sheet, 41), (:jeans, 57), (:shirt, 59), (:dress, 62), (:teddy, 69),
  ]),
  rain_ticks: 40 * ticks_per_second,
}

const friday = Yard {
  far_pole: 88,
  props: [29, 58],
  laundry: pegged([
    (:shorts, 6), (:coat, 13), (:sheet, 19), (:sock, 27), (:dress, 33), (:coat, 42), (:sheet, 48),
    (:teddy, 56), (:towel, 61), (:sock, 65), (:coat, 70), (:sheet, 76), (:shirt, 83),
  ]),
  rain_ticks: 42 * ticks_per_second,
}
