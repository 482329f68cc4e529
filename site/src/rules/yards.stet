// The yards to cross, one for each day of the washing week.
import ./wash { Garment, Kind, Knot }

pub data Yard {
  far_pole: Knot,
  props: List<Int> = [],
  laundry: List<Garment> = [],
  rain_seconds: Int,
}

pub table Day | label: Str | title: Str {
  monday      | "Monday"   | "Smalls and shirts"
}

pub fn Day.yard(self) -> Yard {
  match self {
    :monday => monday
  }
}

fn pegged(places: [(Kind, Knot)]) -> List<Garment> {
  places.map(((kind, knot)) => Garment(kind, knot))
}

const monday = Yard {
  far_pole: 46,
  props: [23],
  laundry: pegged([
    (:shorts, 7), (:shirt, 13), (:sock, 20), (:towel, 27), (:shirt, 33), (:teddy, 41),
  ]),
  rain_seconds: 45,
}
