// Saturday's gardens, which follow from the street's number and nothing else. Players have bests
// saved for these streets, so any change here, even to the order of the rolls, spoils those.
import random { Rng }
import ./wash { Garment, Kind, Knot }
import ./wind
import ./yards { Yard }

pub const last_street = 9999
pub const gardens_per_street = 8

pub type StreetNumber = Int where 1 <= it <= last_street

pub fn read_street_number(typed: Str) -> StreetNumber? {
  StreetNumber.of(try typed.trim().parse_digits(10))
}

// Each `draw` gives a different street, and none gives the current one.
pub fn another_street(current: StreetNumber, draw: Int) -> StreetNumber {
  require 0 <= draw < last_street - 1
  claim result != current

  if draw + 1 < current { draw + 1 } else { draw + 2 }
}

// Each household has its own sort of wash, and leaves its own gaps between garments, in knots.
// Where there's no gap, two garments share a peg.
pub table Household | gaps: List<Int> | kinds: List<Kind> {
  nursery           | [2, 3, 4]       | [:teddy, :teddy, :mitten, :sock, :shorts]
  walkers           | [2, 2, 3]       | [:sock, :sock, :sock, :mitten, :jeans]
  builders          | [2, 3]          | [:jeans, :shirt, :sock, :towel]
  swimmers          | [2, 3]          | [:towel, :towel, :shorts, :shorts, :teddy]
  dancers           | [2, 3, 4]       | [:dress, :dress, :sock, :shirt]
  thrifty           | [0, 0, 2]       | [:towel, :shorts, :dress, :shirt, :jeans]
  skiers            | [2, 2, 5]       | [:mitten, :mitten, :sock, :shirt]
  family            | [2, 3, 4]       | [:sock, :mitten, :teddy, :shorts, :towel, :dress, :shirt, :jeans]
}

pub data Garden {
  household: Household,
  far_pole: Knot,
  props: List<Int>,
  laundry: List<Garment>,
  wind_start: Int,
}

// The garden, for a peg that comes to it with this much time left.
pub fn Garden.yard(self, rain_ticks: Int) -> Yard {
  Yard {
    far_pole: @far_pole,
    props: @props,
    laundry: @laundry,
    rain_ticks,
    wind_start: @wind_start,
  }
}

// Streets are drawn until one is neither a stroll nor a slog.
pub fn gardens_of(number: StreetNumber) -> List<Garden> {
  claim result.size == gardens_per_street

  var dice = random.new(number)
  loop {
    gardens = draw_street(edit dice)
    if 205 <= unpaid_knots(gardens) <= 245 { return gardens }
  }
}

// How much of a street its wash doesn't pay for. A garment's second takes a peg about four knots.
fn unpaid_knots(gardens: [Garden]) -> Int {
  paying = gardens[..gardens_per_street - 1].sum(garden => garden.laundry.size)
  gardens.sum(garden => Int(garden.far_pole)) - 4 * paying
}

// Every street has each household once, and ten sheets.
fn draw_street(edit dice: Rng) -> List<Garden> {
  var households: List<Household> = Household.all, sheets = [0, 0, 1, 1, 1, 2, 2, 2]
  dice.shuffle(edit households)
  sheets[roll(edit dice, 5, 7)] += 1
  List.filled_by(gardens_per_street, i => lay_out(edit dice, households[i], sheets[i]))
}

// Stet promises the same numbers in every release from `below`, but not from `between` or `choice`.
fn roll(edit dice: Rng, least: Int, most: Int) -> Int { least + dice.below(most - least + 1) }
fn pick<T: Copy>(edit dice: Rng, choices: [T]) -> T { choices[dice.below(choices.size)] }

// A stretch of line from one support to the next. Its knots count from the nearer one.
data Span { length: Int, wash: List<(Kind, Int)> }

// A garden is two or three spans, each with three to five garments.
fn lay_out(edit dice: Rng, household: Household, sheets: Int) -> Garden {
  var spans = List<Span>()
  for i in 0..roll(edit dice, max(sheets, 2), 3) {
    spans.push(
      if i < sheets { sheet_span(edit dice, household) } else { plain_span(edit dice, household) }
    )
  }

  dice.shuffle(edit spans)
  var props = List<Int>(), laundry = List<Garment>(), far_pole = 0
  for span in spans {
    if far_pole > 0 { props.push(far_pole) }
    for (kind, knot) in span.wash { laundry.push(Garment(kind, far_pole + knot)) }
    far_pole += span.length
  }

  Garden { household, far_pole, props, laundry, wind_start: dice.below(wind.round_ticks) }
}

fn plain_span(edit dice: Rng, household: Household) -> Span {
  var wash = List<(Kind, Int)>(), knot = roll(edit dice, 4, 5)
  for i in 0..roll(edit dice, 3, 5) {
    // Any more might drag the wash down to the grass.
    if i >= 3 and wash.sum(((kind, _)) => kind.grams) > 3000 { break }
    if i > 0 { knot += pick(edit dice, household.gaps) }
    kind = pick(edit dice, household.kinds)
    wash.push((kind, knot))
    knot += kind.span
  }

  Span { length: max(knot + roll(edit dice, 2, 5), 15), wash }
}

// The coat hangs near the middle, where it pulls the line down far enough to be a catapult. There
// are only a few hundred such spans, so a test can try them all.
fn sheet_span(edit dice: Rng, household: Household) -> Span {
  coat = roll(edit dice, 10, 12)
  sheet = coat + roll(edit dice, 5, 6)
  var wash: List<(Kind, Int)> = [
    (pick(edit dice, household.kinds), 4),
    (:coat, coat),
    (:sheet, sheet),
  ]

  (sheet_end, tail) = (sheet + Kind.sheet.span, roll(edit dice, 4, 6))
  if tail > 4 {
    wash.push((pick(edit dice, [Kind.sock, :mitten, :teddy]), sheet_end + 3))
  }

  Span { length: sheet_end + tail, wash }
}
