import ./helpers { Hop, aimed_at, make_hop, set_down_at }
import ./line { knot_x }
import ./run { Run }

fn sheets_in(garden: Garden) -> List<Garment> {
  garden.laundry.filter(garment => garment.kind == :sheet)
}

test "every garden of every street has its wash up, between the poles and off the props" {
  set_time_limit(120s)
  for number in 1..=9999 {
    gardens = gardens_of(number)
    sheets = gardens.map(garden => sheets_in(garden).size)
    expect sheets.size == 8 and sheets[..5] == [0, 0, 1, 1, 1]
    expect sheets[5..].all(count => count is 2 | 3)
    for garden in gardens {
      expect 6 <= garden.laundry.size <= 16 and 0 <= garden.wind_start < 8 * 120
      expect garden.props == garden.props.sorted()
      expect garden.props.all(knot => 0 < knot < garden.far_pole)

      // The hero starts on knot 2, and a garment can share a peg with the one before it.
      var free_from = 4
      for garment in garden.laundry {
        expect garment.is_hanging() and garment.first_knot >= free_from
        expect garment.pegs().all(knot => knot < garden.far_pole)
        free_from = garment.first_knot + garment.kind.span
        expect not garden.props.any(knot => garment.first_knot <= knot <= free_from)
      }
    }
  }
}

test "no garden's line sags lower than the week's lowest, at just over 212" {
  set_time_limit(120s)
  for number in 1..=9999 {
    for garden in gardens_of(number) {
      expect Run(garden.yard(1)).line.heights.all(height => height < 213.0)
    }
  }
}

fn described(garden: Garden) -> Text {
  wash = garden.laundry.map(garment => "{garment.kind.name} {garment.first_knot}").join(", ")
  props = garden.props.map(knot => "{knot}").join(" ")
  "pole {garden.far_pole}, props {props}, wind {garden.wind_start}: {wash}"
}

test "no two streets are alike, and each has eight different households" {
  set_time_limit(120s)
  var seen = Set<Text>()
  for number in 1..=9999 {
    gardens = gardens_of(number)
    expect Set.of(gardens.map(garden => garden.household)).size == 8
    seen.add(gardens.map(described).join("; "))
  }

  expect seen.size == 9999
}

// If this fails, the streets that players have bests for have changed.
test "street 7 is as it always was" {
  gardens = gardens_of(7)
  expect described(gardens[0])
    == "pole 34, props 18, wind 168: sock 4, shirt 9, sock 14, mitten 16, sock 22, mitten 27, mitten 32"
  expect described(gardens[7])
    == "pole 68, props 26 44, wind 51: jeans 4, coat 10, sheet 16, mitten 24, dress 30, shirt 32,"
      + " shorts 35, shorts 39, jeans 48, coat 54, sheet 59"
}

// A span moves by itself between its supports, so one garden can stand for all that have that span.
// Each is given with its coat and its sheet.
fn one_of_each_sheet_span() -> List<(Garden, Garment, Garment)> {
  var found = Map<List<(Kind, Int)>, (Garden, Garment, Garment)>()
  for number in 1..=9999 {
    for garden in gardens_of(number) {
      for sheet in sheets_in(garden) {
        from = garden.props.last_where(knot => knot < sheet.first_knot) else 0
        to = garden.props.first_where(knot => knot > sheet.first_knot) else garden.far_pole
        wash = garden.laundry.filter(garment => from < garment.first_knot < to)
        coat = wash.first_where(garment => garment.kind == :coat) else panic("a sheet has no coat")
        shape =
          wash.map(garment => (garment.kind, garment.first_knot - from)) + [(Kind.sheet, to - from)]
        if not found.has(shape) { found[shape] = (garden, coat, sheet) }
      }
    }
  }

  found.values()
}

test "each sheet's coat can catapult the peg over it, while the wind holds it up" {
  set_time_limit(120s)
  spans = one_of_each_sheet_span()
  expect spans.size == 336
  quarter = each(0..4)
  for (garden, coat, sheet) in spans[84 * quarter..84 * (quarter + 1)] {
    var run = Run(Garden { ..garden, wind_start: 0 }.yard(60 * 120))
    set_down_at(edit run, knot_x(coat.first_knot) - 160.0)
    make_hop(edit run, aimed_at(run, knot_x(coat.first_knot)))
    expect run.is_catapulting()

    // It mustn't take a fluke. The wind doesn't lull in the first five seconds.
    leans: List<Int> = [0, 3, 6, 9, 12, 15, 18, 21, 24, 27]
    expect 4 <= leans.count(lean => {
      var tried = copy run
      make_hop(edit tried, Hop { lean, squeeze: 180 })
      tried.hero.jaws.x > knot_x(sheet.first_knot + 5) + 20.0
        and tried.billows().size == run.billows().size
        and tried.latest(:tumbled) is none
        and tried.seconds() < 5.0
    })
  }
}

test read_street_number {
  "1"                    => 1
  "9999"                 => 9999
  " 007 "                => 7
  "0"                    => none
  "10000"                => none
  "2.5"                  => none
  "-7"                   => none
  "1e3"                  => none
  "7 7"                  => none
  "99999999999999999999" => none
  ""                     => none
}

test "any other street can come up, and each as often" {
  current = each(1, 7, 9999)
  drawn = List.filled_by(9998, draw => Int(another_street(current, draw)))
  expect drawn == List.filled_by(9999, i => i + 1).filter(number => number != current)
}
