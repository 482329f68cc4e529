import ./routes { best_run }
import ./score { Tally }

expect Day.all.filter_map(day => day.next()) == [:tuesday, :wednesday, :thursday, :friday]

test "each day starts with all its wash up, between the poles and clear of the props" {
  yard = each(Day.all).yard()
  expect yard.props == yard.props.sorted() and yard.props.all(knot => 0 < knot < yard.far_pole)
  for garment in yard.laundry {
    expect garment.is_hanging()
    expect garment.pegs().all(knot => 0 < knot < yard.far_pole and not yard.props.has(knot))
  }
}

fn best_crossing(day: Day, drop_seconds: F64) -> Tally { Tally(best_run(day.yard(), drop_seconds)) }

test "each day can be won with three stars" {
  set_time_limit(120s)
  day = each(Day.all)
  expect best_crossing(day, 2.5).score(day.brisk_seconds).stars() == 3
}

test "each day can be crossed without dropping anything" {
  set_time_limit(120s)
  tally = best_crossing(each(Day.all), 100.0)
  expect tally.has_crossed and tally.fallen == 0
}
