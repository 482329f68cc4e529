import ./street { cross, hurry_to }
import ./street_score { finished_with, rained_on_in_garden_3 }

expect Outing.saturday(finished_with(53, 2400)).best_to_save() == Best { points: 15250, stars: 3 }
expect Outing.saturday(rained_on_in_garden_3()).best_to_save() == Best { points: 3500, stars: 0 }

test "a tie that leaves no time brings the rain and is saved, and one that earns some is neither" {
  hanging = each(0, 5)
  var street = Street(7)
  hurry_to(edit street, 4)
  cross(edit street, street.ticks_left(), hanging)
  outing = Outing.saturday(street)
  expect outing.is_rained_on() == (hanging == 0) and outing.is_between_gardens() == (hanging == 5)
  expect (outing.best_to_save() is not none) == (hanging == 0)
  expect outing.rain_nearness().is_near(1.0 - F64(hanging) / 60.0, 0.001)
}

test "each day and each street has a best of its own, under the name that browsers have saved" {
  week = Day.all.map(day => Choice.weekday(day).best_name())
  expect week == ["monday", "tuesday", "wednesday", "thursday", "friday"]
  streets = List.filled_by(9999, i => Choice.saturday(i + 1).best_name())
  expect Set.of(week + streets).size == 5 + 9999
}
