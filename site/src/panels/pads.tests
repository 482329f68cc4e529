import test_tabs { wait }
import ../playing { hero_degrees, hero_x, is_open, start_on_phone }

with test_tabs

test "two thumbs flip the peg, however the touch ends" {
  set_time_limit(120s)
  tab = start_on_phone(390, 800)
  tab.finger_down("Lean right", 30.0, 30.0)
  wait(300ms)
  tab.finger_down("Open jaws", 40.0, 40.0, finger: 2)
  wait(300ms)
  expect is_open(tab)

  if each(true, false) {
    tab.finger_move("Open jaws", -60.0, -200.0, finger: 2)
    tab.finger_up(finger: 2)
  } else {
    tab.cancel_touch()
  }

  wait(600ms)
  expect not is_open(tab) and hero_x(tab) > 200.0
}

test "the left pad leans the peg back" {
  set_time_limit(120s)
  tab = start_on_phone(390, 800)
  tab.finger_down("Lean left", 30.0, 30.0)
  wait(500ms)
  expect hero_degrees(tab) < -25.0
}
