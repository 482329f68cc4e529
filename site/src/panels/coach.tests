import test_tabs { becomes_true, css, wait }
import ../playing {
  choose_day, dashboard, dive_onto_coat, flip, hero_degrees, hero_x, hold, open_muted, rope_y,
  start_monday, start_tuesday,
}

with test_tabs

test "a player who does as the coach says is catapulted over Tuesday's sheet" {
  tab = open_muted()
  choose_day(tab, "Tuesday")
  tab.click("Start")
  expect tab.is_visible("Land on the wet coat’s peg, and the line will catapult you.")
  laden_y = rope_y(tab, 13)

  dive_onto_coat(tab)
  expect becomes_true(1s, () => tab.count(css(".coach .urgent")) == 1)
  expect dashboard(tab)[1..3] == ["7", "1"]

  // The slow motion leaves time for a slow reaction.
  wait(600ms)
  hold(tab, "space", 1300ms)
  tab.key_up("right")
  wait(4s)
  expect hero_x(tab) > 980.0 and rope_y(tab, 13) < laden_y - 90.0
}

test "a peg that topples is told how to get back up" {
  tab = start_monday()
  expect tab.is_visible("Lean toward the flag, and then open your jaws.")
  hold(tab, "right", 850ms)
  wait(3s)
  expect tab.is_visible("Hold a lean to swing back up.")
  hold(tab, "right", 450ms)
  wait(1s)
  expect hero_degrees(tab).abs() < 30.0
}

test "jaws that stay open miss the line, and the robin brings the peg back" {
  tab = start_monday()
  hold(tab, "space", 2s)
  expect tab.is_visible("Open jaws can’t hold. Let go before you reach the line.")
  expect tab.count(css(".robin")) == 1
  wait(4s)
  expect tab.count(css(".robin")) == 0 and hero_x(tab) == 80.0
}

test "before a sheet, the coach says to go only in the lull" {
  tab = start_tuesday()
  for _ in 0..3 {
    flip(tab, 300ms, 700ms)
    wait(500ms)
  }

  expect dashboard(tab)[3] != "Lull" and tab.is_visible("A sheet droops when the wind lulls.")
  wait(2s)
  expect dashboard(tab)[3] == "Lull" and tab.is_visible("The sheet is drooping. Go!")
}

test "the coach says to let go only while the jaws are open" {
  tab = start_monday()
  tab.key_down("space")
  wait(300ms)
  expect tab.is_visible("Let go to dive for the ring. A red ring will knock a peg loose.")
  tab.key_up("space")

  // The peg dives, and then it has clamped.
  for time in [50ms, 2s] {
    wait(time)
    expect tab.texts(css(".coach p"))
      == ["Aim each flip with the ring. A red ring will knock a peg loose."]
  }
}
