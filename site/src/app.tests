import test_tabs { BrowserTab, becomes_true, css, open_tab, wait }
import ./playing {
  choose_day, clip_first_shirt, dashboard, dive_onto, expect_panels_to_fit, flip, hero_x, hero_y,
  is_open, numbers, open_muted, rope_y, shirt_slip, start_monday, start_on_phone, start_tuesday,
}

with test_tabs

test "the peg is drawn on the line, and rides it in the wind" {
  tab = start_monday()
  for _ in 0..5 {
    wait(700ms)
    expect hero_x(tab) == 80.0 and hero_y(tab) == rope_y(tab, 2) > 0.0
  }
}

test "a lean and a squeeze flip the peg along the line" {
  tab = start_monday()
  flip(tab, 300ms, 400ms)
  expect is_open(tab) and hero_y(tab) < -50.0
  wait(1s)
  expect not is_open(tab) and hero_x(tab) > 200.0
  expect numbers(tab, "progress", "value")[0].is_near(hero_x(tab), 0.6)
  expect numbers(tab, "progress", "max") == [1840.0]
}

test "each garment is drawn where it's pegged to the line" {
  tab = start_monday()
  wait(3s)
  expect tab.count(css(".garment")) == 6 and tab.count(css(".pegged")) == 10
  for i, knot in [7, 13, 20, 27, 33, 41] {
    anchor = numbers(tab, ".garment[data-index='{i}']", "transform")[..2]
    expect anchor == [F64(knot) * 40.0, rope_y(tab, knot)]
  }
}

test "shorts that lose one peg are drawn hanging from the other" {
  tab = start_monday()
  flip(tab, 300ms, 400ms)
  wait(3s)
  expect tab.count(css(".pegged")) == 9 and tab.count(css(".loose")) == 1
  expect numbers(tab, ".garment[data-index='0']", "transform")[..2] == [360.0, rope_y(tab, 9)]
  expect numbers(tab, ".rope + .pegged", "transform")[..2] == [360.0, rope_y(tab, 9)]
  expect tab.count(css(".garment.fallen")) == 0 and tab.count(css(".strain")) == 0

  // They hang by their right corner, which is 80 from their left.
  expect numbers(tab, ".garment[data-index='0']", "transform").last() == -80.0
}

test "a shirt on one peg is drawn straining and slipping, and then in the grass with its pegs" {
  tab = start_monday()
  clip_first_shirt(tab)
  for slip in [11.7, 23.4, 35.1] {
    wait(650ms)
    expect dashboard(tab)[1..3] == ["6", "0"] and shirt_slip(tab).is_near(slip, 0.5)
    expect numbers(tab, ".strain", "transform")[..2] == [640.0, rope_y(tab, 16)]
    expect tab.count(css(".creak")) == 1 and tab.count(css(".pegged")) == 9
  }

  wait(100ms)
  expect dashboard(tab)[1..3] == ["5", "1"] and tab.count(css(".strain")) == 0
  expect tab.count(css(".pegged")) == 8 and tab.count(css(".loose")) == 2
  wait(1s)
  expect numbers(tab, ".garment.fallen[data-index='1']", "transform")[1] == 428.0
}

// Thursday's first shirt shares the peg at knot 8 with a towel, and the one at 11 with shorts.
test "a shared peg is drawn popping off with its shirt, and the neighbor swinging down" {
  tab = open_muted()
  choose_day(tab, "Thursday")
  tab.click("Start")
  pegs = tab.count(css(".pegged"))
  tab.key_down("right")
  dive_onto(tab, 335.0)
  tab.key_up("right")
  expect becomes_true(1s, () => tab.count(css(".strain")) == 1)
  wait(1950ms)
  expect dashboard(tab)[1..3] == ["12", "0"] and tab.count(css(".pegged")) == pegs - 1

  wait(100ms)
  expect dashboard(tab)[1..3] == ["11", "1"] and tab.count(css(".pegged")) == pegs - 2
  expect tab.count(css(".loose")) == 2
  wait(2s)
  shorts = numbers(tab, ".garment[data-index='2']", "transform")
  expect shorts[..2] == [520.0, rope_y(tab, 13)] and shorts[2] < -40.0
}

test "the storm crosses the sky, and rains when the time is up" {
  tab = start_monday()
  tab.set_frame_rate(10)
  wait(22.5s)
  expect numbers(tab, ".storm", "transform")[0].is_near(575.0, 8.0)
  wait(22s)
  expect tab.count(css(".rain")) == 0
  wait(1s)
  expect tab.count(css(".rain")) == 1
}

test "the dashboard counts down to the rain, and names the wind" {
  tab = start_monday()
  wait(3.55s)
  expect dashboard(tab) == ["41.5 s", "6", "0", "Gust"]
  wait(3s)
  expect dashboard(tab) == ["38.5 s", "6", "0", "Lull"]
}

test "the dashboard counts down to each lull" {
  tab = start_monday()
  tab.set_frame_rate(10)
  wait(200ms)

  // The lulls last from about 5.5 s to 7.4 s, and come round every 8 s.
  for words in [
    "in 6 s", "in 5 s", "in 4 s", "in 3 s", "in 2 s", "in 1 s", "now", "now", "in 6 s",
  ] {
    expect tab.texts(css(".lull")) == ["Lull {words}"]
    wait(1s)
  }
}

test "the third star's target shows before the race, during it and in a pause" {
  (day, target) = each(
    ("Monday", "Cross in 13 s, with 32 s to spare"),
    ("Friday", "Cross in 24 s, with 18 s to spare"),
  )

  tab = open_muted()
  choose_day(tab, day)
  expect tab.texts(css(".forecast .target")) == [target]
  tab.click("Start")
  expect tab.texts(css(".dashboard .target")) == [target]
  tab.press("p")
  expect tab.texts(css(".dashboard .target")) == [target]
}

test "a sheet is drawn as tall as it stands, in a gust and in a lull" {
  (time, height) = each((3s, 275.0), (6s, 55.0))
  tab = start_tuesday()
  wait(time)

  // The least number in the outline is its top, which ripples by up to 9.
  top = numbers(tab, ".linen", "d").min() else panic("the sheet has no outline")
  foot = (rope_y(tab, 21) + rope_y(tab, 22)) / 2.0
  expect (foot - top).is_near(height + 9.0, 1.5)
}

// How far above the line the near corner of Tuesday's sail is.
fn sail_corner_lift(tab: BrowserTab) -> F64 {
  outline = tab.attribute(css(".linen"), "d") else panic("the sheet has no outline")
  corner_y = (outline.cut(' ').0.cut(',').1 else "").to_float() else panic("it has no corner")
  (rope_y(tab, 18) + rope_y(tab, 19)) / 2.0 - corner_y
}

test "a sheet hangs by a corner once it has lost a peg, and lies in the grass once it has lost both" {
  tab = start_tuesday()

  // These flips clip one of the sheet's pegs, and then the other. A search found them.
  for (lean, squeeze) in [(300ms, 100ms), (500ms, 100ms), (100ms, 1100ms)] {
    expect numbers(tab, ".garment[data-index='2']", "transform")[2].abs() < 20.0
    expect sail_corner_lift(tab).abs() < 0.2
    flip(tab, lean, squeeze)
    wait(1s)
  }

  hung = numbers(tab, ".garment[data-index='2']", "transform")
  expect hung[..2] == [960.0, rope_y(tab, 24)] and hung[2] < -40.0 and hung.last() == -200.0
  expect 10.0 < sail_corner_lift(tab) < 60.0

  flip(tab, 200ms, 1200ms)
  wait(1s)
  expect tab.count(css(".garment.fallen[data-index='2']")) == 1
  expect tab.count(css(".sail")) == 0
}

test "the panels fit a phone either way up, and don't overlap" {
  set_time_limit(120s)
  (width, height) = each((360, 640), (844, 390))
  expect_panels_to_fit(start_on_phone(width, height), width, height)
}

test "random clicks and keys don't break the page" {
  set_time_limit(120s)
  tab = open_tab("/")
  tab.set_frame_rate(10)
  tab.run_random_steps(40)
}
