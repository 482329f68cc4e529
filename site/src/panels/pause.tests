import test_tabs { css, wait }
import ../playing {
  clip_first_shirt, dashboard, flip, hero_degrees, hero_x, hero_y, hold, shirt_slip, start_monday,
}

with test_tabs

test "a pause holds the peg in the air and stops the clock" {
  key = each("p", "escape")
  tab = start_monday()
  hold(tab, "space", 450ms)
  tab.press(key)
  height = hero_y(tab)
  wait(3s)
  expect tab.is_visible("The rain can wait") and hero_y(tab) == height < -50.0
  tab.press(key)
  wait(1s)
  expect dashboard(tab)[0] == "43.6 s" and hero_y(tab) > 0.0
}

test "leaving the tab pauses the run, and lets go of the keys" {
  tab = start_monday()
  tab.key_down("right")
  tab.hide()
  tab.show()
  tab.click("Resume")
  wait(600ms)
  expect hero_degrees(tab) < 25.0
}

test "a restart pegs the wash out again" {
  tab = start_monday()
  flip(tab, 300ms, 400ms)
  wait(1s)
  expect tab.count(css(".pegged")) == 9
  if each(true, false) { tab.press("r") } else { tab.click("Restart") }
  expect tab.count(css(".pegged")) == 10 and hero_x(tab) == 80.0 and dashboard(tab)[0] == "45.0 s"
}

test "the pause dialog tells of the shirt's two seconds, and still fits the smallest screens" {
  set_time_limit(120s)
  tab = start_monday()
  tab.press("p")
  expect tab.texts(css("dialog p"))
    == ["A shirt or a pair of jeans that’s left on one peg comes down two seconds later."]
  for (width, height) in [(360, 640), (375, 553), (667, 375), (1366, 640)] {
    tab.resize(width, height)
    resume = tab.bounding_box("Resume")
    expect tab.bounding_box(css("dialog h2")).y > 0.0 and resume.y + resume.height < F64(height)
  }
}

test "a pause stops a shirt's two seconds, and the rest of them run on afterward" {
  tab = start_monday()
  clip_first_shirt(tab)
  wait(1s)
  tab.press("p")
  wait(1m)
  tab.click("Resume")
  expect shirt_slip(tab).is_near(18.0, 0.5)
  wait(970ms)
  expect dashboard(tab)[1..3] == ["6", "0"]
  wait(60ms)
  expect dashboard(tab)[1..3] == ["5", "1"]
}

test "a restart leaves no shirt straining" {
  tab = start_monday()
  clip_first_shirt(tab)
  wait(1s)
  tab.press("p")
  tab.press("r")
  tab.set_frame_rate(10)
  wait(46s)
  expect tab.texts(css(".count"))
    == ["Of Monday’s 6 garments, you left 6 on the line and 0 in the grass."]
}

test "a paused run can be left for the choice of days" {
  tab = start_monday()
  tab.press("p")
  tab.click("All days")
  expect tab.is_visible("Start") and dashboard(tab).is_empty()
}
