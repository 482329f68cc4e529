import test_tabs { becomes_true, css, role, wait }
import ../playing {
  clip_first_shirt, dashboard, flip, hero_degrees, hero_x, hero_y, hold, is_open, shirt_slip,
  start_monday,
}

with test_tabs

test "a pause holds the peg in the air and stops the clock" {
  key = each("p", "escape")
  tab = start_monday()
  hold(tab, "space", 450ms)
  tab.press(key)
  height = hero_y(tab)
  wait(3s)
  expect tab.is_visible("The rain can wait") and hero_y(tab) == height < -50.0
  tab.press(key)
  wait(1s)
  expect dashboard(tab)[0] == "43.6 s" and hero_y(tab) > 0.0
}

test "leaving the tab pauses the run, and lets go of the keys" {
  tab = start_monday()
  tab.key_down("right")
  tab.hide()
  tab.show()
  tab.click("Resume")
  wait(600ms)
  expect hero_degrees(tab) < 25.0
}

test "Space opens the jaws even when a button has the focus" {
  tab = start_monday()
  tab.focus("Pause")
  hold(tab, "space", 50ms)
  expect is_open(tab) and not tab.is_visible("The rain can wait")
}

test "a squeeze that's still held when the pause begins doesn't end it" {
  tab = start_monday()
  tab.key_down("space")
  tab.press("p")
  tab.key_repeat("space")
  tab.key_up("space")
  expect tab.is_visible("The rain can wait")
}

test "a restart pegs the wash out again" {
  tab = start_monday()
  flip(tab, 300ms, 400ms)
  wait(1s)
  expect tab.count(css(".pegged")) == 9
  if each(true, false) { tab.press("r") } else { tab.click("Restart") }
  expect tab.count(css(".pegged")) == 10 and hero_x(tab) == 80.0 and dashboard(tab)[0] == "45.0 s"
}

test "the pause dialog tells of the shirt's two seconds, and still fits the smallest screens" {
  set_time_limit(120s)
  tab = start_monday()
  tab.press("p")
  expect tab.texts(css("dialog p"))
    == ["A shirt or a pair of jeans that’s left on one peg comes down two seconds later."]
  for (width, height) in [(360, 640), (375, 553), (667, 375), (1366, 640)] {
    tab.resize(width, height)
    resume = tab.bounding_box("Resume")
    expect tab.bounding_box(css("dialog h2")).y > 0.0 and resume.y + resume.height < F64(height)
  }
}

test "a pause stops a shirt's two seconds, and the rest of them run on afterward" {
  tab = start_monday()
  clip_first_shirt(tab)
  wait(1s)
  tab.press("p")
  wait(1m)
  tab.click("Resume")
  expect shirt_slip(tab).is_near(18.0, 0.5)
  wait(970ms)
  expect dashboard(tab)[1..3] == ["6", "0"]
  wait(60ms)
  expect dashboard(tab)[1..3] == ["5", "1"]
}

test "a restart leaves no shirt straining" {
  tab = start_monday()
  clip_first_shirt(tab)
  wait(1s)
  tab.press("p")
  tab.press("r")
  tab.set_frame_rate(10)
  wait(46s)
  expect tab.texts(css(".count"))
    == ["Of Monday’s 6 garments, you left 6 on the line and 0 in the grass."]
}

test "a restart lets go of the keys, and a held P pauses only once" {
  tab = start_monday()
  tab.key_down("space")
  tab.press("r")
  wait(100ms)
  expect not is_open(tab)

  tab.key_down("p")
  tab.key_repeat("p")
  expect tab.is_visible("The rain can wait")
}

test "a paused run can be left for the choice of days" {
  tab = start_monday()
  tab.press("p")
  tab.click("All days")
  expect tab.is_visible("Start") and dashboard(tab).is_empty()
}

test "a held Escape pauses, and doesn't resume" {
  tab = start_monday()
  tab.key_down("escape")
  tab.key_repeat("escape")
  expect tab.is_visible("The rain can wait")
}

test "no key does anything more when it repeats, in a race or in a pause" {
  key = each("p", "escape", "r", "m", "enter", "space", "left", "right", "up")
  tab = start_monday()
  if each(false, true) { tab.press("p") }
  tab.key_down(key)
  for _ in 0..2 {
    wait(200ms)
    before = tab.screen()
    tab.key_repeat(key)
    expect tab.screen() == before
  }
}

test "Escape pauses at the first press while Restart's tip shows, and a second resumes" {
  tab = start_monday()
  tab.hover("Restart")
  wait(550ms)
  expect tab.is_visible(role(:tooltip))
  tab.press("escape")
  wait(2s)
  expect tab.is_visible("The rain can wait") and dashboard(tab)[0] == "44.5 s"
  tab.press("escape")
  wait(1s)
  expect not tab.is_visible("The rain can wait") and dashboard(tab)[0] == "43.5 s"
}

test "every key does its job at the first press, whichever tip shows and whatever brought it up" {
  set_time_limit(120s)
  (key, button) = (each("escape", "p", "r", "m", "space"), each("Restart", "Pause", "Mute"))
  tab = start_monday()
  if each(false, true) {
    while not tab.is_focused(button) { tab.press("tab") }
  } else {
    tab.hover(button)
  }

  wait(550ms)
  expect tab.has_text(role(:tooltip), button)

  tab.press(key)
  match key {
    "escape" | "p" => expect tab.is_visible("The rain can wait")
    "r" => expect dashboard(tab)[0] == "45.0 s"
    "m" => expect tab.attribute("Mute", "aria-pressed") == "false"
    else => expect becomes_true(50ms, () => is_open(tab))
  }
}
