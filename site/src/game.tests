import test_tabs { BrowserTab, becomes_true, css, wait }
import ./playing { dashboard, flip_to_the_end, start_monday }

with test_tabs

fn seconds_until_rain(tab: BrowserTab) -> F64 {
  dashboard(tab)[0].replace(" s", "").to_float() else panic("the clock shows no time")
}

test "the rain's clock keeps time at any frame rate down to ten a second" {
  tab = start_monday()
  tab.set_frame_rate(each(10, 25, 200))
  wait(550ms)
  before = seconds_until_rain(tab)
  wait(2s)
  expect (before - seconds_until_rain(tab)).round_to(1) == 2.0
}

test "a stall costs a tenth of a second, and the rest isn't made up afterward" {
  tab = start_monday()
  wait(550ms)
  expect dashboard(tab)[0] == "44.5 s"

  // That's 51 stalls, since there's a frame on each whole second, and one as the wait ends.
  tab.set_frame_rate(1)
  wait(50s)
  expect dashboard(tab)[0] == "39.4 s"

  tab.set_frame_rate(60)
  wait(1s)
  expect dashboard(tab)[0] == "38.4 s"
}

test "leaving the tab pauses a race, but leaves the closing view alone" {
  tab = start_monday()
  tab.hide()
  wait(1m)
  tab.show()
  wait(1s)
  expect dashboard(tab)[0] == "45.0 s"
  tab.click("Resume")

  flip_to_the_end(tab)
  card = tab.texts(css(".closing"))
  tab.hide()
  tab.show()
  tab.press("p")
  wait(3s)
  expect tab.texts(css(".closing")) == card
}

test "a window that loses the focus pauses the race, though it's still in sight" {
  set_time_limit(120s)
  tab = start_monday()

  // Asking for a box moves the test to Chromium, where Tab goes on from the last control and out of
  // the window.
  _ = tab.bounding_box("Mute")
  tab.press_in("Pause", "tab")
  expect tab.is_focused("Mute") and not tab.is_visible("The rain can wait")
  tab.press("tab")
  expect becomes_true(5s, () => tab.is_visible("The rain can wait"))
}
