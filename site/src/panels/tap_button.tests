// The toolbar and the pause dialog are made of these buttons.
import test_tabs { BrowserTab, css, wait }
import ../playing { dashboard, start_on_phone }

with test_tabs

fn tap_with(tab: BrowserTab, finger: Int, button: Str) {
  tab.finger_down(button, 22.0, 22.0, finger: finger)
  wait(50ms)
  tab.finger_up(finger: finger)
  wait(500ms)
}

fn is_muted(tab: BrowserTab) -> Bool { tab.attribute("Mute", "aria-pressed") == "true" }

test "Mute, Pause and Restart each take a tap while a thumb is on a pad" {
  set_time_limit(120s)
  tab = start_on_phone(390, 800)
  tab.finger_down("Lean right", 30.0, 30.0)
  tap_with(tab, 2, "Mute")
  expect is_muted(tab)
  tap_with(tab, 2, "Mute")
  expect not is_muted(tab)

  tap_with(tab, 2, "Pause")
  expect tab.is_visible("The rain can wait")
  tab.finger_up()
  wait(500ms)
  expect tab.is_visible("The rain can wait")

  tab.tap("Resume")
  tab.finger_down("Lean right", 30.0, 30.0)
  tab.finger_down("Restart", 22.0, 22.0, finger: 2)
  tab.finger_up(finger: 2)
  expect dashboard(tab)[0] == "45.0 s"

  tab.finger_up()
  tap_with(tab, 1, "Mute")
  expect is_muted(tab)
}

test "each button of a race and its pause acts once for each tap, whatever pads are held" {
  set_time_limit(120s)
  pads = each(List<Text>(), ["Lean left"], ["Open jaws"], ["Lean left", "Lean right", "Open jaws"])
  tab = start_on_phone(390, 800)
  tab.set_frame_rate(10)

  // A real thumb doesn't keep still.
  for i, pad in pads {
    tab.finger_down(pad, 30.0, 30.0, finger: i + 2)
    tab.finger_move(pad, 55.0, 10.0, finger: i + 2)
  }

  // A button that's added to these needs a tap here too.
  expect tab.count(css("button:not(.pad)")) == 3
  for is_muting in [true, false, true] {
    tap_with(tab, 1, "Mute")
    expect is_muted(tab) == is_muting
  }

  tap_with(tab, 1, "Restart")
  expect dashboard(tab)[0] is "44.5 s" | "44.6 s"
  tap_with(tab, 1, "Pause")
  expect tab.count(css("dialog button")) == 2
  tap_with(tab, 1, "Resume")
  expect not tab.is_visible("The rain can wait")
  tap_with(tab, 1, "Pause")
  tap_with(tab, 1, "All days")
  expect tab.is_visible("Start") and is_muted(tab)
}

test "a tap counts once though a thumb comes or goes during it, and not if it slides off" {
  set_time_limit(120s)
  tab = start_on_phone(390, 800)
  tab.finger_down("Mute", 22.0, 22.0, finger: 2)
  tab.finger_down("Lean right", 30.0, 30.0)
  tab.finger_up(finger: 2)
  expect is_muted(tab)

  tab.finger_down("Mute", 22.0, 22.0, finger: 2)
  tab.finger_up()
  expect is_muted(tab)
  tab.finger_up(finger: 2)
  wait(500ms)
  expect not is_muted(tab)

  tab.finger_down("Lean right", 30.0, 30.0)
  tab.finger_down("Mute", 22.0, 22.0, finger: 2)
  tab.finger_move("Mute", 22.0, 150.0, finger: 2)
  tab.finger_up(finger: 2)
  tab.finger_down("Mute", 22.0, 22.0, finger: 2)
  tab.cancel_touch()
  wait(500ms)
  expect not is_muted(tab)

  // The mouse and the keys still work after all that.
  tab.click("Mute")
  expect is_muted(tab)
  tab.press_in("Mute", "enter")
  expect not is_muted(tab)
}
