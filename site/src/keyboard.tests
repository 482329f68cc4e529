import random
import test_tabs { BrowserTab, becomes_true, css, role, wait }
import ./playing {
  choose_day, dashboard, flip, flip_to_the_end, hero_degrees, hero_x, hero_y, hold, is_open,
  open_muted, open_saturday, past_garden_1, place, start_monday,
}

with test_tabs

test "the arrows lean the peg, and so do A and D" {
  (key, sign) = each(("right", 1.0), ("d", 1.0), ("left", -1.0), ("a", -1.0))
  tab = start_monday()
  hold(tab, key, 500ms)
  expect hero_degrees(tab) * sign > 25.0
}

test "when both arrows are down, the newer one wins" {
  tab = start_monday()
  tab.key_down("right")
  hold(tab, "left", 500ms)
  expect hero_degrees(tab) < -25.0
}

test "a key's repeat isn't a new press, so it can't keep the jaws open after it's let go" {
  tab = start_monday()
  tab.set_frame_rate(200)
  tab.key_down("space")
  wait(300ms)
  tab.key_repeat("space")
  tab.key_up("space")
  height = hero_y(tab)
  while hero_y(tab) == height { wait(1ms) }
  expect not is_open(tab)
}

test "a key that's down before the clock starts does nothing until it repeats" {
  button = each("Start", "Resume")
  [untouched, held] = [false, true].map(is_held => {
    tab = open_muted()
    if button == "Resume" {
      tab.click("Start")
      tab.press("p")
    }

    if is_held { tab.key_down("right") }
    tab.click(button)
    wait(500ms)
    degrees = hero_degrees(tab)
    if is_held {
      tab.key_repeat("right")
      wait(500ms)
      expect hero_degrees(tab) > 45.0
    }

    tab.close()
    degrees
  }) else panic("two races were played")

  expect held == untouched and held.round() == 13.0
}

test "a tap between two frames still counts" {
  tab = start_monday()
  tab.press(each("space", "up", "w"))
  wait(50ms)
  expect is_open(tab)
}

test "a key with Ctrl, Alt or Meta is left to the browser" {
  tab = start_monday()
  tab.press(each("ctrl+up", "alt+up", "meta+up"))
  wait(50ms)
  expect not is_open(tab)
}

test "the jaws stay open until the last key that opens them is up" {
  tab = start_monday()
  tab.key_down("up")
  hold(tab, "space", 200ms)
  wait(200ms)
  expect is_open(tab)
}

test "Space opens the jaws even when a button has the focus" {
  tab = start_monday()
  tab.focus("Pause")
  hold(tab, "space", 50ms)
  expect is_open(tab) and not tab.is_visible("The rain can wait")
}

test "a squeeze that's still held when the pause begins doesn't end it" {
  tab = start_monday()
  tab.key_down("space")
  tab.press("p")
  tab.key_repeat("space")
  tab.key_up("space")
  expect tab.is_visible("The rain can wait")
}

test "a restart lets go of the keys, and a held P pauses only once" {
  tab = start_monday()
  tab.key_down("space")
  tab.press("r")
  wait(100ms)
  expect not is_open(tab)

  tab.key_down("p")
  tab.key_repeat("p")
  expect tab.is_visible("The rain can wait")
}

test "on the first screen, P and Escape do nothing, and R starts the chosen day" {
  tab = open_muted()
  choose_day(tab, "Wednesday")
  first_screen = tab.screen()
  for key in ["p", "escape"] {
    tab.press(key)
    expect tab.screen() == first_screen
  }

  tab.press("r")
  expect dashboard(tab)[..3] == ["40.0 s", "14", "0"]
}

test "a held Escape pauses, and doesn't resume" {
  tab = start_monday()
  tab.key_down("escape")
  tab.key_repeat("escape")
  expect tab.is_visible("The rain can wait")
}

test "no key does anything more when it repeats, in a race or in a pause" {
  key = each("p", "escape", "r", "m", "enter", "space", "left", "right", "up")
  tab = start_monday()
  if each(false, true) { tab.press("p") }
  tab.key_down(key)
  for _ in 0..2 {
    wait(200ms)
    before = tab.screen()
    tab.key_repeat(key)
    expect tab.screen() == before
  }
}

test "Escape pauses at the first press while Restart's tip shows, and a second resumes" {
  tab = start_monday()
  tab.hover("Restart")
  wait(550ms)
  expect tab.is_visible(role(:tooltip))
  tab.press("escape")
  wait(2s)
  expect tab.is_visible("The rain can wait") and dashboard(tab)[0] == "44.5 s"
  tab.press("escape")
  wait(1s)
  expect not tab.is_visible("The rain can wait") and dashboard(tab)[0] == "43.5 s"
}

test "every key does its job at the first press, whichever tip shows and whatever brought it up" {
  set_time_limit(120s)
  (key, button) = (each("escape", "p", "r", "m", "space"), each("Restart", "Pause", "Mute"))
  tab = start_monday()
  if each(false, true) {
    while not tab.is_focused(button) { tab.press("tab") }
  } else {
    tab.hover(button)
  }

  wait(550ms)
  expect tab.has_text(role(:tooltip), button)

  tab.press(key)
  match key {
    "escape" | "p" => expect tab.is_visible("The rain can wait")
    "r" => expect dashboard(tab)[0] == "45.0 s"
    "m" => expect tab.attribute("Mute", "aria-pressed") == "false"
    else => expect becomes_true(50ms, () => is_open(tab))
  }
}

test "one squeeze too many doesn't skip the closing view" {
  tab = start_monday()
  flip_to_the_end(tab)
  tab.press("space")
  expect tab.is_visible("On to Tuesday")
  wait(2s)
  tab.press("space")
  expect not tab.is_visible("On to Tuesday")
}

test "a weekday's card doesn't wait for a held key" {
  tab = start_monday()
  flip_to_the_end(tab)
  tab.key_down("right")
  tab.press("space")
  expect tab.is_visible("On to Tuesday")
  wait(2s)
  tab.press("space")
  expect dashboard(tab)[..3] == ["45.0 s", "8", "0"]
}

test "keys that go on playing never press Next garden, and Space does once they've stopped" {
  tab = past_garden_1()
  match each("flips", "taps", "one long squeeze", "a rest and then flips") {
    "flips" => for _ in 0..4 {
      flip(tab, 300ms, 800ms)
      wait(500ms)
    }
    "taps" => for _ in 0..8 {
      tab.press("space")
      wait(700ms)
    }
    "one long squeeze" => {
      hold(tab, "space", 4s)
      wait(500ms)
      tab.press("space")
    }
    else => {
      wait(3s)
      flip(tab, 300ms, 600ms)
    }
  }

  expect tab.is_visible("Garden 1 of 8 crossed")
  wait(1.1s)
  tab.press("space")
  expect place(tab) == ["Garden 2 of 8"]
}

test "Space doesn't press Next garden until a second after a lean key is let go" {
  set_time_limit(120s)
  key = each("right", "left", "a", "d")
  tab = past_garden_1()
  wait(3s)
  tab.key_down(key)
  hold(tab, "space", 600ms)
  wait(1.2s)
  hold(tab, "space", 600ms)
  expect tab.is_visible("Garden 1 of 8 crossed")

  tab.key_up(key)
  wait(1.1s)
  tab.press("space")
  expect place(tab) == ["Garden 2 of 8"]
}

fn expect_space_to_wait_for(tab: BrowserTab, keys: [Text]) {
  for key in keys {
    wait(2s)
    tab.press("space")
    tab.key_up(key)
  }

  wait(800ms)
  tab.press("space")
  expect tab.is_visible("Garden 1 of 8 crossed")
  wait(1.1s)
  tab.press("space")
  expect place(tab) == ["Garden 2 of 8"]
}

test "Space waits for a held key, whenever that went down" {
  set_time_limit(120s)
  since = each("the first screen", "before a pause", "a pause", "the last flip", "the pole")
  tab = open_saturday()
  if since == "the first screen" { tab.key_down("d") }
  tab.click("Start")
  if since == "before a pause" { tab.key_down("d") }
  tab.press("p")
  if since == "a pause" { tab.key_down("d") }
  tab.press("p")

  // The far pole is at 2840.
  while hero_x(tab) < 2550.0 {
    flip(tab, 300ms, 600ms)
    wait(500ms)
  }

  expect place(tab) == ["Garden 1 of 8"]
  if since == "the last flip" { tab.key_down("d") }
  flip_to_the_end(tab)
  if since == "the pole" { tab.key_down("d") }
  expect_space_to_wait_for(tab, ["d"])
}

test "no play on the keys presses Next garden, until they've all been up for a second" {
  set_time_limit(120s)
  tab = past_garden_1()
  var dice = random.new(each(0..4)), down = List<Text>()
  for _ in 0..30 {
    wait([0ms, 300ms, 1200ms, 2s][dice.below(4)])
    key = ["left", "right", "a", "d", "up", "w"][dice.below(6)]
    if down.size == 2 or (down.size == 1 and (down.has(key) or dice.below(2) == 0)) {
      tab.press("space")
      tab.key_up(down.remove(0))
    } else {
      // Space presses a button as it comes up, so it may go down before the other key does.
      is_space_first = dice.below(2) == 0
      if is_space_first { tab.key_down("space") }
      tab.key_down(key)
      down.push(key)
      if is_space_first { tab.key_up("space") }
    }

    expect tab.is_visible("Garden 1 of 8 crossed")
  }

  if down.is_empty() {
    tab.key_down("left")
    down.push("left")
  }

  expect_space_to_wait_for(tab, down)
}

test "a key that was held when the player left the tab doesn't keep Space waiting" {
  tab = past_garden_1()
  tab.key_down("right")
  tab.hide()
  tab.show()
  wait(2s)
  tab.press("space")
  expect place(tab) == ["Garden 2 of 8"]
}

test "Enter goes on to the next garden at once, since it's not a key to play with" {
  tab = past_garden_1()
  tab.press("enter")
  expect place(tab) == ["Garden 2 of 8"]
}

test "Enter presses nothing once a click has taken the focus from Next garden" {
  tab = past_garden_1()
  wait(3s)
  tab.click(css(".closing h2"))
  tab.press("enter")
  expect tab.is_visible("Garden 1 of 8 crossed")
  tab.click("Next garden")
  expect place(tab) == ["Garden 2 of 8"]
}

// A page test can't choose a keyboard's layout, so these give the events that each would send.
fn typing(key: Str, code: Str) -> Shortcut? { shortcut_for(KeyEvent { key, code }) }

test "P pauses on a Cyrillic layout" { expect typing("з", "KeyP") == :pause }

test "on Dvorak, the key in R's place types a P, and so it pauses" {
  expect typing("p", "KeyR") == :pause
}

test "where letters aren't Latin, the shortcuts go by place" {
  // What the keys in the places of P, R, M and Q type.
  [p, r, m, q] = each(
    ["з", "к", "ь", "й"],         // Russian
    ["З", "К", "Ь", "Й"],         // Russian, with Caps Lock
    ["π", "ρ", "μ", ";"],         // Greek
    ["פ", "ר", "צ", "/"],         // Hebrew
    ["ح", "ق", "ة", "ض"],         // Arabic
    ["ย", "พ", "ท", "ๆ"],         // Thai
    ["ज", "ी", "स", "\u{094c}"],  // Hindi, where a vowel is a mark
    ["პ", "რ", "მ", "ქ"],         // Georgian
  )

  expect typing(p, "KeyP") == :pause
    and typing(r, "KeyR") == :restart
    and typing(m, "KeyM") == :mute
  expect typing(q, "KeyQ") is none and typing(p, "Semicolon") is none
}

test "a Latin letter, a sign or a dead key never goes by place" {
  code = each("KeyP", "KeyR", "KeyM", "Semicolon")
  expect typing("p", code) == :pause
    and typing("r", code) == :restart
    and typing("m", code) == :mute
  expect typing(each("l", "é", "ı", "ğ", "ơ", "ệ", ",", "µ", "Dead", "Process", ""), code) is none
}

test "with Ctrl, Alt or Meta, a key is left to the browser on any layout" {
  event = KeyEvent { key: each("r", "к"), code: "KeyR" }
  expect shortcut_for(KeyEvent { ..event, ctrl: true }) is none
  expect shortcut_for(KeyEvent { ..event, alt: true }) is none
  expect shortcut_for(KeyEvent { ..event, meta: true }) is none
}
