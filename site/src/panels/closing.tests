import test_tabs { css, wait }
import ../playing {
  choose_day, clip_first_shirt, dashboard, dive_onto_coat, flip, flip_to_the_end, hero_x, numbers,
  open_muted, rope_y, shirt_slip, start_monday, start_tuesday,
}

with test_tabs

test "the closing view shows the whole yard, and its card agrees with the picture" {
  tab = start_monday()
  flip_to_the_end(tab)
  wait(3s)
  [left, _, width, _] = numbers(tab, ".scene", "viewBox") else panic("a viewBox has four numbers")
  expect left < 0.0 and left + width > 1840.0

  expect tab.count(css(".garment.fallen")) == 1 and tab.count(css(".garment")) == 6
  expect numbers(tab, ".garment.fallen", "transform")[1] == 428.0
  expect tab.is_visible("Home and dry!")
  expect tab.texts(css(".count"))
    == ["Of Monday’s 6 garments, you left 5 on the line and 1 in the grass."]
  expect tab.texts(css(".goals .met"))
    == ["Beat the rain", "Leave 5 or more hanging", "Cross in 13 s (you took 10.5 s)"]

  // That's 5 × 250 for the wash, and (45 − 10.5) × 100 for the time.
  expect tab.texts(css(".points dt, .points dd"))
    == ["5 hanging", "1,250", "34.5 s to spare", "3,450", "New best", "4,700"]
}

test "a slow crossing misses the star for time" {
  tab = start_monday()
  wait(8s)
  flip_to_the_end(tab)
  expect tab.count(css(".goals li:first-child .earned")) == 1
  expect tab.count(css(".goals li:last-child .earned")) == 0
}

test "short hops knock more down, and miss the star for the wash" {
  set_time_limit(120s)
  tab = open_muted()
  choose_day(tab, "Wednesday")
  tab.click("Start")
  flip_to_the_end(tab, squeeze: 200ms)
  fallen = tab.count(css(".garment.fallen"))
  expect fallen > 3 and tab.is_visible("Across, but oh, the wash…")
  expect tab.has_text(css(".count"), "you left {14 - fallen} on the line and {fallen} in the grass")
  expect tab.texts(css(".goals .met")) == ["Beat the rain"]
  expect tab.texts(css(".goals li"))[1] == "Leave 11 or more hanging"
}

test "after the rain there's no score, and trying again starts afresh" {
  tab = start_monday()
  tab.set_frame_rate(10)
  wait(47s)
  expect tab.is_visible("The rain got there first")
  expect tab.count(css(".points")) == 0 and not tab.is_visible("On to Tuesday")
  tab.click("Try again")
  expect dashboard(tab) == ["45.0 s", "6", "0", "Breeze"] and tab.count(css(".rain")) == 0
}

test "Enter goes on to the next day" {
  tab = start_monday()
  flip_to_the_end(tab)
  expect tab.is_visible("On to Tuesday")
  tab.press("enter")
  expect dashboard(tab) == ["45.0 s", "8", "0", "Breeze"] and tab.count(css(".sail")) == 1
}

test "one squeeze too many doesn't skip the closing view" {
  tab = start_monday()
  flip_to_the_end(tab)
  tab.press("space")
  expect tab.is_visible("On to Tuesday")
  wait(2s)
  tab.press("space")
  expect not tab.is_visible("On to Tuesday")
}

test "the line goes on swinging in the closing view, without the coat that fell" {
  set_time_limit(120s)
  tab = start_tuesday()
  laden_y = rope_y(tab, 13)
  dive_onto_coat(tab)
  wait(500ms)
  tab.key_up("right")
  wait(48s)
  expect tab.has_text(css(".count"), "you left 7 on the line and 1 in the grass")

  for _ in 0..3 {
    earlier_y = rope_y(tab, 13)
    wait(300ms)
    expect rope_y(tab, 13) != earlier_y and rope_y(tab, 13) < laden_y - 90.0
  }
}

test "after a loss, the card says how far along the line the peg got" {
  tab = start_monday()
  tab.set_frame_rate(10)
  for _ in 0..3 {
    flip(tab, 300ms, 600ms)
    wait(500ms)
  }

  // The line is 1840 long.
  expect 0.42 * 1840.0 < hero_x(tab) < 0.43 * 1840.0
  wait(43s)
  expect tab.texts(css(".reach")) == ["The peg got 42% of the way along the line."]

  tab.click("Try again")
  flip_to_the_end(tab)
  expect tab.count(css(".reach")) == 0
}

test "a shirt that's still straining when the rain comes stays up, and slips no further" {
  tab = start_monday()
  tab.set_frame_rate(10)
  wait(41.5s)
  tab.set_frame_rate(60)
  clip_first_shirt(tab)
  wait(1.5s)
  slip = shirt_slip(tab)
  wait(3s)
  expect tab.has_text(css(".count"), "you left 6 on the line and 0 in the grass")
  expect slip > 10.0 and shirt_slip(tab).is_near(slip, 0.2)
  expect tab.count(css(".strain")) == 1 and tab.count(css(".creak")) == 0
}

test "a peg that lands just short of the pole is rained on, and saves no best" {
  tab = start_monday()
  tab.set_frame_rate(10)
  for _ in 0..7 {
    flip(tab, 500ms, 1100ms)
    wait(500ms)
  }

  expect tab.count(css(".robin")) == 1 and hero_x(tab) > 1750.0
  wait(3s)
  expect dashboard(tab)[0] == "27.3 s" and hero_x(tab).is_near(0.71 * 1840.0, 18.0)
  wait(28s)
  expect tab.is_visible("The rain got there first") and tab.stored(:local, "bests") is none
}
