import test_tabs { BrowserTab, css, wait }
import ../playing {
  choose_day, clip_first_shirt, dashboard, dive_onto_coat, expect_panels_to_fit, finish_a_street,
  flip, flip_to_the_end, hero_x, numbers, open_muted, open_on_phone, rope_y, shirt_slip,
  start_monday, start_on_phone, start_tuesday,
}
import ../rules/yards { Day }

with test_tabs

test "the closing view shows the whole yard, and its card agrees with the picture" {
  tab = start_monday()
  flip_to_the_end(tab)
  wait(3s)
  [left, _, width, _] = numbers(tab, ".scene", "viewBox") else panic("a viewBox has four numbers")
  expect left < 0.0 and left + width > 1840.0

  expect tab.count(css(".garment.fallen")) == 1 and tab.count(css(".garment")) == 6
  expect numbers(tab, ".garment.fallen", "transform")[1] == 428.0
  expect tab.is_visible("Home and dry!")
  expect tab.texts(css(".count"))
    == ["Of Monday’s 6 garments, you left 5 on the line and 1 in the grass."]
  expect tab.texts(css(".goals .met"))
    == ["Beat the rain", "Leave 5 or more hanging", "Cross in 13 s (you took 10.5 s)"]

  // That's 5 × 250 for the wash, and (45 − 10.5) × 100 for the time.
  expect tab.texts(css(".points dt, .points dd"))
    == ["5 hanging", "1,250", "34.5 s to spare", "3,450", "New best", "4,700"]
}

test "a slow crossing misses the star for time" {
  tab = start_monday()
  wait(8s)
  flip_to_the_end(tab)
  expect tab.count(css(".goals li:first-child .earned")) == 1
  expect tab.count(css(".goals li:last-child .earned")) == 0
}

test "short hops knock more down, and miss the star for the wash" {
  set_time_limit(120s)
  tab = open_muted()
  choose_day(tab, "Wednesday")
  tab.click("Start")
  flip_to_the_end(tab, squeeze: 200ms)
  fallen = tab.count(css(".garment.fallen"))
  expect fallen > 3 and tab.is_visible("Across, but oh, the wash…")
  expect tab.has_text(css(".count"), "you left {14 - fallen} on the line and {fallen} in the grass")
  expect tab.texts(css(".goals .met")) == ["Beat the rain"]
  expect tab.texts(css(".goals li"))[1] == "Leave 11 or more hanging"
}

test "after the rain there's no score, and trying again starts afresh" {
  tab = start_monday()
  tab.set_frame_rate(10)
  wait(47s)
  expect tab.is_visible("The rain got there first")
  expect tab.count(css(".points")) == 0 and not tab.is_visible("On to Tuesday")
  tab.click("Try again")
  expect dashboard(tab) == ["45.0 s", "6", "0", "Breeze"] and tab.count(css(".rain")) == 0
}

test "Enter goes on to the next day" {
  tab = start_monday()
  flip_to_the_end(tab)
  expect tab.is_visible("On to Tuesday")
  tab.press("enter")
  expect dashboard(tab) == ["45.0 s", "8", "0", "Breeze"] and tab.count(css(".sail")) == 1
}

test "the line goes on swinging in the closing view, without the coat that fell" {
  set_time_limit(120s)
  tab = start_tuesday()
  laden_y = rope_y(tab, 13)
  dive_onto_coat(tab)
  wait(500ms)
  tab.key_up("right")
  wait(48s)
  expect tab.has_text(css(".count"), "you left 7 on the line and 1 in the grass")

  for _ in 0..3 {
    earlier_y = rope_y(tab, 13)
    wait(300ms)
    expect rope_y(tab, 13) != earlier_y and rope_y(tab, 13) < laden_y - 90.0
  }
}

test "after a loss, the card says how far along the line the peg got" {
  tab = start_monday()
  tab.set_frame_rate(10)
  for _ in 0..3 {
    flip(tab, 300ms, 600ms)
    wait(500ms)
  }

  // The line is 1840 long.
  expect 0.42 * 1840.0 < hero_x(tab) < 0.43 * 1840.0
  wait(43s)
  expect tab.texts(css(".reach")) == ["The peg got 42% of the way along the line."]

  tab.click("Try again")
  flip_to_the_end(tab)
  expect tab.count(css(".reach")) == 0
}

test "a shirt that's still straining when the rain comes stays up, and slips no further" {
  tab = start_monday()
  tab.set_frame_rate(10)
  wait(41.5s)
  tab.set_frame_rate(60)
  clip_first_shirt(tab)
  wait(1.5s)
  slip = shirt_slip(tab)
  wait(3s)
  expect tab.has_text(css(".count"), "you left 6 on the line and 0 in the grass")
  expect slip > 10.0 and shirt_slip(tab).is_near(slip, 0.2)
  expect tab.count(css(".strain")) == 1 and tab.count(css(".creak")) == 0
}

test "a peg that lands just short of the pole is rained on, and saves no best" {
  tab = start_monday()
  tab.set_frame_rate(10)
  for _ in 0..7 {
    flip(tab, 500ms, 1100ms)
    wait(500ms)
  }

  expect tab.count(css(".robin")) == 1 and hero_x(tab) > 1750.0
  wait(3s)
  expect dashboard(tab)[0] == "27.3 s" and hero_x(tab).is_near(0.71 * 1840.0, 18.0)
  wait(28s)
  expect tab.is_visible("The rain got there first") and tab.stored(:local, "bests") is none
}

// Each garment and the hero, with whether it's wholly on the screen. No panel may hide any of them.
fn shapes_in_sight(tab: BrowserTab, width: Int) -> List<Bool> {
  panels = tab.bounding_boxes(css(".paper"))
  expect panels.size == 2 and not panels[0].overlaps(panels[1])
  tab.bounding_boxes(css(".garment, .hero")).map(shape => {
    expect not panels.any(panel => panel.overlaps(shape)) and shape.y > 0.0
    0.0 < shape.x < F64(width) - shape.width
  })
}

test "no panel in the closing view hides the wash, the hero or another panel" {
  set_time_limit(120s)
  tab = start_on_phone(360, 640)
  flip_to_the_end(tab)
  for (width, height) in [(568, 320), (667, 375), (844, 390), (1366, 640)] {
    tab.resize(width, height)
    wait(3s)
    expect shapes_in_sight(tab, width).all(is_in_sight => is_in_sight)
  }
}

test "an upright phone's closing view pans over all the wash, twice as large as the whole yard" {
  set_time_limit(120s)

  // The last figure is the width of a view that shows the whole yard in that window.
  (width, height, day, whole_width) = each(
    (360, 640, Day.monday, 2200.0),
    (375, 553, Day.monday, 2332.0),
    (375, 553, Day.friday, 3880.0),
    (390, 800, Day.monday, 2200.0),
  )

  tab = start_on_phone(width, height, day: day.label)
  flip_to_the_end(tab)
  wait(3s)

  var seen = Set<Int>()
  for _ in 0..24 {
    expect numbers(tab, ".scene", "viewBox")[2] <= whole_width / 2.0
    for i, is_in_sight in shapes_in_sight(tab, width) {
      if is_in_sight { seen.add(i) }
    }

    wait(1s)
  }

  expect seen.size == day.yard().laundry.size + 1
}

test "between gardens, the card is clear of the wash, and of thumbs that are still at the pads" {
  set_time_limit(120s)
  (width, height) = each((360, 640), (375, 553), (667, 375), (390, 844), (1024, 768))
  tab = open_on_phone(width, height, "Saturday")
  tab.tap("Start")
  pads = tab.bounding_boxes(css(".pad"))
  expect_panels_to_fit(tab, width, height)
  flip_to_the_end(tab)
  wait(3s)
  card = tab.bounding_box(css(".closing"))
  expect pads.size == 3 and not pads.any(pad => pad.overlaps(card))
  expect not tab.overflows_horizontally(css(".closing"))
  expect shapes_in_sight(tab, width).has(true)
  tab.tap("Next garden")
  expect tab.texts(css(".place")) == ["Garden 2 of 8"]
}

test "a street's last card hides none of the wash, whether it's finished or rained on" {
  set_time_limit(300s)
  tab = open_on_phone(360, 640, "Saturday")
  tab.set_frame_rate(10)
  if each(true, false) {
    finish_a_street(tab)
  } else {
    tab.tap("Start")
    wait(61s)
  }

  for (width, height) in [(360, 640), (375, 553), (390, 844), (667, 375), (1366, 640)] {
    tab.resize(width, height)
    wait(3s)
    expect shapes_in_sight(tab, width).has(true) and not tab.overflows_horizontally(css(".closing"))
  }
}
