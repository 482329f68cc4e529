import test_tabs { BrowserTab, css, open_blank_tab, wait }
import ../playing {
  dashboard, day_selector, dive_onto_coat, finish_a_street, flip_to_the_end, hero_degrees, hero_x,
  is_open, numbers,
}
import ../rules/yards { Day }

with test_tabs

fn open_on_phone(width: Int, height: Int, day: Str) -> BrowserTab {
  tab = open_blank_tab()
  tab.add_touch_screen()
  tab.resize(width, height)
  tab.visit("/")
  tab.tap(css(day_selector(day)))
  tab
}

fn start_on_phone(width: Int, height: Int, day: Day = :monday) -> BrowserTab {
  tab = open_on_phone(width, height, day.label)
  tab.tap("Start")
  tab
}

test "two thumbs flip the peg, however the touch ends" {
  set_time_limit(120s)
  tab = start_on_phone(390, 800)
  tab.finger_down("Lean right", 30.0, 30.0)
  wait(300ms)
  tab.finger_down("Open jaws", 40.0, 40.0, finger: 2)
  wait(300ms)
  expect is_open(tab)

  if each(true, false) {
    tab.finger_move("Open jaws", -60.0, -200.0, finger: 2)
    tab.finger_up(finger: 2)
  } else {
    tab.cancel_touch()
  }

  wait(600ms)
  expect not is_open(tab) and hero_x(tab) > 200.0
}

test "the left pad leans the peg back" {
  set_time_limit(120s)
  tab = start_on_phone(390, 800)
  tab.finger_down("Lean left", 30.0, 30.0)
  wait(500ms)
  expect hero_degrees(tab) < -25.0
}

fn tap_with(tab: BrowserTab, finger: Int, button: Str) {
  tab.finger_down(button, 22.0, 22.0, finger: finger)
  wait(50ms)
  tab.finger_up(finger: finger)
  wait(500ms)
}

fn is_muted(tab: BrowserTab) -> Bool { tab.attribute("Mute", "aria-pressed") == "true" }

test "Mute, Pause and Restart each take a tap while a thumb is on a pad" {
  set_time_limit(120s)
  tab = start_on_phone(390, 800)
  tab.finger_down("Lean right", 30.0, 30.0)
  tap_with(tab, 2, "Mute")
  expect is_muted(tab)
  tap_with(tab, 2, "Mute")
  expect not is_muted(tab)

  tap_with(tab, 2, "Pause")
  expect tab.is_visible("The rain can wait")
  tab.finger_up()
  wait(500ms)
  expect tab.is_visible("The rain can wait")

  tab.tap("Resume")
  tab.finger_down("Lean right", 30.0, 30.0)
  tab.finger_down("Restart", 22.0, 22.0, finger: 2)
  tab.finger_up(finger: 2)
  expect dashboard(tab)[0] == "45.0 s"

  tab.finger_up()
  tap_with(tab, 1, "Mute")
  expect is_muted(tab)
}

test "each button of a race and its pause acts once for each tap, whatever pads are held" {
  set_time_limit(120s)
  pads = each(List<Text>(), ["Lean left"], ["Open jaws"], ["Lean left", "Lean right", "Open jaws"])
  tab = start_on_phone(390, 800)
  tab.set_frame_rate(10)

  // A real thumb doesn't keep still.
  for i, pad in pads {
    tab.finger_down(pad, 30.0, 30.0, finger: i + 2)
    tab.finger_move(pad, 55.0, 10.0, finger: i + 2)
  }

  // A button that's added to these needs a tap here too.
  expect tab.count(css("button:not(.pad)")) == 3
  for is_muting in [true, false, true] {
    tap_with(tab, 1, "Mute")
    expect is_muted(tab) == is_muting
  }

  tap_with(tab, 1, "Restart")
  expect dashboard(tab)[0] is "44.5 s" | "44.6 s"
  tap_with(tab, 1, "Pause")
  expect tab.count(css("dialog button")) == 2
  tap_with(tab, 1, "Resume")
  expect not tab.is_visible("The rain can wait")
  tap_with(tab, 1, "Pause")
  tap_with(tab, 1, "All days")
  expect tab.is_visible("Start") and is_muted(tab)
}

test "a tap counts once though a thumb comes or goes during it, and not if it slides off" {
  set_time_limit(120s)
  tab = start_on_phone(390, 800)
  tab.finger_down("Mute", 22.0, 22.0, finger: 2)
  tab.finger_down("Lean right", 30.0, 30.0)
  tab.finger_up(finger: 2)
  expect is_muted(tab)

  tab.finger_down("Mute", 22.0, 22.0, finger: 2)
  tab.finger_up()
  expect is_muted(tab)
  tab.finger_up(finger: 2)
  wait(500ms)
  expect not is_muted(tab)

  tab.finger_down("Lean right", 30.0, 30.0)
  tab.finger_down("Mute", 22.0, 22.0, finger: 2)
  tab.finger_move("Mute", 22.0, 150.0, finger: 2)
  tab.finger_up(finger: 2)
  tab.finger_down("Mute", 22.0, 22.0, finger: 2)
  tab.cancel_touch()
  wait(500ms)
  expect not is_muted(tab)

  // The mouse and the keys still work after all that.
  tab.click("Mute")
  expect is_muted(tab)
  tab.press_in("Mute", "enter")
  expect not is_muted(tab)
}

fn expect_panels_to_fit(tab: BrowserTab, width: Int, height: Int) {
  expect not tab.overflows_horizontally(css(".dashboard"))
  boxes = tab.bounding_boxes(css(".dashboard, .tools, .coach p, .pad"))
  expect boxes.size == 6
  for i, box in boxes {
    expect box.x >= 0.0 and box.x + box.width <= F64(width) and box.y + box.height <= F64(height)
    expect not boxes[..i].any(other => other.overlaps(box))
  }
}

test "the panels fit a phone either way up, and don't overlap" {
  set_time_limit(120s)
  (width, height) = each((360, 640), (844, 390))
  expect_panels_to_fit(start_on_phone(width, height), width, height)
}

test "a catapulted peg stays in sight on a phone" {
  set_time_limit(120s)
  tab = start_on_phone(375, 553, day: :tuesday)
  panel = tab.bounding_box(css(".dashboard"))
  dive_onto_coat(tab)
  wait(800ms)

  tab.key_down("space")
  for _ in 0..15 {
    wait(100ms)
    expect tab.bounding_box(css(".hero")).y > panel.y + panel.height
  }

  // It's over the sheet by now.
  expect hero_x(tab) > 760.0
}

// Each garment and the hero, with whether it's wholly on the screen. No panel may hide any of them.
fn shapes_in_sight(tab: BrowserTab, width: Int) -> List<Bool> {
  panels = tab.bounding_boxes(css(".paper"))
  expect panels.size == 2 and not panels[0].overlaps(panels[1])
  tab.bounding_boxes(css(".garment, .hero")).map(shape => {
    expect not panels.any(panel => panel.overlaps(shape)) and shape.y > 0.0
    0.0 < shape.x < F64(width) - shape.width
  })
}

test "no panel in the closing view hides the wash, the hero or another panel" {
  set_time_limit(120s)
  tab = start_on_phone(360, 640)
  flip_to_the_end(tab)
  for (width, height) in [(568, 320), (667, 375), (844, 390), (1366, 640)] {
    tab.resize(width, height)
    wait(3s)
    expect shapes_in_sight(tab, width).all(is_in_sight => is_in_sight)
  }
}

test "an upright phone's closing view pans over all the wash, at twice its old size, with none hidden" {
  set_time_limit(120s)

  // The last figure is how much of the yard's width the closing view used to show.
  (width, height, day, old_width) = each(
    (360, 640, Day.monday, 2200.0),
    (375, 553, Day.monday, 2332.0),
    (375, 553, Day.friday, 3880.0),
    (390, 800, Day.monday, 2200.0),
  )

  tab = start_on_phone(width, height, day: day)
  flip_to_the_end(tab)
  wait(3s)

  var seen = Set<Int>()
  for _ in 0..24 {
    expect numbers(tab, ".scene", "viewBox")[2] <= old_width / 2.0
    for i, is_in_sight in shapes_in_sight(tab, width) {
      if is_in_sight { seen.add(i) }
    }

    wait(1s)
  }

  expect seen.size == day.yard().laundry.size + 1
}

test "between gardens, the card is clear of the wash, and of thumbs that are still at the pads" {
  set_time_limit(120s)
  (width, height) = each((360, 640), (375, 553), (667, 375), (390, 844), (1024, 768))
  tab = open_on_phone(width, height, "Saturday")
  tab.tap("Start")
  pads = tab.bounding_boxes(css(".pad"))
  expect_panels_to_fit(tab, width, height)
  flip_to_the_end(tab)
  wait(3s)
  card = tab.bounding_box(css(".closing"))
  expect pads.size == 3 and not pads.any(pad => pad.overlaps(card))
  expect not tab.overflows_horizontally(css(".closing"))
  expect shapes_in_sight(tab, width).has(true)
  tab.tap("Next garden")
  expect tab.texts(css(".place")) == ["Garden 2 of 8"]
}

test "a street's last card hides none of the wash, whether it's finished or rained on" {
  set_time_limit(300s)
  tab = open_on_phone(360, 640, "Saturday")
  tab.set_frame_rate(10)
  if each(true, false) {
    finish_a_street(tab)
  } else {
    tab.tap("Start")
    wait(61s)
  }

  for (width, height) in [(360, 640), (375, 553), (390, 844), (667, 375), (1366, 640)] {
    tab.resize(width, height)
    wait(3s)
    expect shapes_in_sight(tab, width).has(true) and not tab.overflows_horizontally(css(".closing"))
  }
}
