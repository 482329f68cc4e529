// What the camera shows on the page. The tests of closing.stet and welcome.stet check that their
// cards keep clear of it, and camera.tests tries it at many more sizes, with no page.
import test_tabs { BrowserTab, css, wait }
import ./playing {
  dive_onto_coat, enter_street, flip, flip_to_the_end, hero_x, is_in_frame, numbers, open_muted,
  open_saturday, start_monday, start_on_phone,
}

with test_tabs

test "a race has the hero in sight from its first frame, whatever view came before" {
  set_time_limit(120s)
  (width, height) = each((360, 640), (667, 375), (1280, 800))
  button = each("Restart", "Try again", "On to Tuesday")
  tab = start_monday()
  tab.resize(width, height)
  tab.set_frame_rate(10)
  if button == "Restart" {
    for _ in 0..4 {
      flip(tab, 300ms, 600ms)
      wait(500ms)
    }
  } else {
    flip_to_the_end(tab)
    wait(2s)
  }

  tab.click(button)
  for _ in 0..10 {
    expect is_in_frame(tab, ".hero")
    wait(100ms)
  }
}

test "a catapulted peg stays in sight on a phone" {
  set_time_limit(120s)
  tab = start_on_phone(375, 553, day: "Tuesday")
  panel = tab.bounding_box(css(".dashboard"))
  dive_onto_coat(tab)
  wait(800ms)

  tab.key_down("space")
  for _ in 0..15 {
    wait(100ms)
    expect tab.bounding_box(css(".hero")).y > panel.y + panel.height
  }

  // It's over the sheet by now.
  expect hero_x(tab) > 760.0
}

test "a garden that just fills the window shows all its wash, and a restart shows the hero" {
  set_time_limit(120s)
  (number, width, height) = each((9, 480, 500), (9, 533, 559), (4, 492, 500))
  tab = open_saturday()
  tab.resize(width, height)
  enter_street(tab, "{number}")
  tab.click("Start")
  flip_to_the_end(tab)
  wait(3s)
  expect tab.is_visible("Garden 1 of 8 crossed")
  for i in 0..tab.count(css(".garment")) { expect is_in_frame(tab, ".garment[data-index='{i}']") }

  tab.click("Restart")
  for _ in 0..3 {
    expect is_in_frame(tab, ".hero")
    flip(tab, 300ms, 600ms)
    wait(500ms)
  }

  expect is_in_frame(tab, ".hero") and numbers(tab, ".scene", "viewBox")[0] > 300.0
}

// The frame's top and width, once it has settled in a window of this size.
fn settled_at(tab: BrowserTab, width: Int, height: Int) -> (F64, F64) {
  tab.resize(width, height)
  wait(8s)
  frame = numbers(tab, ".scene", "viewBox")
  (frame[1].round(), frame[2].round())
}

test "the first screen's view changes at just the sizes where the style sheets do" {
  tab = open_muted()
  tab.set_frame_rate(10)
  expect settled_at(tab, 575, 553).1 == 4058.0 and settled_at(tab, 576, 553).1 == 2446.0
  expect settled_at(tab, 667, 511).1 == 2200.0 and settled_at(tab, 667, 512).1 == 3640.0
}

test "the closing view changes at just the sizes where the style sheets do" {
  tab = start_monday()
  tab.set_frame_rate(10)
  wait(46s)
  expect settled_at(tab, 667, 511).1 == 2200.0 and settled_at(tab, 667, 512).1 == 2706.0
  expect settled_at(tab, 390, 831).0 == -972.0 and settled_at(tab, 390, 832).0 == -604.0
}
