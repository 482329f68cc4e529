import test_tabs { BoundingBox, BrowserTab, css, open_blank_tab, open_tab, role, wait }
import ../playing { choose_day, dashboard, flip_to_the_end, open_muted, stars_of, start_monday }
import ../rules/yards { Day }

with test_tabs

const with_best = "6 garments, and rain in 45 seconds. Your best is 4,700."

test "choosing a day shows its yard, and its clock waits for Start" {
  tab = open_tab("/")
  choose_day(tab, "Friday")
  expect tab.texts(css(".forecast p")) == ["13 garments, and rain in 42 seconds."]
  expect tab.count(css(".garment")) == 13 and tab.count(css(".sail")) == 3
  wait(2s)
  tab.click("Start")
  expect dashboard(tab) == ["42.0 s", "13", "0", "Breeze"]
}

test "a best run outlasts a worse one and a reload" {
  tab = start_monday()
  flip_to_the_end(tab)
  expect tab.is_visible("New best")
  wait(2s)
  tab.click("Try again")
  wait(8s)
  flip_to_the_end(tab)
  expect not tab.is_visible("New best")

  wait(2s)
  tab.click("All days")
  expect tab.texts(css(".forecast p")) == [with_best]
  tab.reload()
  expect tab.texts(css(".forecast p")) == [with_best]
  expect stars_of(tab, "Monday") == 3 == tab.count(css(".earned"))
}

test "two tabs that play at once keep the better run" {
  slow = start_monday()
  quick = start_monday()
  flip_to_the_end(quick)
  flip_to_the_end(slow)
  slow.reload()
  expect slow.texts(css(".forecast p")) == [with_best]
}

test "the game goes on if its storage is damaged or full" {
  tab = open_muted()
  tab.store(:local, "bests", "not JSON")
  tab.reload()
  tab.set_storage_full(each(false, true))
  tab.click("Start")
  flip_to_the_end(tab)
  wait(2s)
  tab.click("On to Tuesday")
  wait(1.05s)
  expect dashboard(tab)[0] == "44.0 s"
}

test "a best is kept for its own day, with the stars that that day's time gives" {
  set_time_limit(120s)
  tab = open_muted()
  choose_day(tab, "Wednesday")
  tab.click("Start")
  flip_to_the_end(tab)
  expect tab.texts(css(".goals .met"))[2] == "Cross in 19 s (you took 15.1 s)"

  tab.reload()
  expect stars_of(tab, "Wednesday") == 3 == tab.count(css(".earned"))
  choose_day(tab, "Wednesday")
  expect tab.texts(css(".forecast p"))
    == ["14 garments, and rain in 40 seconds. Your best is 5,490."]
}

test "a score has to beat the best to be a new one" {
  best = each(4999, 5000)
  tab = open_muted()
  tab.store(:local, "bests", `{"by_day":{"monday":{"stars":3,"points":` + "{best}" + `}}}`)
  tab.click("Start")
  flip_to_the_end(tab, squeeze: 800ms)
  expect tab.is_visible("Not a stitch dropped!") and tab.texts(css(".total dd")) == ["5,000"]
  expect tab.is_visible("New best") == (best == 4999)
}

test "the first screen's words don't lie over the wash on a small phone" {
  set_time_limit(120s)
  tab = open_blank_tab()
  tab.resize(375, 553)
  tab.visit("/")
  words = tab.bounding_box(css(".title"))
  expect not tab.bounding_boxes(css(".garment")).any(garment => garment.overlaps(words))
}

fn is_inside(inner: BoundingBox, outer: BoundingBox) -> Bool {
  // A box's edges can fall between pixels.
  inner.x >= outer.x - 0.5
    and inner.y >= outer.y - 0.5
    and inner.x + inner.width <= outer.x + outer.width + 0.5
    and inner.y + inner.height <= outer.y + outer.height + 0.5
}

const words_and_panels = "h1, .title p, .paper"

fn is_yard_covered(tab: BrowserTab) -> Bool {
  shapes = tab.bounding_boxes(css("polyline.rope, .garment, .sail, .hero"))
  tab.bounding_boxes(css(words_and_panels)).any(cover => shapes.any(shape => cover.overlaps(shape)))
}

test "on each day's first screen, nothing covers the line, the wash, the hero or a tab" {
  set_time_limit(120s)
  (width, height) = each(
    (360, 640),
    (375, 553),
    (667, 375),
    (1366, 640),
    (390, 844),
    (575, 553),
    (576, 512),
    (844, 390),
    (768, 1024),
    (1280, 511),
    (1920, 1080),
  )

  window = BoundingBox { x: 0.0, y: 0.0, width: F64(width), height: F64(height) }
  tab = open_blank_tab()
  tab.resize(width, height)
  tab.set_frame_rate(10)

  // A best makes the card taller.
  names = Day.all.map(day => "{day.name}") + ["street 9999"]
  bests = names.map(name => `"` + name + `":{"stars":3,"points":22490}`)
  tab.store(:local, "street", "9999")
  tab.store(:local, "bests", `{"by_day":{` + bests.join(",") + `}}`)
  tab.visit("/")
  for day in playing.week {
    choose_day(tab, day)
    if day == "Saturday" {
      tab.type("Street number", "abc")
      expect tab.has_text(css(".forecast p"), "Your best is 22,490.")
      expect tab.is_visible("Each garment left hanging earns a second.")
      expect is_inside(tab.bounding_box(css(".earning")), tab.bounding_box(css(".lawn-card")))
    } else {
      expect not tab.is_visible("Each garment left hanging earns a second.")
    }

    covers = tab.bounding_boxes(css(words_and_panels))
    for i, cover in covers {
      expect is_inside(cover, window) and not covers[..i].any(other => other.overlaps(cover))
    }

    tabs = tab.bounding_boxes(role(:tab))
    expect tabs.size == 6 and not tab.overflows_horizontally(css("[role=tablist]"))
    expect not tab.overflows_horizontally(css(".lawn-card"))
    expect tabs.all(box => is_inside(box, tab.bounding_box(css(".lawn-card"))))

    // This is a whole round of the wind, which raises the sheets and bounces the line.
    for _ in 0..16 {
      wait(500ms)
      expect not is_yard_covered(tab)
    }

    expect is_inside(tab.bounding_box(css("polyline.rope")), window)
  }
}

test "nothing covers the yard on the way back from a race, even for a moment" {
  set_time_limit(120s)
  tab = start_monday()
  tab.resize(375, 553)
  if each(false, true) { flip_to_the_end(tab) } else { tab.press("p") }
  wait(2s)
  tab.click("All days")
  for _ in 0..5 {
    expect not is_yard_covered(tab)
    wait(200ms)
  }
}
