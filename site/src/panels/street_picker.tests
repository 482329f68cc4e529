import test_tabs { BrowserTab, css, wait }
import ../playing { choose_day, dashboard, enter_street, numbers, open_saturday, stars_of }
import ../rules/gardens { gardens_of }

with test_tabs

fn title(tab: BrowserTab) -> Text { tab.texts(css(".forecast h2")).join("") }

// The picture has this street's first garden, with each garment in its place.
fn expect_street(tab: BrowserTab, number: Int) {
  laundry = gardens_of(number)[0].laundry
  expect tab.count(css(".garment")) == laundry.size
  for i, garment in laundry {
    selector = ".garment[data-index='{i}']"
    expect numbers(tab, selector, "transform")[0] == 40.0 * F64(garment.first_knot)
    expect tab.count(css("{selector} .{garment.kind.name}")) == 1
  }
}

test "a typed street is shown, and is the same after a reload and a restart" {
  number = each(7, 9999)
  tab = open_saturday()
  enter_street(tab, "{number}")
  expect title(tab) == "Street {number}" and tab.is_focused("Street number")
  expect_street(tab, number)

  tab.reload()
  choose_day(tab, "Saturday")
  expect title(tab) == "Street {number}" and tab.value("Street number") == "{number}"
  tab.click("Start")
  expect_street(tab, number)
  tab.press("r")
  expect_street(tab, number)
}

test "Start plays the street that has been typed, without an Enter" {
  tab = open_saturday()
  tab.type("Street number", "8")
  if each(false, true) { choose_day(tab, "Saturday") }
  tab.click("Start")
  expect_street(tab, 8)
}

test "anything but a street's number gets a message, and leaves the street as it was" {
  tab = open_saturday()
  enter_street(tab, "7")
  expect not tab.has_text(css(".picker"), "9999")
  enter_street(tab, each("0", "10000", "2.5", "abc", ""))
  expect tab.texts(css(".picker [role=alert]")) == ["Type a whole number from 1 to 9999."]
  expect title(tab) == "Street 7"

  tab.reload()
  choose_day(tab, "Saturday")
  expect title(tab) == "Street 7"
}

test "10000 doesn't choose the streets that it passes on the way" {
  tab = open_saturday()
  enter_street(tab, "7")
  for typed in ["1", "10", "100", "1000", "10000"] { tab.type("Street number", typed) }
  tab.press("enter")
  expect title(tab) == "Street 7"
}

test "a letter that's typed in the field isn't a shortcut" {
  tab = open_saturday()
  tab.press_in("Street number", each("r", "p", "m"))
  expect tab.is_visible("Start") and dashboard(tab).is_empty()
  expect tab.attribute("Mute", "aria-pressed") == "true"
}

test "Another street chooses a different one, which is remembered, and clears the message" {
  tab = open_saturday()
  var seen = Set.of([title(tab)])
  for _ in 0..5 {
    enter_street(tab, "abc")
    tab.click("Another street")
    expect not seen.has(title(tab)) and title(tab) == "Street {tab.value("Street number")}"
    expect not tab.has_text(css(".picker"), "9999")
    seen.add(title(tab))
  }

  chosen = title(tab)
  tab.reload()
  choose_day(tab, "Saturday")
  expect title(tab) == chosen
}

test "each street shows its own best and stars, beside a week's that were saved before Saturday" {
  tab = open_saturday()
  week = `"monday":{"points":4700,"stars":3},"friday":{"points":4900,"stars":1}`
  tab.store(:local, "bests", `{"by_day":{` + week + `,"street 7":{"points":15000,"stars":2}}}`)
  enter_street(tab, "7")
  expect tab.has_text(css(".forecast p"), "Your best is 15,000.")
  expect ["Monday", "Tuesday", "Friday", "Saturday"].map(day => stars_of(tab, day)) == [3, 0, 1, 2]

  enter_street(tab, "8")
  expect not tab.has_text(css(".forecast"), "Your best")
  expect stars_of(tab, "Saturday") == 0
  choose_day(tab, "Friday")
  expect tab.has_text(css(".forecast p"), "Your best is 4,900.")
}

test "a saved choice that's no street gives street 1, and a full storage still lets one be chosen" {
  tab = open_saturday()
  tab.store(:local, "street", each("0", "10000", "2.5", "not JSON"))
  tab.reload()
  choose_day(tab, "Saturday")
  expect title(tab) == "Street 1"
  tab.set_storage_full(true)
  enter_street(tab, "8")
  expect title(tab) == "Street 8"
}

test "another tab's choice doesn't change the street that's being played" {
  (playing, other) = (open_saturday(), open_saturday())
  enter_street(playing, "7")
  playing.click("Start")
  enter_street(other, "8")
  wait(1s)
  playing.press("r")
  expect_street(playing, 7)
}
