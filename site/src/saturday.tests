// Saturday, as it's played on the page.
import test_tabs { BrowserTab, css, wait }
import ./playing {
  choose_day, dashboard, finish_a_street, flip, flip_to_the_end, hero_x, numbers, open_muted,
  open_saturday, past_garden_1, place, stars_of,
}

with test_tabs

fn go_on(tab: BrowserTab) {
  wait(2s)
  tab.click("Next garden")
}

test "Saturday's tab shows street 1's first garden, and the dashboard gives its place" {
  tab = open_saturday()
  expect tab.texts(css(".forecast h2, .forecast p, .target"))
    == ["Street 1", "8 gardens, and rain in 60 seconds.", "Finish with 20 s to spare"]
  expect tab.count(css(".garment")) == 11 and tab.count(css(".sail")) == 0

  // The wind starts in the same place, however long the first screen has waited.
  wait(each(0s, 3s))
  tab.click("Start")
  expect dashboard(tab) == ["60.0 s", "11", "0", "Gust"] and place(tab) == ["Garden 1 of 8"]
  expect tab.texts(css(".target, .lull")) == ["Finish with 20 s to spare", "Lull in 2 s"]
}

test "Friday's win leads on to Saturday" {
  set_time_limit(120s)
  tab = open_muted()
  choose_day(tab, "Friday")
  tab.click("Start")
  expect place(tab).is_empty()
  flip_to_the_end(tab)
  wait(2s)
  tab.click("On to Saturday")
  expect dashboard(tab)[0] == "60.0 s" and place(tab) == ["Garden 1 of 8"]
}

test "between gardens the clock stands still, and the next starts the same after any wait" {
  set_time_limit(120s)
  tab = past_garden_1()
  wait(each(2s, 1m))
  expect tab.is_visible("Garden 1 of 8 crossed") and tab.count(css(".garment")) == 11
  expect tab.texts(css(".clock dt, .clock dd")) == ["Earned", "11 s", "Time left", "54.4 s"]
  expect tab.count(css(".rain")) == 0

  tab.click("Next garden")
  expect dashboard(tab) == ["54.4 s", "9", "0", "Breeze"] and place(tab) == ["Garden 2 of 8"]
  expect tab.texts(css(".lull")) == ["Lull in 1 s"]

  // The hero is in sight from the first frame.
  [left, _, width, _] = numbers(tab, ".scene", "viewBox") else panic("a viewBox has four numbers")
  expect hero_x(tab) == 80.0 and left < 80.0 < left + width
}

test "the rain ends a street with a score for the gardens crossed, which is saved" {
  set_time_limit(120s)
  tab = past_garden_1()
  go_on(tab)
  flip_to_the_end(tab)
  expect tab.texts(css(".count")) == ["You left 8 on the line and 1 in the grass."]
  go_on(tab)
  flip(tab, 300ms, 600ms)
  wait(55s)

  // Garden 3 has 11 garments, which count on the card but not in the score.
  expect tab.is_visible("The rain got there first") and tab.count(css(".rain")) == 1
  expect tab.texts(css(".count, .reach")) == [
    "You crossed 2 gardens of street 1, and left 30 on the line and 1 in the grass.",
    "The peg got 11% of the way along garden 3.",
  ]
  expect tab.texts(css(".points dt, .points dd"))
    == ["19 hanging in crossed gardens", "4,750", "New best", "4,750"]

  tab.reload()
  expect not tab.has_text(css(".forecast p"), "Your best")
  choose_day(tab, "Saturday")
  expect tab.texts(css(".forecast p")) == ["8 gardens, and rain in 60 seconds. Your best is 4,750."]
  expect tab.count(css(".earned")) == 0
}

test "a street that's rained on has no goals, and scores nothing until a garden is crossed" {
  set_time_limit(120s)
  tab = open_saturday()
  tab.click("Start")
  wait(62s)
  expect tab.texts(css(".count, .reach")) == [
    "You crossed 0 gardens of street 1, and left 11 on the line and 0 in the grass.",
    "The peg got 2% of the way along garden 1.",
  ]
  expect tab.count(css(".goals")) == 0 and tab.texts(css(".total dt, .total dd")) == ["Score", "0"]

  tab.click("Try again")
  flip_to_the_end(tab)
  go_on(tab)
  wait(62s)
  expect tab.texts(css(".count"))
    == ["You crossed 1 garden of street 1, and left 20 on the line and 0 in the grass."]
  expect tab.texts(css(".total dt, .total dd")) == ["New best", "2,750"]
  expect tab.stored(:local, "bests") == `{"by_day":{"street 1":{"points":2750,"stars":0}}}`
}

test "a restart in garden 4, or on the card after it, goes back to garden 1 and saves nothing" {
  set_time_limit(120s)
  tab = past_garden_1()
  for _ in 0..2 {
    go_on(tab)
    flip_to_the_end(tab)
  }

  go_on(tab)
  expect place(tab) == ["Garden 4 of 8"]
  if each(false, true) {
    flip_to_the_end(tab)
    expect tab.is_visible("Garden 4 of 8 crossed")
  }

  tab.press("r")
  expect dashboard(tab) == ["60.0 s", "11", "0", "Gust"] and place(tab) == ["Garden 1 of 8"]
  expect tab.stored(:local, "bests") is none
}

test "a street that's left between gardens saves nothing, and starts again from garden 1" {
  tab = past_garden_1()
  wait(2s)
  if each(false, true) {
    tab.click("Restart")
  } else {
    tab.click("All days")
    tab.click("Start")
  }

  expect dashboard(tab)[0] == "60.0 s" and place(tab) == ["Garden 1 of 8"]
  expect tab.stored(:local, "bests") is none
}

test "a finished street gets its score and its stars, and keeps them from a worse run" {
  set_time_limit(120s)
  tab = open_saturday()
  finish_a_street(tab)
  expect tab.is_visible("Home and dry!") and tab.count(css(".rain, .reach")) == 0
  expect tab.texts(css(".count"))
    == ["You crossed 8 gardens of street 134, and left 74 on the line and 4 in the grass."]
  expect tab.texts(css(".goals .met")) == ["Finish the street", "Leave 59 or more hanging"]
  expect tab.texts(css(".goals li:not(.met)")) == ["Have 20 s to spare (you had 2.6 s)"]
  expect tab.texts(css(".points dt, .points dd"))
    == ["74 hanging", "18,500", "2.6 s to spare", "260", "New best", "18,760"]

  tab.click("Try again")
  wait(62s)
  expect tab.texts(css(".total dt, .total dd")) == ["Score", "0"]
  tab.click("All days")
  expect tab.has_text(css(".forecast p"), "Your best is 18,760.")
  expect stars_of(tab, "Saturday") == 2 == tab.count(css(".earned"))
}
