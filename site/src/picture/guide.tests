import test_tabs { css, wait }
import ../playing { hero_x, hold, numbers, start_monday }

test "the ring is where the peg lands, and is red just when a peg will be knocked" with test_tabs {
  set_time_limit(120s)
  var warnings = 0
  for squeeze in [150ms, 300ms, 450ms, 600ms, 750ms] {
    tab = start_monday()
    tab.key_down("right")
    wait(300ms)
    hold(tab, "space", squeeze)
    promised_x = numbers(tab, ".landing", "transform")[0]
    warned = tab.count(css(".guide.knocks"))
    wait(700ms)
    expect hero_x(tab) == promised_x and tab.count(css(".loose")) == warned
    warnings += warned
    tab.close()
  }

  expect 0 < warnings < 5
}
