// Ways for a page test to play the game, and to read the picture back.
import test_tabs { BrowserTab, css, open_blank_tab, open_tab, wait }

// The simulated browser has no sound, and a test that needs Chromium is much slower.
pub fn open_muted() -> BrowserTab {
  tab = open_tab("/")
  if tab.attribute("Mute", "aria-pressed") == "false" { tab.press("m") }
  tab
}

// The first screen's tabs, in order.
pub const week: List<Text> = ["Monday", "Tuesday", "Wednesday", "Thursday", "Friday", "Saturday"]

// A tab is found by its place, since its words change with the window's width.
pub fn day_selector(day: Str) -> Text {
  index = week.find(day) else panic("{day} has no tab")
  "[role=tab]:nth-child({index + 1})"
}

pub fn choose_day(tab: BrowserTab, day: Str) { tab.click(css(day_selector(day))) }

// The stars that a day's tab shows as earned.
pub fn stars_of(tab: BrowserTab, day: Str) -> Int { tab.count(css("{day_selector(day)} .earned")) }

pub fn start_monday() -> BrowserTab {
  tab = open_muted()
  tab.click("Start")
  tab
}

// Tuesday has a sheet. This plays it at ten frames a second, which is cheaper.
pub fn start_tuesday() -> BrowserTab {
  tab = open_muted()
  tab.set_frame_rate(10)
  choose_day(tab, "Tuesday")
  tab.click("Start")
  tab
}

pub fn open_saturday() -> BrowserTab {
  tab = open_muted()
  tab.set_frame_rate(10)
  choose_day(tab, "Saturday")
  tab
}

pub fn open_on_phone(width: Int, height: Int, day: Str) -> BrowserTab {
  tab = open_blank_tab()
  tab.add_touch_screen()
  tab.resize(width, height)
  tab.visit("/")
  tab.tap(css(day_selector(day)))
  tab
}

pub fn start_on_phone(width: Int, height: Int, day: Str = "Monday") -> BrowserTab {
  tab = open_on_phone(width, height, day)
  tab.tap("Start")
  tab
}

pub fn enter_street(tab: BrowserTab, typed: Str) {
  tab.type("Street number", typed)
  tab.press("enter")
}

// The numbers in an attribute, such as a transform or a list of points.
pub fn numbers(tab: BrowserTab, selector: Str, name: Str) -> List<F64> {
  text = tab.attribute(css(selector), name) else panic("{selector} has no {name}")
  spaced = text.replace("(", " ").replace(")", " ").replace(",", " ")
  spaced.split(' ').list().filter_map(word => word.to_float())
}

pub fn hero_x(tab: BrowserTab) -> F64 { numbers(tab, ".hero", "transform")[0] }
pub fn hero_y(tab: BrowserTab) -> F64 { numbers(tab, ".hero", "transform")[1] }
pub fn hero_degrees(tab: BrowserTab) -> F64 { numbers(tab, ".hero", "transform")[2] }
pub fn is_open(tab: BrowserTab) -> Bool { tab.count(css(".hero.open")) == 1 }

// Whether the origin of this shape is in the picture's frame.
pub fn is_in_frame(tab: BrowserTab, selector: Str) -> Bool {
  [left, top, width, height] = numbers(tab, ".scene", "viewBox") else return false
  place = numbers(tab, selector, "transform")
  left < place[0] < left + width and top < place[1] < top + height
}

pub fn rope_y(tab: BrowserTab, knot: Int) -> F64 {
  numbers(tab, "polyline.rope", "points")[2 * knot + 1]
}

// How far Monday's first shirt has slipped below its second peg.
pub fn shirt_slip(tab: BrowserTab) -> F64 {
  numbers(tab, ".garment[data-index='1']", "transform")[1] - rope_y(tab, 16)
}

pub fn hold(tab: BrowserTab, key: Str, time: Duration) {
  tab.key_down(key)
  wait(time)
  tab.key_up(key)
}

// Leans and squeezes, and returns while the peg is still in the air.
pub fn flip(tab: BrowserTab, lean: Duration, squeeze: Duration) {
  tab.key_down("right")
  wait(lean)
  hold(tab, "space", squeeze)
  tab.key_up("right")
}

fn is_aimed_at(tab: BrowserTab, x: F64) -> Bool {
  tab.count(css(".landing")) == 1 and numbers(tab, ".landing", "transform")[0].is_near(x, 8.0)
}

// Leans, and then squeezes until the ring reaches x.
pub fn dive_onto(tab: BrowserTab, x: F64) {
  wait(200ms)
  tab.key_down("space")
  wait(50ms)
  while not is_aimed_at(tab, x) and tab.count(css(".robin")) == 0 { wait(20ms) }
  tab.key_up("space")
}

// It takes two dives to get there from the start. This returns in the second, with → still down.
fn dive_onto_knot_13(tab: BrowserTab) {
  tab.key_down("right")
  dive_onto(tab, 320.0)
  wait(400ms)
  dive_onto(tab, 520.0)
}

// Tuesday's coat hangs from that knot.
pub fn dive_onto_coat(tab: BrowserTab) { dive_onto_knot_13(tab) }

// Monday's first shirt has its first peg there. This returns in the frame of the knock.
pub fn clip_first_shirt(tab: BrowserTab) {
  dive_onto_knot_13(tab)
  tab.key_up("right")
  while tab.count(css(".strain")) == 0 and tab.count(css(".closing")) == 0 { wait(5ms) }
}

// Fewer frames make a whole run cheap to play.
pub fn flip_to_the_end(tab: BrowserTab, squeeze: Duration = 600ms) {
  tab.set_frame_rate(10)
  while tab.count(css(".closing")) == 0 {
    flip(tab, 300ms, squeeze)
    wait(500ms)
  }
}

// Street 1's first garden has 11 garments, and its wind starts 3.75 s into the round. Its second
// has 9, and starts at 4.6 s.
pub fn past_garden_1() -> BrowserTab {
  tab = open_saturday()
  tab.click("Start")
  flip_to_the_end(tab)
  tab
}

// A search found this street, which is one of the few that a blind rhythm can finish.
pub fn finish_a_street(tab: BrowserTab) {
  enter_street(tab, "134")
  tab.click("Start")
  for place in 1..=8 {
    flip_to_the_end(tab, squeeze: 800ms)
    wait(2s)
    if place < 8 { tab.click("Next garden") }
  }

  expect tab.is_visible("Home and dry!")
}

// The time until the rain, the garments hanging and fallen, and the wind.
pub fn dashboard(tab: BrowserTab) -> List<Text> { tab.texts(css(".dashboard dd")) }

// The panels of a race on a touch screen are all in the window, and none overlaps another.
pub fn expect_panels_to_fit(tab: BrowserTab, width: Int, height: Int) {
  expect not tab.overflows_horizontally(css(".dashboard"))
  boxes = tab.bounding_boxes(css(".dashboard, .tools, .coach p, .pad"))
  expect boxes.size == 6
  for i, box in boxes {
    expect box.x >= 0.0 and box.x + box.width <= F64(width) and box.y + box.height <= F64(height)
    expect not boxes[..i].any(other => other.overlaps(box))
  }
}

// The garden's place in its street, if the dashboard gives one.
pub fn place(tab: BrowserTab) -> List<Text> { tab.texts(css(".dashboard .place")) }
