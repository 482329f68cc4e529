// Which part of the yard is on the screen.
import ./rules/line { grass_height }
import ./rules/plane { Point }
import ./rules/run { Run }

// How quickly the frame glides after the hero, which leaves it a fifth of a second behind.
const following_rate = 5.0

// The least sky that there is between the hero's middle and the dashboard.
const headroom = 75.0

// A sheet in a gust stays within this height above the poles' tops.
const sail_room = 200.0

// A garment that lies in the grass reaches this far down.
const fallen_depth = grass_height + 90.0

// Mute reaches this many pixels down the closing view.
const mute_height = 56.0

// The top speed at which the closing view pans on an upright phone.
const panning_speed = 360.0

pub data Frame { left: F64, top: F64, width: F64, height: F64 }
pub Frame is vector

pub fn Frame.middle_x(self) -> F64 { @left + @width / 2.0 }

pub fn Frame.shows(self, place: Point) -> Bool {
  @left < place.x < @left + @width and @top < place.y < @top + @height
}

// The window's size in pixels.
pub data Screen { width: F64, height: F64 }

fn Screen.aspect(self) -> F64 { @width / @height }

fn Screen.is_upright_phone(self) -> Bool { @width < 576.0 and @width < @height }

// The most room that the closing card takes at the bottom, in each of the style sheets' layouts.
fn Screen.card_height(self) -> F64 {
  if @width < 576.0 { 420.0 } else if @height < 512.0 { 195.0 } else { 300.0 }
}

// The room that the dashboard takes at the top.
fn Screen.dashboard_height(self) -> F64 {
  if @height < 512.0 { 64.0 } else { 104.0 }
}

// The room that the first screen's title and its sentence take at the top. See welcome.css.
fn Screen.title_height(self) -> F64 {
  letters = min(0.1 * @width, 0.1 * @height).clamp(32.0, 88.0)
  sentence = if @height < 512.0 { 0.0 } else if @width < 576.0 { 50.0 } else { 35.0 }
  0.04 * @height + 1.15 * letters + sentence
}

// The room that the choice of days takes at the bottom. Its words wrap more as it gets narrower.
fn Screen.days_height(self) -> F64 {
  if @height < 512.0 and @width >= 576.0 { return 0.03 * @height + 165.0 }
  0.03 * @height + if @width < 375.0 { 350.0 } else if @width < 576.0 { 310.0 } else { 265.0 }
}

// Both poles, with sky above and lawn below for a card.
fn whole_yard(crossing: Run, screen: Screen) -> Frame {
  length = crossing.line.length()
  grass_share = (1.0 - screen.card_height() / screen.height).clamp(0.25, 0.6)
  height = max((length + 360.0) / screen.aspect(), 860.0 / grass_share)
  width = height * screen.aspect()
  Frame { left: (length - width) / 2.0, top: grass_height - height * grass_share, width, height }
}

// The yard, above the closing card.
pub fn closing_view(crossing: Run, screen: Screen) -> Frame {
  whole = whole_yard(crossing, screen)
  if screen.is_upright_phone() { return panning(crossing, screen, whole) }

  // A screen with sky to spare gives some up, so that the card is clear of a fallen coat.
  if screen.width < 576.0 or screen.height < 512.0 { return whole }
  clear_of_card = fallen_depth - whole.height * (1.0 - screen.card_height() / screen.height)
  Frame { ..whole, top: max(whole.top, clear_of_card) }
}

// An upright phone would show the whole yard as a strip. So this comes over twice as close, and
// pans to and fro from where the peg got to.
fn panning(crossing: Run, screen: Screen, whole: Frame) -> Frame {
  // All but the tallest phones have a tighter card. See closing.css.
  card_height = if screen.height < 832.0 { 285.0 } else { screen.card_height() }
  room = max(screen.height - card_height, 0.25 * screen.height)

  // A low window comes only as close as it can with the line still in sight, below Mute.
  closest = max(room - mute_height, room / 2.0) / fallen_depth
  scale = min(max(2.05 * screen.width / whole.width, 0.3), closest)
  (top, width, height) = (fallen_depth - room / scale, screen.width / scale, screen.height / scale)

  // A short garden may fit as it is, which leaves nothing to pan over.
  travel = crossing.line.length() + 360.0 - width
  if travel <= 0.0 {
    return Frame { left: travel / 2.0 - 180.0, top, width, height }
  }

  start = (2.0 * crossing.furthest_x / crossing.line.length() - 1.0).acos()
  turn = start + crossing.seconds_adrift() * 2.0 * panning_speed / travel
  Frame { left: travel * (1.0 + turn.cos()) / 2.0 - 180.0, top, width, height }
}

// The whole yard, moved and shrunk as far as it takes to fit between the title and the days.
pub fn under_title(crossing: Run, screen: Screen) -> Frame {
  whole = whole_yard(crossing, screen)
  sky_share = screen.title_height() / screen.height
  yard_share = max(1.0 - sky_share - screen.days_height() / screen.height, 0.1)
  height = max(whole.height, (sail_room + grass_height) / yard_share)
  width = height * screen.aspect()
  clear_of_days = grass_height - (sky_share + yard_share) * height
  clear_of_title = -sail_room - sky_share * height
  top = whole.top.clamp(clear_of_days, clear_of_title)
  Frame { left: whole.middle_x() - width / 2.0, top, width, height }
}

// The hero and the way ahead. The frame grows upward to keep a high throw in sight.
pub fn close_up(crossing: Run, screen: Screen) -> Frame {
  (middle, aspect) = (crossing.hero.middle(), screen.aspect())

  // An upright screen keeps a share of its height for the pads.
  bottom = if aspect < 1.0 { grass_height } else { grass_height + 60.0 }
  pads_share = if aspect < 1.0 { 0.26 } else { 0.0 }
  clear_share = 1.0 - pads_share - min(screen.dashboard_height() / screen.height, 0.25)

  // The frame lags, so it makes room for where a rising hero will be by the time it catches up.
  top = middle.y + min(crossing.hero.velocity.y, 0.0) / following_rate - headroom
  height = max(max(770.0, 640.0 / aspect), (bottom - top) / clear_share)
  width = height * aspect
  lead = if aspect < 1.0 { 0.2 } else { 0.3 }
  Frame { left: middle.x - lead * width, top: bottom - (1.0 - pads_share) * height, width, height }
}

// The frame after it has followed the hero for this long.
pub fn Frame.following(self, crossing: Run, screen: Screen, seconds: F64) -> Frame {
  @glided(close_up(crossing, screen), following_rate, seconds)
}

// Moves toward the goal by the same amount each second, whatever the frame rate.
pub fn Frame.glided(self, goal: Frame, rate: F64, seconds: F64) -> Frame {
  self + (goal - self) * (1.0 - (-rate * seconds).exp())
}
