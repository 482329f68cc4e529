// Which part of the yard is on the screen.
import ./rules/line { grass_height }
import ./rules/plane { Point }
import ./rules/run { Run }
import ./screen { Screen, mute_height }

// How quickly the frame glides after the hero, which leaves it a fifth of a second behind.
const following_rate = 5.0

// How quickly it glides to the first screen's view, or to the closing view.
const gliding_rate = 2.2

// A view of the whole line shows this much past each pole.
const pole_margin = 180.0

// The whole yard's view has at least this much between its top and the grass.
const least_sky = 860.0

// The race's view is at least this large.
const close_up_width = 640.0
const close_up_height = 770.0

// The least sky that there is between the hero's middle and the dashboard.
const headroom = 75.0

// A sheet in a gust stays within this height above the poles' tops.
const sail_room = 200.0

// A garment that lies in the grass reaches this far down.
const fallen_depth = grass_height + 90.0

// The top speed at which the closing view pans on an upright phone.
const panning_speed = 360.0

// That view is this many times as large as the whole yard's, or this many pixels to a unit if
// that's larger.
const panning_zoom = 2.05
const least_panning_scale = 0.3

pub data Frame { left: F64, top: F64, width: F64, height: F64 }
pub Frame is vector

pub fn Frame.middle_x(self) -> F64 { @left + @width / 2.0 }

pub fn Frame.shows(self, place: Point) -> Bool {
  @left < place.x < @left + @width and @top < place.y < @top + @height
}

// Both poles, with sky above and lawn below for a full card.
fn whole_yard(crossing: Run, screen: Screen) -> Frame {
  length = crossing.line.length()

  // The grass starts this share of the way down the screen.
  grass_share = (1.0 - screen.full_card_height() / screen.height).clamp(0.25, 0.6)
  height = max((length + 2.0 * pole_margin) / screen.aspect(), least_sky / grass_share)
  width = height * screen.aspect()
  Frame { left: (length - width) / 2.0, top: grass_height - height * grass_share, width, height }
}

// The yard, above the closing card.
pub fn closing_view(crossing: Run, screen: Screen) -> Frame {
  whole = whole_yard(crossing, screen)
  if screen.is_upright_phone() { return panning(crossing, screen, whole) }

  // A screen with sky to spare gives some up, so that the card is clear of a fallen coat.
  if screen.is_narrow() or screen.is_low() { return whole }
  clear_of_card = fallen_depth - whole.height * (1.0 - screen.card_height() / screen.height)
  Frame { ..whole, top: max(whole.top, clear_of_card) }
}

// An upright phone would show the whole yard as a strip. So this comes over twice as close, and
// pans to and fro from where the peg got to.
fn panning(crossing: Run, screen: Screen, whole: Frame) -> Frame {
  room = max(screen.height - screen.card_height(), 0.25 * screen.height)

  // A low window comes only as close as it can with the line still in sight, below Mute.
  closest = max(room - mute_height, room / 2.0) / fallen_depth
  scale = min(max(panning_zoom * screen.width / whole.width, least_panning_scale), closest)
  (top, width, height) = (fallen_depth - room / scale, screen.width / scale, screen.height / scale)

  // A short garden may fit as it is, which leaves nothing to pan over.
  travel = crossing.line.length() + 2.0 * pole_margin - width
  if travel <= 0.0 {
    return Frame { left: travel / 2.0 - pole_margin, top, width, height }
  }

  start = (2.0 * crossing.furthest_x / crossing.line.length() - 1.0).acos()
  turn = start + crossing.seconds_adrift() * 2.0 * panning_speed / travel
  Frame { left: travel * (1.0 + turn.cos()) / 2.0 - pole_margin, top, width, height }
}

// The whole yard, moved and shrunk as far as it takes to fit between the title and the days.
pub fn under_title(crossing: Run, screen: Screen) -> Frame {
  whole = whole_yard(crossing, screen)
  sky_share = screen.title_height() / screen.height
  yard_share = max(1.0 - sky_share - screen.days_height() / screen.height, 0.1)
  height = max(whole.height, (sail_room + grass_height) / yard_share)
  width = height * screen.aspect()
  clear_of_days = grass_height - (sky_share + yard_share) * height
  clear_of_title = -sail_room - sky_share * height
  top = whole.top.clamp(clear_of_days, clear_of_title)
  Frame { left: whole.middle_x() - width / 2.0, top, width, height }
}

// The hero and the way ahead. The frame grows upward to keep a high throw in sight.
pub fn close_up(crossing: Run, screen: Screen) -> Frame {
  (middle, aspect) = (crossing.hero.middle(), screen.aspect())

  // An upright screen keeps a share of its height for the pads.
  bottom = if screen.is_upright() { grass_height } else { grass_height + 60.0 }
  pads_share = if screen.is_upright() { 0.26 } else { 0.0 }
  clear_share = 1.0 - pads_share - min(screen.dashboard_height() / screen.height, 0.25)

  // The frame lags, so it makes room for where a rising hero will be by the time it catches up.
  top = middle.y + min(crossing.hero.velocity.y, 0.0) / following_rate - headroom
  height = max(max(close_up_height, close_up_width / aspect), (bottom - top) / clear_share)
  width = height * aspect

  // The hero is left of the middle, so that most of the frame shows the way ahead.
  share_behind = if screen.is_upright() { 0.2 } else { 0.3 }
  Frame {
    left: middle.x - share_behind * width,
    top: bottom - (1.0 - pads_share) * height,
    width,
    height,
  }
}

// The frame after it has followed the hero for this long.
pub fn Frame.following(self, crossing: Run, screen: Screen, seconds: F64) -> Frame {
  @eased(close_up(crossing, screen), following_rate, seconds)
}

// The frame after it has glided toward another view for this long.
pub fn Frame.glided(self, goal: Frame, seconds: F64) -> Frame {
  @eased(goal, gliding_rate, seconds)
}

// Moves toward the goal by the same amount each second, whatever the frame rate.
fn Frame.eased(self, goal: Frame, rate: F64, seconds: F64) -> Frame {
  self + (goal - self) * (1.0 - (-rate * seconds).exp())
}
