// The window, and the room that the style sheets' panels take in it. The camera keeps the yard
// clear of those, so a change to a panel's size needs a change here. All figures are in pixels.

// The style sheets change their layout at these sizes, which they give as 36rem, 32rem and 52rem.
const narrow_below = 576.0
const low_below = 512.0
const tall_from = 832.0

// The choice of days wraps onto more lines below this width, though its layout is the same.
const cramped_below = 375.0

// Mute reaches this far down the closing view.
pub const mute_height = 56.0

pub data Screen { width: F64, height: F64 }

pub fn Screen.aspect(self) -> F64 { @width / @height }

pub fn Screen.is_narrow(self) -> Bool { @width < narrow_below }
pub fn Screen.is_low(self) -> Bool { @height < low_below }
pub fn Screen.is_upright(self) -> Bool { @width < @height }
pub fn Screen.is_upright_phone(self) -> Bool { @is_narrow() and @is_upright() }

// The most room that the closing card takes at the bottom, in each of closing.css's layouts. On a
// narrow screen that isn't tall, the card is drawn tighter.
pub fn Screen.card_height(self) -> F64 {
  if @is_narrow() and @height < tall_from { 285.0 } else { @full_card_height() }
}

// The room that the card would take if it were never tightened.
pub fn Screen.full_card_height(self) -> F64 {
  if @is_narrow() { 420.0 } else if @is_low() { 195.0 } else { 300.0 }
}

// The room that the dashboard takes at the top. See dashboard.css.
pub fn Screen.dashboard_height(self) -> F64 {
  if @is_low() { 64.0 } else { 104.0 }
}

// The room that the first screen's title and its sentence take at the top. See welcome.css.
pub fn Screen.title_height(self) -> F64 {
  margin = 0.04 * @height
  font_size = min(0.1 * @width, 0.1 * @height).clamp(32.0, 88.0)
  heading = 1.15 * font_size
  sentence = if @is_low() { 0.0 } else if @is_narrow() { 50.0 } else { 35.0 }
  margin + heading + sentence
}

// The room that the choice of days takes at the bottom. Its words wrap more as it gets narrower.
pub fn Screen.days_height(self) -> F64 {
  margin = 0.03 * @height
  if @width < cramped_below { return margin + 350.0 }
  margin + if @is_narrow() { 310.0 } else if @is_low() { 165.0 } else { 265.0 }
}
