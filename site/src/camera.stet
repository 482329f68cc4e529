// Which part of the yard is on the screen. An aspect is the screen's width over its height.
import ./rules/line { grass_height }
import ./rules/run { Run }

pub data Frame { left: F64, top: F64, width: F64, height: F64 }
pub Frame is vector

pub fn Frame.middle_x(self) -> F64 { @left + @width / 2.0 }

// Both poles, with sky above for a heading and lawn below for a card.
pub fn whole_yard(crossing: Run, aspect: F64) -> Frame {
  length = crossing.line.length()
  width = max(length + 360.0, 1460.0 * aspect)
  height = width / aspect
  grass_share = if aspect < 1.0 { 0.38 } else { 0.59 }
  Frame { left: (length - width) / 2.0, top: grass_height - height * grass_share, width, height }
}

// The hero and the way ahead. The frame grows upward to keep a high throw in sight.
pub fn close_up(crossing: Run, aspect: F64) -> Frame {
  middle = crossing.hero.middle()
  height = max(max(740.0, 700.0 - middle.y), 640.0 / aspect)
  width = height * aspect
  lawn = if aspect < 1.0 { 0.26 * height } else { 60.0 }
  lead = if aspect < 1.0 { 0.2 } else { 0.3 }
  Frame { left: middle.x - lead * width, top: grass_height + lawn - height, width, height }
}

// Moves toward the goal by the same amount each second, whatever the frame rate.
pub fn Frame.glided(self, goal: Frame, rate: F64, seconds: F64) -> Frame {
  self + (goal - self) * (1.0 - (-rate * seconds).exp())
}
