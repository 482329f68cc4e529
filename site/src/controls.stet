// What the player is holding down, on the keyboard or on the pads.
import ./rules/hero { Controls, Lean }

pub type Control = back | forward | squeeze
pub type Source = key(code: Text) | finger(id: Int)

// A key can be down and not steer, if the race never took it or has let it go.
data Press { source: Source, control: Control, is_steering: Bool }

// Each key or finger that's down, oldest first, since two of them can hold the same control.
var presses = List<Press>()

// A tap can be over before the next frame, and still has to count.
var has_unread_squeeze = false

// For how long the keys have been left alone. keyboard.stet says what counts as playing them.
pub var quiet_seconds = 0.0

pub fn note_play() { @quiet_seconds = 0.0 }
pub fn pass_time(seconds: F64) { @quiet_seconds += seconds }

pub fn note_down(source: Source, control: Control) {
  if not is_down(source) { @presses.push(Press { source, control, is_steering: false }) }
}

// It counts as the newest press, even if it was already down.
pub fn steer(source: Source, control: Control) {
  if is_steering(source) { return }
  release(source)
  @presses.push(Press { source, control, is_steering: true })
  if control == :squeeze { @has_unread_squeeze = true }
}

pub fn release(source: Source) { @presses.retain(press => press.source != source) }
pub fn release_all() { @presses.clear() }

// The keys stay down. Fingers are forgotten, since a pad that has gone never hears them lift.
pub fn stop_steering() {
  @presses.retain(press => press.source is :key(_))
  for edit press in @presses { press.is_steering = false }
  @has_unread_squeeze = false
}

pub fn is_down(source: Source) -> Bool { @presses.any(press => press.source == source) }

pub fn is_any_key_down(except: Str) -> Bool {
  @presses.any(press => press.source is :key(code) and code != except)
}

pub fn is_steering(source: Source) -> Bool {
  @presses.any(press => press.is_steering and press.source == source)
}

pub fn is_held(control: Control) -> Bool {
  @presses.any(press => press.is_steering and press.control == control)
}

// If both leans are held, the newer one wins.
live newest_lean = @presses.last_where(press => press.is_steering and press.control != :squeeze)

pub live lean: Lean = match @newest_lean?.control {
  some(:back) => :back
  some(_) => :forward
  none => :upright
}

pub fn read_for_tick() -> Controls {
  is_squeezing = @has_unread_squeeze or is_held(:squeeze)
  @has_unread_squeeze = false
  Controls { lean: @lean, is_squeezing }
}
