// What the player is holding down.
import ./rules/hero { Controls, Lean }

pub type Control = back | forward | squeeze

// Keys go by their place on the keyboard, so A, W and D work in any layout.
pub table control_for(code: Str) -> Control? {
  "ArrowLeft" or "KeyA"          => :back
  "ArrowRight" or "KeyD"         => :forward
  "Space" or "ArrowUp" or "KeyW" => :squeeze
  else                           => none
}

// Each key or finger that's down, oldest first, since two of them can hold the same control.
var held = List<(Text, Control)>()

// A tap can be over before the next frame, and still has to count.
var has_unread_squeeze = false

pub fn press(source: Str, control: Control) {
  if is_down(source) { return }
  @held.push((source, control))
  if control == :squeeze { @has_unread_squeeze = true }
}

pub fn release(source: Str) { @held.retain(((other, _)) => other != source) }

pub fn release_all() {
  @held.clear()
  @has_unread_squeeze = false
}

pub fn is_down(source: Str) -> Bool { @held.any(((other, _)) => other == source) }
pub fn is_held(control: Control) -> Bool { @held.any(((_, other)) => other == control) }

// If both leans are held, the newer one wins.
pub live lean: Lean = match @held.last_where(((_, control)) => control != :squeeze) {
  some((_, :back)) => :back
  some(_) => :forward
  none => :upright
}

pub fn read_for_tick() -> Controls {
  is_squeezing = @has_unread_squeeze or is_held(:squeeze)
  @has_unread_squeeze = false
  Controls { lean: @lean, is_squeezing }
}
