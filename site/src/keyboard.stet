// What each key does. A key that the game doesn't take is left to the browser, where Enter or Space
// presses the button that has the focus.
import browser
import unicode
import widgets/shortcuts { Command }
import ./controls { Control, Source }
import ./game
import ./sound

// The keys that steer go by their place on the keyboard, so A, W and D work in any layout.
table control_at(code: Str) -> Control? {
  "ArrowLeft" or "KeyA"          => :back
  "ArrowRight" or "KeyD"         => :forward
  "Space" or "ArrowUp" or "KeyW" => :squeeze
  else                           => none
}

fn control_for(event: KeyEvent) -> Control? {
  if event.ctrl or event.meta or event.alt { none } else { control_at(event.code) }
}

// The game takes those keys in a race, and while fingers may still be playing one that has ended.
// Space presses no button meanwhile. Between gardens that would start the clock, so there the game
// goes on taking them until they've been left alone for a second.
live takes_controls = game.phase == :playing
  or game.is_arriving
  or (game.outing.is_between_gardens() and @are_keys_playing)

// Space itself is left out, or it could never press a button.
live are_keys_playing = controls.is_any_key_down(except: "Space") or controls.quiet_seconds < 1.0

// This hears each key that goes down on the page, unless the pause dialog is open.
pub fn key_down(event: KeyEvent) {
  if event.in_text_field { return }
  run_shortcut(event)
  control = control_for(event) else return
  key = Source.key(event.code)
  if not @takes_controls and not controls.is_steering(key) { return }
  event.prevent_default()
  controls.note_play()
  controls.steer(key, control)
}

// A key that's still held from the race mustn't press Resume, or close the dialog.
pub fn key_down_in_pause(event: KeyEvent) {
  if event.repeat and event.key is " " | "Escape" { event.prevent_default() }
  run_shortcut(event)
}

// A dialog keeps keys from the page's handlers, and a tip that's showing keeps Escape. So these
// listeners hear every key before anything else does.
pub fn listen() {
  window.on_keydown(event => any_key_down(event), capture: true)
  window.on_keyup(event => any_key_up(event), capture: true)
}

fn any_key_down(event: KeyboardEvent) {
  pressed = KeyEvent {
    code: event.code,
    ctrl: event.ctrl_key,
    meta: event.meta_key,
    alt: event.alt_key,
  }

  if control_for(pressed) is some(control) { controls.note_down(:key(event.code), control) }

  // In a pause, Escape closes the dialog, which resumes.
  if event.key == "Escape" and not event.shift_key and game.phase != :paused {
    event.prevent_default()
    if not event.repeat { game.pause() }
  }
}

// Space presses a button as it comes up, which it mustn't do if it went down as a squeeze, or if
// other keys have started to play since.
fn any_key_up(event: KeyboardEvent) {
  (key, is_space) = (Source.key(event.code), event.code == "Space")
  is_taken = controls.is_steering(key) or (is_space and @takes_controls)
  if is_taken { event.prevent_default() }

  // Any other key that could steer has been playing for as long as it was down.
  if is_taken or (not is_space and controls.is_down(key)) { controls.note_play() }
  controls.release(key)
}

pub type Shortcut = pause | restart | mute

pub const commands: List<Command<Shortcut>> = [
  Command { id: Shortcut.pause, label: "Pause or resume", keys: "p" },
  Command { id: Shortcut.restart, label: "Start this day again", keys: "r" },
  Command { id: Shortcut.mute, label: "Sound on or off", keys: "m" },
]

fn run_shortcut(event: KeyEvent) {
  if event.repeat { return }
  match shortcut_for(event) {
    some(:pause) => if game.phase == :paused { game.resume() } else { game.pause() }
    some(:restart) => game.start(game.choice)
    some(:mute) => sound.toggle()
    none => {}
  }
}

// Each shortcut is a single key, so there's nothing for a listener to remember.
fn shortcut_for(event: KeyEvent) -> Shortcut? {
  var listener = shortcuts.Listener()
  listener.press(KeyEvent { ..event, key: latin_key(event) }, commands)
}

// A key that types a letter of another script stands for the Latin letter in its place.
fn latin_key(event: KeyEvent) -> Text {
  is_foreign = event.key.chars.any(c => unicode.script(c) is not :latin | :common | :inherited)
  if is_foreign and event.code.strip_prefix("Key") is some(letter) {
    letter.lower_ascii()
  } else {
    event.key
  }
}
