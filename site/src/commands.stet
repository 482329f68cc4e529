// The keyboard's shortcuts. The keys that steer are in controls.stet, since those are held.
import browser
import unicode
import widgets/shortcuts { Command }
import ./game
import ./sound

pub type Shortcut = pause | restart | mute

pub const listed: List<Command<Shortcut>> = [
  Command { id: Shortcut.pause, label: "Pause or resume", keys: "p" },
  Command { id: Shortcut.restart, label: "Start this day again", keys: "r" },
  Command { id: Shortcut.mute, label: "Sound on or off", keys: "m" },
]

// A key that types a letter of another script stands for the Latin letter in its place.
fn latin_key(event: KeyEvent) -> Text {
  is_foreign = event.key.chars.any(c => unicode.script(c) is not :latin | :common | :inherited)
  if is_foreign and event.code.strip_prefix("Key") is some(letter) {
    letter.lower_ascii()
  } else {
    event.key
  }
}

// Each shortcut is a single key, so there's nothing for a listener to remember.
fn shortcut_for(event: KeyEvent) -> Shortcut? {
  var listener = shortcuts.Listener()
  listener.press(KeyEvent { ..event, key: latin_key(event) }, listed)
}

pub fn press(event: KeyEvent) {
  if event.repeat { return }
  match shortcut_for(event) {
    some(:pause) => if game.phase == :paused { game.resume() } else { game.pause() }
    some(:restart) => game.start(game.choice)
    some(:mute) => sound.toggle()
    none => {}
  }
}

// A tip that's showing keeps Escape from the page's handlers, so this hears it on its way down. In
// a pause, the dialog hears it.
pub fn listen_for_escape() {
  window.on_keydown(event => {
    if event.key != "Escape" or event.shift_key or game.phase == :paused { return }
    event.prevent_default()
    if not event.repeat { game.pause() }
  }, capture: true)
}
