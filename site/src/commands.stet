// The keyboard's shortcuts. The keys that steer are in controls.stet, since those are held.
import widgets/shortcuts { Command }
import ./game

pub type Shortcut = pause | restart

pub live listed: List<Command<Shortcut>> = [
  Command { id: Shortcut.pause, label: "Pause or resume", keys: "p" },
  Command { id: Shortcut.restart, label: "Start this day again", keys: "r" },
]

var listener = shortcuts.Listener()

pub fn press(event: KeyEvent) {
  if event.repeat { return }
  match @listener.press(event, @listed) {
    some(:pause) => if game.phase == :paused { game.resume() } else { game.pause() }
    some(:restart) => game.start(game.day)
    none => {}
  }
}
