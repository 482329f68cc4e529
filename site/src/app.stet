// Peg on the Line: flip a clothes peg to the far pole before the rain.
import ./commands
import ./controls
import ./game
import ./panels/closing { ClosingCard }
import ./panels/coach { Coach }
import ./panels/dashboard { Dashboard }
import ./panels/pads { Pads }
import ./panels/pause { PauseDialog, Toolbar }
import ./panels/welcome { Welcome }
import ./picture/scene { Scene }
import ./rules/run { Run }
import ./rules/wash { Wash }
import ./sound { Speaker, WebAudio }

with Speaker = WebAudio {}

// Nothing on the page can knock a peg loose or make a garment slip, except by a tick of the race.
claim never uses Wash.knock except [Run.tick]
claim never uses Wash.strain except [Run.tick]

// Every sound goes through the one function that heeds Mute.
claim never uses Speaker except [sound.play]
claim never uses sound.synthesize except [sound.play]

fn key_down(event: KeyEvent) {
  if event.in_text_field { return }
  commands.press(event)
  if event.ctrl or event.meta or event.alt { return }
  control = controls.control_for(event.code) else return
  if not game.takes_controls and not controls.is_down(event.code) { return }
  event.prevent_default()
  game.note_playing_key()
  controls.press(event.code, control)
}

// Space presses a button as it comes up, which it mustn't do if it went down as a squeeze, or if
// other keys have started to play since.
fn key_up(event: KeyEvent) {
  is_stray_space = event.code == "Space" and game.takes_controls
  if not controls.is_down(event.code) and not is_stray_space { return }
  event.prevent_default()
  game.note_playing_key()
  controls.release(event.code)
}

view Page() {
  <main
    class="light"
    on.mount={
      commands.listen_for_escape()
      game.listen_for_held_keys()
    }
    on.keydown={key_down(event)}
    on.keyup={key_up(event)}
  >
    <Scene outing={game.outing} frame={game.frame} course={game.course}/>
    match game.phase {
      :choosing => <Welcome/>
      :playing => {
        <Dashboard outing={game.outing}/>
        <Coach crossing={game.crossing}/>
        <Pads/>
      }
      :paused => {
        <Dashboard outing={game.outing}/>
        <PauseDialog/>
      }
      :closing => <ClosingCard outing={game.outing}/>
    }
    <Toolbar/>
  </main>
}
