// Peg on the Line: flip a clothes peg to the far pole before the rain.
import ./commands
import ./controls
import ./game
import ./panels/closing { ClosingCard }
import ./panels/coach { Coach }
import ./panels/dashboard { Dashboard }
import ./panels/pads { Pads }
import ./panels/pause { PauseDialog, Toolbar }
import ./panels/welcome { Welcome }
import ./picture/scene { Scene }
import ./rules/run { Run }
import ./rules/wash { Wash }
import ./sound { Speaker, WebAudio }

with Speaker = WebAudio {}

// Nothing on the page can knock a peg loose or make a garment slip, except by a tick of the race.
claim never uses Wash.knock except [Run.tick]
claim never uses Wash.strain except [Run.tick]

// Every sound goes through the one function that heeds Mute.
claim never uses Speaker except [sound.play]
claim never uses sound.synthesize except [sound.play]

fn key_down(event: KeyEvent) {
  if event.in_text_field { return }
  commands.press(event)
  if event.ctrl or event.meta or event.alt { return }
  control = controls.control_for(event.code) else return
  is_taken = game.takes_controls or controls.is_down(event.code)
  if is_taken or control != :squeeze { game.note_playing_key() }
  if not is_taken { return }
  event.prevent_default()
  controls.press(event.code, control)
}

// Space presses a button as it comes up, which it mustn't do if it went down as a squeeze.
fn key_up(event: KeyEvent) {
  if not controls.is_down(event.code) { return }
  event.prevent_default()
  game.note_playing_key()
  controls.release(event.code)
}

view Page() {
  <main
    class="light"
    on.mount={commands.listen_for_escape()}
    on.keydown={key_down(event)}
    on.keyup={key_up(event)}
  >
    <Scene outing={game.outing} frame={game.frame} course={game.course}/>
    match game.phase {
      :choosing => <Welcome/>
      :playing => {
        <Dashboard outing={game.outing}/>
        <Coach crossing={game.crossing}/>
        <Pads/>
      }
      :paused => {
        <Dashboard outing={game.outing}/>
        <PauseDialog/>
      }
      :closing => <ClosingCard outing={game.outing}/>
    }
    <Toolbar/>
  </main>
}
