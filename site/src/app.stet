// Peg on the Line: flip a clothes peg to the far pole before the rain.
import ./controls
import ./game
import ./picture/scene { Scene }

fn key_down(event: KeyEvent) {
  if event.ctrl or event.meta or event.alt or game.phase != :playing { return }
  control = controls.control_for(event.code) else return
  event.prevent_default()
  controls.press(event.code, control)
}

view Page() {
  <main class="light" on.keydown={key_down(event)} on.keyup={controls.release(event.code)}>
    <Scene crossing={game.crossing} frame={game.frame}/>
    if game.phase != :playing {
      <button class="primary" autofocus on.click={game.start()}>"Start"</button>
    }
  </main>
}
