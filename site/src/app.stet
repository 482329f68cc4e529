// Peg on the Line: flip a clothes peg to the far pole before the rain.
import ./game
import ./keyboard
import ./panels/closing { ClosingCard }
import ./panels/coach { Coach }
import ./panels/dashboard { Dashboard }
import ./panels/pads { Pads }
import ./panels/pause { PauseDialog, Toolbar }
import ./panels/welcome { Welcome }
import ./picture/scene { Scene }
import ./rules/run { Run }
import ./rules/wash { Wash }
import ./sound { Speaker, WebAudio }

with Speaker = WebAudio {}

// Nothing on the page can knock a peg loose or make a garment slip, except by a tick of the race.
claim never uses Wash.knock except [Run.tick]
claim never uses Wash.strain except [Run.tick]

// Every sound goes through the one function that heeds Mute.
claim never uses Speaker except [sound.play]
claim never uses sound.synthesize except [sound.play]

view Page() {
  <main class="light" on.mount={keyboard.listen()} on.keydown={keyboard.key_down(event)}>
    <Scene outing={game.outing} frame={game.frame} course={game.course}/>
    match game.phase {
      :choosing => <Welcome/>
      :playing => {
        <Dashboard outing={game.outing}/>
        <Coach crossing={game.crossing}/>
        <Pads/>
      }
      :paused => {
        <Dashboard outing={game.outing}/>
        <PauseDialog/>
      }
      :closing => <ClosingCard outing={game.outing}/>
    }
    <Toolbar/>
  </main>
}
