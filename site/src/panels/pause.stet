// The buttons in the corner, and the dialog that holds a run still.
import icons { Icon }
import widgets/dialog
import widgets/shortcuts
import widgets/tooltips
import ../game
import ../keyboard
import ../sound
import ./tap_button { TapButton }
import ./welcome { Moves }

pub view Toolbar() {
  <div class="tools paper" class.racing={game.is_racing}>
    if game.is_racing {
      <TapButton
        class="ghost icon"
        aria-label="Restart"
        data-tip="Restart"
        data-tip-keys="R"
        on.press={game.start(game.choice)}
      >
        <Icon name={icons.rotate_ccw}/>
      </TapButton>
      <TapButton
        class="ghost icon"
        aria-label="Pause"
        data-tip="Pause"
        data-tip-keys="P"
        on.press={game.pause()}
      >
        <Icon name={icons.pause}/>
      </TapButton>
    }
    <TapButton
      class="ghost icon"
      aria-label="Mute"
      aria-pressed={sound.is_muted}
      data-tip="Mute"
      data-tip-keys="M"
      on.press={sound.toggle()}
    >
      <Icon name={if sound.is_muted { icons.volume_x } else { icons.volume_2 }}/>
    </TapButton>
  </div>
  <tooltips.Tooltips/>
}

pub view PauseDialog() {
  <dialog.Dialog
    aria-label="Paused"
    class="paper stack"
    on.close={game.resume()}
    on.keydown={keyboard.key_down_in_pause(event)}
  >
    <h2>"The rain can wait"</h2>
    <Moves/>
    <p>"A shirt or a pair of jeans that’s left on one peg comes down two seconds later."</p>
    <shortcuts.Sheet commands={keyboard.commands} class="wide-only"/>
    <div class="row">
      <TapButton class="primary" autofocus on.press={game.resume()}>"Resume"</TapButton>
      <TapButton on.press={game.choose(game.choice)}>"All days"</TapButton>
    </div>
  </dialog.Dialog>
}
