// The choice of a street, on Saturday's first screen.
import ../game
import ../rules/gardens { last_street, read_street_number }

pub view StreetPicker() {
  var typed = "{game.street_number}"
  live is_refused = read_street_number(@typed) is none

  // This waits for Enter, or for the field to be left, so that 10000 doesn't pass through 1000.
  fn go() {
    if read_street_number(@typed) is some(number) { game.choose_street(number) }
  }

  fn go_anywhere() {
    game.choose_another_street()
    @typed = "{game.street_number}"
  }

  <div class="picker">
    <input
      aria-label="Street number"
      aria-describedby="street-range"
      aria-invalid={@is_refused}
      inputmode="numeric"
      enterkeyhint="go"
      autocomplete="off"
      value={edit @typed}
      on.change={go()}
    />
    <button on.click={go_anywhere()}>"Another street"</button>
    <div id="street-range" role="alert" class="danger">
      if @is_refused { "Type a whole number from 1 to {last_street}." }
    </div>
  </div>
}
