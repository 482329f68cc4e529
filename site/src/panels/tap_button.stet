// A button that takes a tap even while other fingers are down, when a browser sends no click.

pub view TapButton(on.press, children: view(), ...button) {
  var is_tapped = false

  // A finger's pointerup comes just before its touchend, unless it has been scrolling. Only the
  // touchend can stop a click from following, which would press the button again or land on
  // whatever has come up in its place.
  <button
    ...
    on.click={on.press()}
    on.pointerup={@is_tapped = event.touch and is_over_button(event)}
    on.touchend={
      if not @is_tapped { return }
      @is_tapped = false
      event.prevent_default()
      on.press()
    }
  >
    children()
  </button>
}

fn is_over_button(event: PointerEvent) -> Bool {
  0.0 <= event.x <= event.width and 0.0 <= event.y <= event.height
}
