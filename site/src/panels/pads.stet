// Pads for two thumbs, on a touch screen.
import icons { Icon }
import ../controls { Control }

pub view Pads() {
  <div class="pads">
    <Pad control={:back} label="Lean left"><Icon name={icons.arrow_left}/></Pad>
    <Pad control={:forward} label="Lean right"><Icon name={icons.arrow_right}/></Pad>
    <Pad control={:squeeze} label="Open jaws">"Open"</Pad>
  </div>
}

// With a handler for moves, a pad hears its finger lift even after that has slid off it.
view Pad(control: Control, label: Str, children: view()) {
  <button
    class="plain pad {control.name}"
    aria-label={label}
    aria-pressed={controls.is_held(control)}
    tabindex="-1"
    on.pointerdown={controls.steer(:finger(event.id), control)}
    on.pointermove={}
    on.pointerup={controls.release(:finger(event.id))}
    on.pointercancel={controls.release(:finger(event.id))}
    on.contextmenu.prevent={}
  >
    children()
  </button>
}
