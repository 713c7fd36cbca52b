// Buttons for thumbs, which the style sheet shows only on a touch screen.
import icons { Icon }
import ./input { Button }

pub view TouchPads() {
  <div class="pads" on.contextmenu.prevent={}>
    <Pad button={:left} label="Carve left"><Icon name={icons.undo_2}/></Pad>
    <Pad button={:right} label="Carve right"><Icon name={icons.redo_2}/></Pad>
    <Pad button={:crouch} label="Hold to crouch">"Crouch"</Pad>
  </div>
}

// With a handler for moves, a pad hears its finger lift even if that has slid off it.
view Pad(button: Button, label: Str, children: view()) {
  <button
    class="pad panel pad-{button.name}"
    aria-label={label}
    aria-pressed={input.is_held(button)}
    on.pointerdown={input.hold("pointer {event.id}", button)}
    on.pointermove={}
    on.pointerup={input.release("pointer {event.id}")}
    on.pointercancel={input.release("pointer {event.id}")}
  >
    children()
  </button>
}
