// Buttons for thumbs.
import browser
import icons { Icon }
import ./input { Button }
import ./rules/vector { Vector }

// The style sheet shows these only on a touch screen. A thumb that lifts from one makes no click,
// which would land on any menu that had come up over it.
pub view TouchPads() {
  <div class="pads" on.contextmenu.prevent={} on.touchend.prevent={}>
    <Pad button={:left} label="Carve left"><Icon name={icons.undo_2}/></Pad>
    <Pad button={:right} label="Carve right"><Icon name={icons.redo_2}/></Pad>
    <Pad button={:crouch} label="Hold to crouch">"Crouch"</Pad>
  </div>
}

// With a handler for moves, a pad hears its finger lift even if that has slid off it.
view Pad(button: Button, label: Str, children: view()) {
  <button
    class="pad panel pad-{button.name}"
    aria-label={label}
    aria-pressed={input.is_held(button)}
    on.pointerdown={input.hold("pointer {event.id}", button)}
    on.pointermove={}
    on.pointerup={input.release("pointer {event.id}")}
    on.pointercancel={input.release("pointer {event.id}")}
  >
    children()
  </button>
}

// A finger that strays more than this many pixels is sliding, and not tapping.
const tap_reach = 15.0

type Finger { id: Int, landed_at: Vector, has_tapped: Bool = false }

// A browser makes no click of a tap while another finger is down, so any button that can show with
// a thumb on a pad has to hear taps for itself. `on.press` is given the id of the pointer.
pub view TapButton(on.press: Int, children: view(), disabled: Bool = false, ...button) {
  var finger: Finger? = none

  // With `on.pointermove` the button would capture a mouse, and be clicked wherever that's let go.
  fn drop_sliding_finger(element: HTMLElement) {
    element.on_pointermove(move => {
      if @finger is some(finger) and finger.id == move.pointer_id {
        place = Vector(move.client_x, move.client_y)
        if place.distance_to(finger.landed_at) > tap_reach { @finger = none }
      }
    })
  }

  <button
    ...
    disabled={disabled}
    on.mount={drop_sliding_finger(element)}
    on.click={on.press(event.id)}
    on.pointerdown={
      if event.touch {
        @finger = Finger { id: event.id, landed_at: Vector(event.client_x, event.client_y) }
      }
    }
    on.pointerup={
      if edit @finger is some(finger) and finger.id == event.id {
        finger.has_tapped = 0.0 <= event.x <= event.width and 0.0 <= event.y <= event.height
      }
    }
    on.touchend={
      if @finger is some(finger) and finger.has_tapped and not disabled {
        // Otherwise a lone finger would also click, on whatever screen this brings up.
        event.prevent_default()
        on.press(finger.id)
        @finger = none
      }
    }
  >
    children()
  </button>
}
