// Which of the three buttons are held, by keys or by fingers.
import ./rules/control { Steering }

pub type Button = left | right | crouch

// Each key or finger has its own entry, so that lifting one doesn't release another's button.
var held = Map<Text, Button>()

pub fn is_held(button: Button) -> Bool { @held.any((_, other) => other == button) }

pub fn steering() -> Steering {
  match (is_held(:left), is_held(:right)) {
    (true, false) => :left
    (false, true) => :right
    else => :straight
  }
}

// These go by a key's place, so A, S and D work on any layout.
pub table button_for(key_code: Str) -> Button? {
  "ArrowLeft" or "KeyA"            => Button.left
  "ArrowRight" or "KeyD"           => Button.right
  "Space" or "ArrowDown" or "KeyS" => Button.crouch
  else                             => none
}

pub fn hold(source: Str, button: Button) { @held[source] = button }
pub fn release(source: Str) { _ = @held.swap_remove(source) }
pub fn release_all() { @held = Map() }

// A key that's still held from the last screen would press this one's button, or close its dialog.
pub fn ignore_held_key(event: KeyEvent) {
  if event.repeat and event.key is " " | "Enter" | "Escape" { event.prevent_default() }
}
