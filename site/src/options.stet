// The player's choices, which outlast a reload.
import json { Json }
import storage

data Choices { is_steered: Bool = false, has_sound: Bool = true }
Choices is Json

live choices = storage.slot("choices", Choices {})
pub live is_steered = @choices.value.is_steered
pub live has_sound = @choices.value.has_sound

pub view Options() {
  <div class="row options">
    <label>
      <input
        type="checkbox"
        role="switch"
        checked={@is_steered}
        on.change={@choices.change(it => it.is_steered = checked)}
      />
      "Steer for me"
    </label>
    <label>
      <input
        type="checkbox"
        role="switch"
        checked={@has_sound}
        on.change={@choices.change(it => it.has_sound = checked)}
      />
      "Sound"
    </label>
  </div>
}
