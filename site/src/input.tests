// What the keys do, on each screen.
import test_tabs { css, wait }
import ./helpers { open_plaza, past_aging, past_countdown, save_of, saved_in }
import ./rules/samples { coached_history }

with test_tabs

// Returns a tape with each stretch of the same letter written once.
fn moves_on(tape: Str) -> Text {
  var moves = ""
  for i, letter in tape.bytes {
    if i == 0 or tape[i - 1] != letter { moves.push(letter) }
  }

  moves
}

test "the keys that are held are what's recorded, and a pause lets go of them" {
  set_time_limit(120s)
  tab = open_plaza()
  tab.click("Skate 1970")
  wait(past_countdown)
  for key in ["left", "space", "s", "d"] {
    tab.key_down(key)
    wait(200ms)
  }

  for key in ["space", "left"] {
    tab.key_up(key)
    wait(200ms)
  }

  tab.click("Pause")
  tab.click("Resume")
  wait(200ms)
  tab.press("p")
  tab.click("End the run here")
  expect saved_in(tab).tapes.map(tape => moves_on(tape)) == ["SLlsrS"]
}

test "a pause lasts even if Escape is held long enough to repeat" {
  set_time_limit(120s)
  tab = open_plaza()
  tab.click("Skate 1970")
  tab.key_down("escape")
  tab.key_repeat("escape")
  tab.key_up("escape")
  expect tab.is_visible("Paused")
  tab.press("escape")
  expect not tab.is_visible("Paused")
}

test "a key that's still held from one screen does nothing on the next" {
  set_time_limit(6m)
  key = each("space", "enter")
  (before, last): (List<Text>, Text) = each(
    (["Skate 1975"], "Pause"),
    (["Skate 1975", "Pause"], "End the run here"),
    (["See the map"], "Watch 1970"),
    (["See the map", "Watch 1970"], "Back to the map"),
  )
  tab = open_plaza(save: save_of(coached_history(1)))
  for target in before {
    if target == "Pause" { wait(past_countdown) }
    tab.click(target)
  }

  // Enter presses a button as it goes down, and Space only as it comes up.
  tab.focus(last)
  tab.key_down(key)
  if key == "space" { tab.click(last) }
  if last == "End the run here" { wait(past_aging) }
  buttons = tab.texts(css("button"))
  tab.key_repeat(key)
  tab.key_up(key)
  expect tab.texts(css("button")) == buttons
}
