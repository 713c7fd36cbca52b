// What the keys do, on each screen.
import test_tabs { BrowserTab, css, wait }
import ./helpers {
  end_here, open_plaza, open_rematch, past_aging, past_countdown, past_first_second, readouts,
  save_of, saved_in, tick_shown,
}
import ./rules/samples { coached_history }

with test_tabs

// Returns a tape with each stretch of the same letter written once.
fn moves_on(tape: Str) -> Text {
  var moves = ""
  for i, letter in tape.bytes {
    if i == 0 or tape[i - 1] != letter { moves.push(letter) }
  }

  moves
}

test "the keys that are held are what's recorded, and a pause lets go of them" {
  set_time_limit(120s)
  tab = open_plaza()
  tab.click("Skate 1970")
  wait(past_countdown)
  for key in ["left", "space", "s", "d"] {
    tab.key_down(key)
    wait(200ms)
  }

  for key in ["space", "left"] {
    tab.key_up(key)
    wait(200ms)
  }

  tab.click("Pause")
  tab.click("Resume")
  wait(200ms)
  tab.press("p")
  tab.click("End the run here")
  expect saved_in(tab).tapes.map(tape => moves_on(tape)) == ["SLlsrS"]
}

test "a pause lasts even if Escape is held long enough to repeat" {
  set_time_limit(120s)
  tab = open_plaza()
  tab.click("Skate 1970")
  tab.key_down("escape")
  tab.key_repeat("escape")
  tab.key_up("escape")
  expect tab.is_visible("Paused")
  tab.press("escape")
  expect not tab.is_visible("Paused")
}

test "a key that's still held from one screen does nothing on the next" {
  set_time_limit(6m)
  key = each("space", "enter")
  (before, last): (List<Text>, Text) = each(
    (["Skate 1975"], "Pause"),
    (["Skate 1975", "Pause"], "End the run here"),
    (["See the map"], "Watch 1970"),
    (["See the map", "Watch 1970"], "Back to the map"),
  )
  tab = open_plaza(save: save_of(coached_history(1)))
  for target in before {
    if target == "Pause" { wait(past_countdown) }
    tab.click(target)
  }

  // Enter presses a button as it goes down, and Space only as it comes up.
  tab.focus(last)
  tab.key_down(key)
  if key == "space" { tab.click(last) }
  if last == "End the run here" { wait(past_aging) }
  buttons = tab.texts(css("button"))
  tab.key_repeat(key)
  tab.key_up(key)
  expect tab.texts(css("button")) == buttons
}

test "the player's carving overrules Steer for me, unless they hold both ways" {
  set_time_limit(240s)
  (keys, moves): (List<Text>, Text) =
    each((["right"], "R"), (["a", "down"], "l"), (["left", "right"], "SRS"), ([], "SRS"))
  tab = open_plaza()
  tab.click("Steer for me")
  tab.click("Skate 1970")
  for key in keys { tab.key_down(key) }
  end_here(tab, after: 5s)
  expect saved_in(tab).tapes.map(tape => moves_on(tape)) == [moves]
}

test "R and P work with Shift, but are left to the browser with Alt, Ctrl or Meta" {
  set_time_limit(120s)
  tab = open_plaza()
  tab.click("Skate 1970")
  wait(past_countdown)
  for keys in ["alt+r", "alt+p", "ctrl+p", "meta+p"] {
    before = tick_shown(tab)
    tab.press(keys)
    wait(200ms)
    expect (keys, tab.is_visible("Paused"), tick_shown(tab) > before) == (keys, false, true)
  }

  tab.press("shift+r")
  expect readouts(tab) == ["1970", "0/8", "0.00 s", "0"]
  tab.press("shift+p")
  expect tab.is_visible("Paused")
}

fn try_to_pause_and_restart(tab: BrowserTab) {
  for key in ["p", "r"] { tab.press(key) }
  tab.hide()
  tab.show()
}

test "nothing pauses or restarts a run that's being watched" {
  set_time_limit(120s)
  tab = open_plaza(save: save_of(coached_history(1)))
  tab.click("See the map")
  tab.click("Watch 1970")
  wait(2s)
  before = tick_shown(tab)
  try_to_pause_and_restart(tab)
  wait(500ms)
  expect 0 < before < tick_shown(tab) and readouts(tab)[0] == "1970"
  expect tab.texts(css("button")) == ["Back to the map"]
}

test "no key hurries or holds up the passing years" {
  set_time_limit(120s)
  tab = open_plaza()
  tab.click("Skate 1970")
  end_here(tab, after: past_countdown)
  for key in ["escape", "p", "r", "space", "enter"] {
    tab.press(key)
    wait(880ms)
    expect (key, tab.count(css(".aging")), tab.count(css("dialog"))) == (key, 1, 0)
  }

  // The map is due 4.6 s after the run.
  wait(300ms)
  expect tab.is_visible(css(".review")) and tab.is_visible("Skate 1975")
  expect saved_in(tab).tapes.size == 1
}

test "a rematch's card stays through all that would pause or restart a run" {
  set_time_limit(120s)
  tab = open_rematch(coached_history(1), 1970)
  end_here(tab, after: past_countdown)
  wait(past_first_second)
  card = tab.screen()
  try_to_pause_and_restart(tab)
  wait(200ms)
  expect tab.is_visible("Again") and tab.screen() == card
}
