import test_tabs { BrowserTab, becomes_true, css, wait }
import ./helpers {
  end_here, follow_cues, hex_at, open_plaza, past_aging, past_countdown, readouts, save_of,
  shrink_window, skate_unseen, tick_shown,
}
import ./rules/coach
import ./rules/samples { coached_history, late_history }

with test_tabs

test "a run counts down, and then rolls off the mound by itself" {
  set_time_limit(120s)
  tab = open_plaza()
  tab.click("Skate 1970")
  wait(1500ms)
  expect tab.texts(css(".countdown")) == ["2"]
  expect readouts(tab) == ["1970", "0/8", "0.00 s", "0"]
  wait(4500ms)

  // By now the skater has dropped 1.35 m, and lost 0.33 m of that to friction.
  expect tab.count(css(".countdown")) == 0
  expect readouts(tab)[3] == "16"
}

test "a countdown shows the year's three targets, until the run begins" {
  set_time_limit(120s)
  tab = open_plaza(save: save_of(late_history()))
  tab.click("Skate 2000")
  wait(2800ms)
  expect tab.texts(css(".targets > div")) == ["Gold 27.18 s", "Silver 29.78 s", "Bronze 36.25 s"]
  wait(400ms)
  expect tab.count(css(".targets")) == 0
  tab.press("r")
  expect tab.count(css(".targets")) == 1
}

test "a pause stops the clock, and a restart goes back to the top of the same year" {
  set_time_limit(120s)
  tab = open_plaza()
  tab.press("enter")
  wait(4s)
  tab.press("escape")
  paused = readouts(tab)
  wait(2s)
  expect tab.is_visible("Paused") and readouts(tab) == paused
  tab.click("Resume")
  wait(1s)
  expect readouts(tab)[2] != paused[2]
  tab.press("r")
  expect readouts(tab) == ["1970", "0/8", "0.00 s", "0"]
}

test "while the years pass, the whole plaza shows between the sea and the sand" {
  set_time_limit(120s)
  tab = open_plaza()
  tab.click("Skate 1970")
  end_here(tab, after: past_countdown)
  wait(3s)
  sea = tab.color_at(css(".stage"), 600.0, 5.0)
  sand = tab.color_at(css(".stage"), 600.0, 475.0)
  expect sea.b > sea.r and sand.r > sand.b
}

test "a player who follows the cues keeps going, and one who doesn't is told that they've stalled" {
  set_time_limit(6m)
  tab = open_plaza()
  tab.click("Steer for me")
  tab.click("Skate 1970")
  expect becomes_true(25s, () => tab.is_visible("Out of speed."))
  expect readouts(tab)[1] == "2/8"

  tab.click("Restart (R)")
  expect tab.texts(css(".cue")) == ["Crouch"]

  // This is the ground under the figure's feet, which is the side of the mound.
  expect hex_at(tab, ".side-view canvas", 82.0, 56.0) == "#ffb020"
  _ = follow_cues(tab, 25s)
  expect readouts(tab)[1] == "5/8" and not tab.is_visible("Out of speed.")
}

// This stands until the clock shows a tick, and then obeys each cue some frames after it's given.
fn reaches_gate_3(tab: BrowserTab, from_tick: Int, frames_late: Int) -> Bool {
  shrink_window(tab)
  wait(1s * (from_tick - tick_shown(tab)) / 60)
  expect readouts(tab)[1] == "2/8" and readouts(tab)[3] == "0"
  expect tab.texts(css(".cue")) == ["Crouch"]
  _ = follow_cues(tab, 20s, frames_late: frames_late, last_gate: 3)
  readouts(tab)[1] == "3/8"
}

test "at a dead stop in a dip, obeying the cue gets to the next gate within 20 seconds" {
  set_time_limit(10m)
  tab = open_plaza(save: save_of(coached_history(1)))
  tab.click("Steer for me")
  tab.click("Skate 1975")
  wait(past_countdown)
  expect reaches_gate_3(tab, 70 * 60, each(0, 2))
}

test "at a dead stop on a crest, obeying the cue gets to the next gate within 20 seconds" {
  set_time_limit(10m)
  history = coached_history(3)
  tab = open_plaza(save: save_of(history))
  tab.click("Steer for me")
  tab.click("Skate 1985")
  expect tab.texts(css(".targets dd")) == ["28.48 s", "31.20 s", "37.98 s"]
  skate_unseen(tab, coach.skate(history.ground), 214)
  expect reaches_gate_3(tab, 20 * 60, 0)
}

test "the switches are remembered" {
  set_time_limit(120s)
  tab = open_plaza()
  tab.click("Steer for me")
  tab.click("Sound")
  tab.reload()
  expect tab.is_checked("Steer for me") and not tab.is_checked("Sound")
}

test "clicking and typing at random breaks nothing" {
  set_time_limit(240s)
  tab = open_plaza(save: save_of(coached_history(2)))
  tab.set_frame_rate(2)
  tab.click("See the map")
  tab.run_random_steps(40)
}

test "a pause lasts even if Escape is held long enough to repeat" {
  set_time_limit(120s)
  tab = open_plaza()
  tab.click("Skate 1970")
  tab.key_down("escape")
  tab.key_repeat("escape")
  tab.key_up("escape")
  expect tab.is_visible("Paused")
  tab.press("escape")
  expect not tab.is_visible("Paused")
}

test "a key that's still held from one screen does nothing on the next" {
  set_time_limit(6m)
  key = each("space", "enter")
  (before, last): (List<Text>, Text) = each(
    (["Skate 1975"], "Pause"),
    (["Skate 1975", "Pause"], "End the run here"),
    (["See the map"], "Watch 1970"),
    (["See the map", "Watch 1970"], "Back to the map"),
  )
  tab = open_plaza(save: save_of(coached_history(1)))
  for target in before {
    if target == "Pause" { wait(past_countdown) }
    tab.click(target)
  }

  // Enter presses a button as it goes down, and Space only as it comes up.
  tab.focus(last)
  tab.key_down(key)
  if key == "space" { tab.click(last) }
  if last == "End the run here" { wait(past_aging) }
  buttons = tab.texts(css("button"))
  tab.key_repeat(key)
  tab.key_up(key)
  expect tab.texts(css("button")) == buttons
}
