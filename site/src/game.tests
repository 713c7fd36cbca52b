import test_tabs { css, wait }
import ./helpers {
  follow_cues, lowest_frame_rate, open_plaza, readouts, save_of, saved_in, shrink_window,
}
import ./rules/samples { coached_history, late_history }

with test_tabs

test "a run counts down, and then rolls off the mound by itself" {
  set_time_limit(120s)
  tab = open_plaza()
  tab.click("Skate 1970")
  wait(1500ms)
  expect tab.texts(css(".countdown")) == ["2"]
  expect readouts(tab) == ["1970", "0/8", "0.00 s", "0"]
  wait(4500ms)

  // By now the skater has dropped 1.35 m, and lost 0.33 m of that to friction.
  expect tab.count(css(".countdown")) == 0
  expect readouts(tab)[3] == "16"
}

test "a countdown shows the year's three targets, until the run begins" {
  set_time_limit(120s)
  tab = open_plaza(save: save_of(late_history()))
  tab.click("Skate 2000")
  wait(2800ms)
  expect tab.texts(css(".targets > div")) == ["Gold 27.18 s", "Silver 29.78 s", "Bronze 36.25 s"]
  wait(400ms)
  expect tab.count(css(".targets")) == 0
  tab.press("r")
  expect tab.count(css(".targets")) == 1
}

test "a pause stops the clock, and a restart goes back to the top of the same year" {
  set_time_limit(120s)
  tab = open_plaza()
  tab.press("enter")
  wait(4s)
  tab.press("escape")
  paused = readouts(tab)
  wait(2s)
  expect tab.is_visible("Paused") and readouts(tab) == paused
  tab.click("Resume")
  wait(1s)
  expect readouts(tab)[2] != paused[2]
  tab.press("r")
  expect readouts(tab) == ["1970", "0/8", "0.00 s", "0"]
}

test "leaving the tab pauses a run" {
  set_time_limit(120s)
  tab = open_plaza()
  tab.click("Skate 1970")
  tab.hide()
  tab.show()
  expect tab.is_visible("Paused")
}

test "a run that hasn't begun can't be ended, and a restart ages nothing" {
  set_time_limit(120s)
  tab = open_plaza()
  tab.click("Skate 1970")
  tab.click("Pause")
  expect tab.is_disabled("End the run here")
  tab.click("Restart")
  expect readouts(tab)[0] == "1970" and saved_in(tab).tapes.is_empty()
}

test "a whole run is timed and saved, and then five years go by" {
  set_time_limit(6m)
  tab = open_plaza(save: save_of(coached_history(4)))
  tab.click("Steer for me")
  tab.click("Skate 1990")
  _ = follow_cues(tab, 60s)

  tapes = saved_in(tab).tapes
  seconds = (F64(tapes[4].size) / 60.0).to_fixed(2)
  gap = (F64(tapes[4].size - tapes[3].size) / 60.0).to_fixed(2)
  expect tapes.size == 5
  expect tab.texts(css(".aging > *")) == [
    "You got round in {seconds} s in 1990, {gap} s behind your ghost of 1985.",
    "Your medal for 1990 is bronze. Silver needs 30.43 s.",
    "1990",
    "56 broken tiles",
  ]
  wait(2200ms)
  expect tab.texts(css(".aging strong")) == ["1992"]
  wait(3s)
  expect tab.is_visible("Skate 1995")
  tab.reload()
  expect tab.is_visible("Skate 1995")
}

test "a run ends by itself after two minutes, and that ages the trees" {
  set_time_limit(6m)
  tab = open_plaza()
  tab.click("Skate 1970")
  shrink_window(tab)
  tab.set_frame_rate(lowest_frame_rate)
  wait(122s)
  expect saved_in(tab).tapes.is_empty()
  wait(7s)
  expect saved_in(tab).tapes == ["S".repeat(7200)] and tab.is_visible("Skate 1975")
}
