// The cue on the page: what obeying it does, and how it looks.
import test_tabs { BrowserTab, becomes_true, css, wait }
import ./helpers {
  follow_cues, hex_at, open_on_phone, open_plaza, past_countdown, readouts, save_of, shrink_window,
  skate_unseen, tick_shown,
}
import ./rules/coach
import ./rules/samples { coached_history }

with test_tabs

test "a player who follows the cues keeps going, and one who doesn't is told that they've stalled" {
  set_time_limit(6m)
  tab = open_plaza()
  tab.click("Steer for me")
  tab.click("Skate 1970")
  expect becomes_true(25s, () => tab.is_visible("Out of speed."))
  expect readouts(tab)[1] == "2/8"

  tab.click("Restart (R)")
  expect tab.texts(css(".cue")) == ["Crouch"]

  // This is the ground under the figure's feet, which is the side of the mound.
  expect hex_at(tab, ".side-view canvas", 82.0, 56.0) == "#ffb020"
  _ = follow_cues(tab, 25s)
  expect readouts(tab)[1] == "5/8" and not tab.is_visible("Out of speed.")
}

// This stands until the clock shows a tick, and then obeys each cue some frames after it's given.
fn reaches_gate_3(tab: BrowserTab, from_tick: Int, frames_late: Int) -> Bool {
  shrink_window(tab)
  wait(1s * (from_tick - tick_shown(tab)) / 60)
  expect readouts(tab)[1] == "2/8" and readouts(tab)[3] == "0"
  expect tab.texts(css(".cue")) == ["Crouch"]
  _ = follow_cues(tab, 20s, frames_late: frames_late, last_gate: 3)
  readouts(tab)[1] == "3/8"
}

test "at a dead stop in a dip, obeying the cue gets to the next gate within 20 seconds" {
  set_time_limit(10m)
  tab = open_plaza(save: save_of(coached_history(1)))
  tab.click("Steer for me")
  tab.click("Skate 1975")
  wait(past_countdown)
  expect reaches_gate_3(tab, 70 * 60, each(0, 2))
}

test "at a dead stop on a crest, obeying the cue gets to the next gate within 20 seconds" {
  set_time_limit(10m)
  history = coached_history(3)
  tab = open_plaza(save: save_of(history))
  tab.click("Steer for me")
  tab.click("Skate 1985")
  expect tab.texts(css(".targets dd")) == ["28.48 s", "31.20 s", "37.98 s"]
  skate_unseen(tab, coach.skate(history.ground), 214)
  expect reaches_gate_3(tab, 20 * 60, 0)
}

// A test can't read the colors of anything but a canvas, so those are checked in pictures.
fn is_unlike_the_pads(tab: BrowserTab) -> Bool {
  cue = tab.bounding_box(css(".cue"))
  pads = tab.bounding_boxes(css(".pad"))
  pads.size == 3 and pads.all(pad => cue.height < pad.height / 2.0 and not cue.overlaps(pad))
}

test "neither cue looks like a pad, whichever way a phone or a tablet is held" {
  set_time_limit(240s)
  tab = open_on_phone(568, 320)
  tab.tap("Skate 1980")
  expect tab.texts(css(".cue")) == ["Crouch"]
  for cue in ["Crouch", "Stand"] {
    expect becomes_true(10s, () => tab.texts(css(".cue")) == [cue])
    for (width, height) in [
      (320, 568), (390, 800), (800, 390), (768, 1024), (1024, 768), (568, 320),
    ] {
      tab.resize(width, height)
      expect is_unlike_the_pads(tab) and not tab.overflows_horizontally(css(".cue"))
    }
  }
}
