// Rematches, from the start and from a gate, and what their cards say.
import test_tabs { BrowserTab, becomes_true, css, wait }
import ./draw/camera { Camera }
import ./helpers {
  end_here, lose_third_leg, lowest_frame_rate, open_plaza, open_rematch, past_countdown,
  past_first_gate, past_first_second, press_when_ready, readouts, save_of, saved_in, shrink_window,
  skate_unseen, tick_shown,
}
import ./rules/coach
import ./rules/history { History }
import ./rules/legs { legs_of }
import ./rules/run { Run }
import ./rules/samples {
  coached_history, go_on, gold_history, idle_until, late_history, skate_late,
}
import ./rules/vector { Vector }

with test_tabs

fn summary(tab: BrowserTab) -> List<Text> { tab.texts(css(".rematch-card header > *")) }

fn legs_shown(tab: BrowserTab) -> List<Text> { tab.texts(css(".legs tbody tr")) }

fn buttons(tab: BrowserTab) -> List<Text> { tab.texts(css(".rematch-card button")) }

fn marked_leg(tab: BrowserTab) -> List<Text> {
  tab.texts(css(".legs tr:has(.worst) td")).map(cell => cell.replace("Lost most", ""))
}

fn gaps(tab: BrowserTab) -> List<Text> { tab.texts(css(".legs td:last-child")) }

test "a rematch restarts in its own year, and can be dropped even in the countdown" {
  set_time_limit(6m)
  past = idle_until(1980, History(1))
  tab = open_rematch(past, 1970)
  tab.click("Pause")
  expect not tab.has_text(css("dialog"), "years")
  tab.click("Back to the map")

  // This one has reached a gate, so it would have been kept.
  tab.click("Skate 1975 again")
  wait(past_first_gate)
  expect readouts(tab)[..2] == ["1975", "1/8"]
  tab.press("p")
  tab.click("Back to the map")

  tab.click("Skate 1970 again")
  for way in ["key", "menu"] {
    wait(past_countdown)
    tab.press(if way == "key" { "r" } else { "p" })
    if way == "menu" { tab.click("Restart") }
    expect tab.is_visible("Rematch") and readouts(tab) == ["1970", "0/8", "0.00 s", "0"]
  }

  tab.click("Pause")
  tab.click("Back to the map")
  tab.click("Skate 1980")
  tab.click("Pause")
  expect readouts(tab)[0] == "1980" and not tab.is_visible("Rematch")
  expect tab.has_text(css("dialog"), "years") and not tab.is_visible("Back to the map")
  expect tab.stored(:local, "plaza") == save_of(past)
}

test "a rematch that stalls can be restarted, and one that runs out of time ages nothing" {
  set_time_limit(10m)
  past = coached_history(1)
  tab = open_rematch(past, 1970)
  shrink_window(tab)
  tab.set_frame_rate(lowest_frame_rate)
  expect becomes_true(40s, () => tab.is_visible("Out of speed."))
  tab.focus("Restart (R)")
  tab.press("enter")
  expect readouts(tab) == ["1970", "0/8", "0.00 s", "0"]
  wait(122s)
  expect not tab.is_visible("Again")
  wait(7s)
  expect tab.is_visible("Not kept.") and tab.stored(:local, "plaza") == save_of(past)
}

test "a quicker rematch replaces its year's run for good, and no years go by" {
  set_time_limit(10m)
  history = late_history()
  coached = coach.skate(history.ground_in(1985))
  tab = open_rematch(history, 1985)
  expect tab.is_visible("Rematch") and readouts(tab) == ["1985", "0/8", "0.00 s", "0"]
  expect tab.texts(css(".targets dd")) == ["28.48 s", "31.20 s", "37.98 s"]
  skate_unseen(tab, coached, coached.splits[1])
  expect tab.texts(css(".split-time")) == ["Gate 2: 1.02 s ahead of your ghost"]
  skate_unseen(tab, coached, coached.ticks())
  expect summary(tab) == [
    "Rematch of 1985 27.13 s",
    "Kept. It replaces your ghost's 36.02 s.",
    "Your medal for 1985 is gold.",
  ]
  expect legs_shown(tab).size == 8 and legs_shown(tab)[5] == "6 4.08 s 6.07 s 1.98 s ahead"
  expect tab.count(css(".worst")) == 0

  wait(2s)
  tab.click("Back to the map")
  for is_reloaded in [false, true] {
    if is_reloaded {
      tab.reload()
      expect tab.is_visible("Skate 2000")
      tab.click("See the map")
    }

    expect tab.is_visible("Skate 2000") and tab.is_visible("1 gold, 0 silver, 5 bronze")
    expect tab.texts(css("tbody tr:has(.record)")) == ["1985 27.13 s Gold 27.6 168 m"]
  }

  stored = saved_in(tab).replay()
  expect stored.runs.size == 6 and stored.runs[3].controls == coached.controls
  for i in [0, 1, 2, 4, 5] { expect stored.runs[i] == history.runs[i] }
}

test "a slower rematch stores nothing, and its card marks the leg that lost most" {
  set_time_limit(10m)
  history = gold_history()
  late = skate_late(history.ground_in(1985), 18)
  expect legs_of(late, history.runs[3]).filter_map(leg => leg.ticks_lost())
    == [3, 22, 32, 12, 16, 36, 38, 15]

  tab = open_rematch(history, 1985)
  skate_unseen(tab, late, late.ticks())
  expect summary(tab) == [
    "Rematch of 1985 30.03 s",
    "Not kept. It didn't beat your ghost's 27.13 s.",
    "Your medal for 1985 is gold.",
  ]
  expect tab.texts(css(".legs td:last-child"))
    == ["0.05", "0.37", "0.53", "0.20", "0.27", "0.60", "0.63", "0.25"].map(gap => "{gap} s behind")
  expect tab.count(css(".worst")) == 1 and tab.is_visible(css("tr:nth-child(7) .worst"))
  expect tab.stored(:local, "plaza") == save_of(history)
}

test "a rematch that falls short is kept for more gates, and not for as many in less time" {
  set_time_limit(10m)
  var history = History(1)
  coached = coach.skate(history.ground)
  history.add_run(coached.controls[..600])
  tab = open_rematch(history, 1970)
  skate_unseen(tab, coached, 600)
  expect tab.texts(css(".split-time")) == ["Gate 2: level with your ghost"]
  skate_unseen(tab, coached, 900)
  expect readouts(tab)[1] == "3/8" and tab.count(css(".split-time")) == 0
  end_here(tab)
  expect summary(tab) == [
    "Rematch of 1970 3/8 gates",
    "Kept. It replaces your ghost's 2/8 gates.",
    "No medal for 1970 yet. Bronze needs 44.77 s.",
  ]
  expect legs_shown(tab)[0].ends_with("level")
    and legs_shown(tab)[2..4] == ["3 4.83 s – –", "4 – – –"]

  // The next ghost is the rematch that was just kept.
  wait(2s)
  tab.click("Again")
  skate_unseen(tab, coached, 850)
  expect tab.texts(css(".split-time")) == ["Gate 3: level with your ghost"]
  end_here(tab)
  expect summary(tab)[..2]
    == ["Rematch of 1970 3/8 gates", "Not kept. It didn't beat your ghost's 3/8 gates."]
  wait(2s)
  tab.click("Back to the map")
  expect tab.is_visible("Skate 1975") and saved_in(tab).tapes.map(tape => tape.size) == [900]
}

test "after the trees have won, a rematch that ties changes nothing" {
  set_time_limit(10m)
  past = coached_history(12)
  tab = open_plaza(save: save_of(past))
  tab.click("Steer for me")
  tab.click("See the map")
  expect tab.is_visible("12 gold, 0 silver, 0 bronze")
  tab.click("Show 1970")
  tab.click("Skate 1970 again")
  skate_unseen(tab, past.runs[0], 1919)
  expect tab.texts(css("dialog h2")) == ["Rematch of 1970 31.98 s"] and tab.is_visible("Not kept.")
  expect tab.stored(:local, "plaza") == save_of(past)

  wait(2s)
  tab.click("Back to the map")
  expect tab.is_visible("2030: the trees have won") and not tab.is_checked("Show 1970")
  tab.type("Year of the ground", "2030")
  expect tab.is_visible("1,541 broken tiles")
}

// Goes on from a gate as the ghost reached it, and never crouches.
fn standing_from(gate: Size, ghost: Run) -> Run {
  go_on(ghost.ground, ghost.controls[..ghost.splits[gate - 1]], is_pumping: false)
}

// Skates 1985 eighteen ticks late, which loses most on the seventh leg, and goes again from there.
fn go_from_gate_6(history: History) -> BrowserTab {
  late = skate_late(history.ground_in(1985), 18)
  tab = open_rematch(history, 1985)
  skate_unseen(tab, late, late.ticks())
  expect marked_leg(tab)[0] == "7" and tab.is_focused("Again")
  expect buttons(tab) == ["Again", "From gate 6", "Back to the map"]
  press_when_ready(tab, "From gate 6")
  tab
}

test "from a gate the countdown holds the ghost's readouts, and doing as it did ties it" {
  set_time_limit(10m)
  history = gold_history()
  ghost = history.runs[3]
  tab = go_from_gate_6(history)
  for _ in 0..29 {
    expect readouts(tab) == ["1985", "6/8", "20.52 s", "27"] and tab.texts(css(".cue")) == ["Stand"]
    expect tab.texts(css(".targets dd")) == ["28.48 s", "31.20 s", "37.98 s"]
    expect tab.count(css(".countdown")) == 1 and tab.count(css(".split-time")) == 0
    wait(100ms)
  }

  // The ring is too far off to be seen, but the pink arrow points to it, through a faded crown.
  (rider, screen) = (ghost.poses[1231], Vector(640.0, 480.0))
  to_gate_7 = Vector.at_angle((Vector(21.0, 32.0) - rider.place).angle())
  lens = Camera.over(rider.place, screen)
  arrow = lens.to_screen(camera.on_ground(rider.place + to_gate_7 * 3.9, ghost.ground), screen)
  color = tab.color_at(css(".stage"), arrow.x, arrow.y)
  expect color.r > color.g + 100

  skate_unseen(tab, ghost, 1493)
  expect readouts(tab)[1] == "6/8" and tab.count(css(".split-time")) == 0
  skate_unseen(tab, ghost, 1494)
  expect tab.texts(css(".split-time")) == ["Gate 7: level with your ghost"]
  skate_unseen(tab, ghost, ghost.ticks())
  expect summary(tab)[..2]
    == ["Rematch of 1985 27.13 s", "Not kept. It didn't beat your ghost's 27.13 s."]
  expect gaps(tab) == List<Text>.filled(8, "level") and buttons(tab) == ["Again", "Back to the map"]
  expect tab.stored(:local, "plaza") == save_of(history)
  press_when_ready(tab, "Again")
  expect readouts(tab) == ["1985", "0/8", "0.00 s", "0"]
}

test "the legs before the gate are level, and the next card offers its own worst leg" {
  set_time_limit(10m)
  history = gold_history()
  standing = standing_from(6, history.runs[3])
  tab = go_from_gate_6(history)
  skate_unseen(tab, standing, standing.splits[6])
  expect tab.texts(css(".split-time")) == ["Gate 7: 1.10 s behind your ghost"]
  skate_unseen(tab, standing, standing.ticks())
  expect summary(tab)[..2]
    == ["Rematch of 1985 29.72 s", "Not kept. It didn't beat your ghost's 27.13 s."]
  expect gaps(tab) == List<Text>.filled(6, "level") + ["1.10 s behind", "1.48 s behind"]
  expect marked_leg(tab) == ["8", "3.72 s", "2.23 s", "1.48 s behind"]
  press_when_ready(tab, "From gate 7")
  expect readouts(tab) == ["1985", "7/8", "24.90 s", "27"]
}

test "after a rematch that's kept, going from a gate begins level with the new ghost" {
  set_time_limit(10m)
  history = late_history()
  tiring = standing_from(6, coach.skate(history.ground_in(1985)))
  tab = open_rematch(history, 1985)
  skate_unseen(tab, tiring, tiring.ticks())
  expect summary(tab)[..2] == ["Rematch of 1985 29.72 s", "Kept. It replaces your ghost's 36.02 s."]
  expect marked_leg(tab) == ["8", "3.72 s", "2.97 s", "0.75 s behind"]
  press_when_ready(tab, "From gate 7")
  expect readouts(tab)[1..3] == ["7/8", "26.00 s"]

  // Pumping through the last leg beats that, and what's saved is a whole run from the start.
  pumping = go_on(tiring.ground, tiring.controls[..1560], is_pumping: true)
  skate_unseen(tab, pumping, pumping.ticks())
  expect summary(tab)[1] == "Kept. It replaces your ghost's 29.72 s."
  stored = saved_in(tab).replay()
  expect stored.runs.size == 6 and stored.runs[3] == Frozen.of(pumping)
  for i in [0, 1, 2, 4, 5] { expect stored.runs[i] == history.runs[i] }
}

const at_gate_2: List<Text> = ["1985", "2/8", "7.95 s", "23"]

test "the first leg has no gate to go from, and Restart goes back to the gate that was chosen" {
  set_time_limit(10m)
  history = gold_history()
  tab = open_rematch(history, 1985)
  skate_unseen(tab, skate_late(history.ground_in(1985), 18), 300)
  end_here(tab)
  expect marked_leg(tab)[0] == "1" and buttons(tab) == ["Again", "Back to the map"]
  press_when_ready(tab, "Again")
  lose_third_leg(tab, history)
  wait(past_first_second)
  for key in ["tab", "enter"] { tab.press(key) }
  expect readouts(tab) == at_gate_2

  skate_unseen(tab, history.runs[3], 720)
  expect tab.texts(css(".split-time")) == ["Gate 3: level with your ghost"]
  for way in ["key", "menu"] {
    tab.press(if way == "key" { "r" } else { "p" })
    if way == "menu" { tab.click("Restart") }
    wait(2800ms)
    tab.press("p")
    expect readouts(tab) == at_gate_2 and tab.count(css(".split-time")) == 0
    expect tab.is_disabled("End the run here")
    tab.click("Resume")
    wait(500ms)
  }

  tab.press("p")
  expect tab.is_enabled("End the run here")
  tab.click("Back to the map")
  tab.click("Skate 1985 again")
  expect readouts(tab) == ["1985", "0/8", "0.00 s", "0"]
}

test "from a gate, time runs out when the clock shows two minutes, and Again is from the start" {
  set_time_limit(10m)
  history = gold_history()
  tab = open_rematch(history, 1985)
  lose_third_leg(tab, history)
  press_when_ready(tab, "From gate 2")
  shrink_window(tab)
  tab.set_frame_rate(lowest_frame_rate)
  wait(114s)
  expect readouts(tab)[1] == "5/8" and tab.is_visible("Out of speed.")
  expect 118.8 < run.seconds(tick_shown(tab)) < 119.0
  wait(1250ms)
  expect summary(tab)[..2]
    == ["Rematch of 1985 5/8 gates", "Not kept. It didn't beat your ghost's 27.13 s."]
  expect marked_leg(tab) == ["5", "7.62 s", "2.23 s", "5.38 s behind"]
  expect buttons(tab) == ["Again", "From gate 4", "Back to the map"]
  tab.resize(640, 480)
  press_when_ready(tab, "Again")
  expect readouts(tab) == ["1985", "0/8", "0.00 s", "0"]
}

test "if the ghost crawled to the gate, no notice of a stall offers to end the countdown" {
  set_time_limit(10m)
  var history = idle_until(2010, History(3))
  ground = history.ground
  crawl = go_on(ground, coach.skate(ground).controls[..550], is_pumping: false)
  expect crawl.up_to_gate(5).has_stalled()
  [ghost, slower] = [0, 120].map(idle => {
    go_on(ground, crawl.controls[..crawl.splits[4] + idle], is_pumping: true)
  }) else panic("there are two")

  history.add_run(ghost.controls)

  tab = open_rematch(history, 2010)
  skate_unseen(tab, slower, slower.splits[5])
  end_here(tab)
  press_when_ready(tab, "From gate 5")
  for _ in 0..29 {
    expect not tab.is_visible("End the run here")
    wait(100ms)
  }

  expect becomes_true(500ms, () => tab.is_visible("End the run here"))
}
