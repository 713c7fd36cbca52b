// Saving, other tabs, and saves that go bad.
import json
import test_tabs { BrowserTab, css, in_row, wait }
import ./helpers {
  end_here, open_plaza, open_rematch, past_aging, past_countdown, past_first_gate, readouts,
  save_of, saved_in, skate_unseen,
}
import ./rules/coach
import ./rules/samples { coached_history, idle_until, late_history }

with test_tabs

test "reloading leaves a run without spending its year" {
  set_time_limit(120s)
  tab = open_plaza()
  tab.click("Skate 1970")
  wait(past_countdown)
  tab.reload()
  expect tab.is_visible("Skate 1970") and saved_in(tab).tapes.is_empty()
}

test "runs that couldn't be saved stay in the tab, and are saved with the next that can be" {
  set_time_limit(120s)
  tab = open_plaza()
  tab.set_storage_full(true)
  tab.click("Skate 1970")
  end_here(tab, after: past_countdown)
  wait(past_aging)
  expect tab.is_visible("Your changes couldn't be saved on this device.")
  tab.hide()
  tab.show()
  tab.set_storage_full(false)
  tab.click("Skate 1975")
  end_here(tab, after: past_countdown)
  expect saved_in(tab).tapes.size == 2
}

test "a kept rematch that couldn't be saved waits for the next, and one that isn't kept never saves" {
  set_time_limit(6m)
  past = idle_until(1975, History(1))
  tab = open_rematch(past, 1970)
  tab.set_storage_full(true)
  end_here(tab, after: past_first_gate)
  wait(2s)
  expect tab.is_visible("Kept.")
    and tab.is_visible("Your changes couldn't be saved on this device.")
  tab.set_storage_full(false)
  tab.click("Again")
  end_here(tab, after: past_countdown)
  wait(2s)
  expect tab.is_visible("Not kept.") and tab.stored(:local, "plaza") == save_of(past)
  tab.click("Back to the map")
  tab.click("Skate 1975")
  end_here(tab, after: past_countdown)
  expect saved_in(tab).replay().runs.map(run => run.splits.size) == [1, 0]
}

test "a run is dropped if another tab moves the years on meanwhile" {
  set_time_limit(120s)
  (first, second) = (open_plaza(), open_plaza())
  first.click("Skate 1970")
  second.click("Skate 1970")
  end_here(second, after: past_countdown)
  wait(200ms)
  expect first.is_visible("Skate 1975") and saved_in(first).tapes.size == 1
}

test "a run is dropped if another tab plants a new plaza meanwhile" {
  set_time_limit(120s)
  (first, second) = (open_plaza(save: save_of(coached_history(1))), open_plaza())
  first.click("Skate 1975")
  second.click("See the map")
  second.click("Plant a new plaza")
  second.click("Start again")
  wait(200ms)
  expect first.is_visible("Skate 1970") and saved_in(first) == Saved { seed: 2 }
}

test "a question about erasing one plaza doesn't stay open over the next" {
  set_time_limit(120s)
  tab = open_plaza(save: json.encode(Saved { seed: 1, tapes: ["SS"] }))
  tab.click("See the map")
  tab.click("Plant a new plaza")
  expect tab.is_visible("Start again")
  tab.store(:local, "plaza", json.encode(Saved { seed: 2, tapes: ["SS", "ss"] }))
  expect not tab.is_visible("Start again")
}

test "whatever a tab is doing, another's save leaves it just as a reload would" {
  set_time_limit(6m)
  clicks: List<Text> = each(
    ["Skate 1975"],
    ["Skate 1975", "Pause"],
    ["Skate 1975", "Pause", "End the run here"],
    ["See the map"],
    ["See the map", "Watch 1970"],
    ["See the map", "Plant a new plaza"],
    ["See the map", "Skate 1970 again"],
    ["See the map", "Skate 1970 again", "Pause", "End the run here"],
  )
  tab = open_plaza(save: json.encode(Saved { seed: 1, tapes: ["SS"] }))
  for target in clicks {
    if target == "Pause" { wait(past_countdown) }
    tab.click(target)
  }

  tab.store(:local, "plaza", json.encode(Saved { seed: 2 }))
  wait(200ms)
  followed = tab.screen()
  tab.reload()
  expect followed == tab.screen() and saved_in(tab) == Saved { seed: 2 }
}

test "of two tabs in rematches at once, the one that's kept first sends the other to the title" {
  set_time_limit(6m)
  (first, second) = (open_rematch(idle_until(1980, History(1)), 1970), open_plaza())
  second.click("See the map")
  second.click("Skate 1975 again")
  end_here(second, after: past_first_gate)
  wait(200ms)
  expect second.is_visible("Kept.") and first.texts(css(".title .start")) == ["Skate 1980"]
  expect saved_in(first).replay().runs.map(run => run.splits.size) == [0, 1]
  first.click("Skate 1980")
  expect readouts(first)[0] == "1980" and not first.is_visible("Rematch")
}

// A tab that's frozen, or in the browser's back/forward cache, doesn't hear of another's save.
test "a tab that slept through five runs doesn't save its own over them" {
  set_time_limit(120s)
  tab = open_plaza()
  tab.store(:local, "plaza", save_of(coached_history(5)), is_heard: false)
  tab.click("Skate 1970")
  end_here(tab, after: past_countdown)
  expect saved_in(tab).tapes.size == 5 and tab.is_visible("Skate 1995")
}

test "no way of saving replaces what this tab hasn't seen, whatever that is" {
  set_time_limit(240s)
  is_planting = each(false, true)
  theirs = each(
    Saved { seed: 1, tapes: ["SS", "ss"] },
    Saved { seed: 1, tapes: ["ss"] },
    Saved { seed: 2, tapes: ["SS"] },
  )
  tab = open_plaza(save: json.encode(Saved { seed: 1, tapes: ["SS"] }))
  if is_planting {
    tab.click("See the map")
    tab.click("Plant a new plaza")
  } else {
    tab.click("Skate 1975")
  }

  tab.store(:local, "plaza", json.encode(theirs), is_heard: false)
  if is_planting { tab.click("Start again") } else { end_here(tab, after: past_countdown) }
  expect saved_in(tab) == theirs
  expect tab.texts(css(".title .start")) == ["Skate {1970 + 5 * theirs.tapes.size}"]
}

test "a rematch that would be kept doesn't save over another tab's, which it hadn't heard of" {
  set_time_limit(10m)
  var past = late_history()
  tab = open_rematch(past, 1985)
  expect past.rematch(1970, coach.skate(past.ground_in(1970)).controls)
  tab.store(:local, "plaza", save_of(past), is_heard: false)
  coached = coach.skate(past.ground_in(1985))
  skate_unseen(tab, coached, coached.ticks())
  expect tab.stored(:local, "plaza") == save_of(past)
  expect tab.texts(css(".title .start")) == ["Skate 2000"]
  tab.click("See the map")
  expect tab.is_visible(in_row("1970", css(".gold")))
    and tab.is_visible("1 gold, 0 silver, 5 bronze")
}

test "a tab that slept catches up as soon as the player comes back to it" {
  set_time_limit(120s)
  tab = open_plaza()
  tab.hide()
  tab.store(:local, "plaza", json.encode(Saved { tapes: ["SS"] }), is_heard: false)
  tab.show()
  expect tab.is_visible("Skate 1975")
}

const unreadable_notice = "Your saved plaza couldn't be read, so this is a new one."

fn is_told_of_fresh_start(tab: BrowserTab) -> Bool {
  tab.is_visible(unreadable_notice) and tab.is_visible("Skate 1970")
}

test "a save that can't be read gives a fresh plaza" {
  set_time_limit(120s)
  expect open_plaza(save: `{"tapes":["push!"]}`).is_visible("Skate 1970")
}

test "the title tells of a save that was cut short, until a run takes its place" {
  set_time_limit(120s)
  cut_short: Text = save_of(coached_history(6)).first_bytes(900)
  tab = open_plaza(save: cut_short)
  expect is_told_of_fresh_start(tab) and tab.stored(:local, "plaza") == cut_short
  tab.reload()
  expect is_told_of_fresh_start(tab)

  tab.click("Skate 1970")
  end_here(tab, after: past_countdown)
  tab.reload()
  expect not tab.is_visible(unreadable_notice) and tab.is_visible("Skate 1975")
  expect tab.stored(:local, "plaza.unread") == cut_short
}

test "the title tells of a save that goes bad, but not of a first visit or a whole save" {
  set_time_limit(120s)
  first_visit = open_plaza()
  expect not first_visit.is_visible(unreadable_notice) and first_visit.is_visible("Skate 1970")
  first_visit.close()

  tab = open_plaza(save: save_of(coached_history(6)))
  expect not tab.is_visible(unreadable_notice) and tab.is_visible("Skate 2000")
  tab.store(:local, "plaza", `{"seed":`)
  expect is_told_of_fresh_start(tab)
}

test "however and whenever a save goes bad, the player is told before anything replaces it" {
  set_time_limit(6m)
  (before, clicks, bad): (Text?, List<Text>, Text) = each(
    (none, ["Skate 1970"], ""),
    (`{"tapes":["SS"]}`, ["Skate 1975"], `{"tapes":["push!"]}`),
    (`{"seed":2,"tapes":["SS"]}`, ["See the map", "Plant a new plaza"], "[]"),
  )
  news = each("heard", "on waking", "on saving")
  tab = open_plaza(save: before)
  for target in clicks { tab.click(target) }
  tab.store(:local, "plaza", bad, is_heard: news == "heard")
  if news == "on waking" {
    tab.hide()
    tab.show()
  } else if news == "on saving" {
    if clicks.size == 1 { end_here(tab, after: past_countdown) } else { tab.click("Start again") }
  }

  expect is_told_of_fresh_start(tab) and not tab.is_visible("Start again")
  expect tab.stored(:local, "plaza") == bad and tab.stored_keys(:local) == ["plaza"]

  // The new plaza is the one that a reload would give, and it can be saved.
  tab.click("Skate 1970")
  end_here(tab, after: past_countdown)
  expect tab.count(css(".aging")) == 1 and tab.stored(:local, "plaza.unread") == bad
  expect (saved_in(tab).seed, saved_in(tab).tapes.size) == (1, 1)
}

test "a second bad save is set aside too, beside the first" {
  set_time_limit(120s)
  tab = open_plaza()
  for bad in ["?", "!"] {
    tab.store(:local, "plaza", bad)
    tab.click("Skate 1970")
    end_here(tab, after: past_countdown)
    wait(100ms)
  }

  expect tab.stored(:local, "plaza.unread") == "?" and tab.stored(:local, "plaza.unread.2") == "!"
}

test "either way of saving replaces a bad save, even with just what was stored before it" {
  set_time_limit(240s)
  is_planting = each(false, true)
  tab = open_plaza()
  [first, second] = [false, true].map(goes_bad => {
    tab.store(:local, "plaza", if goes_bad { "?" } else { "\{}" })
    tab.click("Skate 1970")

    // The map is the way to a new plaza, and needs a run, so this one is kept only in the tab.
    tab.set_storage_full(is_planting)
    end_here(tab, after: past_countdown)
    wait(past_aging)
    tab.set_storage_full(false)
    if is_planting {
      for button in ["Plant a new plaza", "Start again"] { tab.click(button) }
    }

    tab.stored(:local, "plaza")
  }) else panic("there are two")

  expect second == first and tab.stored(:local, "plaza.unread") == "?"
}

test "a save that's put right again is opened, and never saved over" {
  set_time_limit(240s)
  is_heard = each(true, false)
  whole = Saved { tapes: ["SS", "ss"] }
  tab = open_plaza(save: json.encode(whole))
  tab.store(:local, "plaza", "?")
  tab.click("Skate 1970")
  tab.store(:local, "plaza", json.encode(whole), is_heard: is_heard)
  if not is_heard { end_here(tab, after: past_countdown) }
  expect not tab.is_visible(unreadable_notice) and tab.is_visible("Skate 1980")
  expect saved_in(tab) == whole
}

test "the news of an unreadable save outlasts a save that fails, and shows on a small screen" {
  set_time_limit(120s)
  tab = open_plaza(save: "?")
  tab.set_storage_full(true)
  tab.click("Skate 1970")
  end_here(tab, after: past_countdown)
  wait(past_aging)
  expect tab.is_visible("Skate 1975")
  for (width, height) in [(568, 320), (320, 568)] {
    tab.resize(width, height)
    tab.reload()
    expect is_told_of_fresh_start(tab)
    (title, news) = (tab.bounding_box(css(".title")), tab.bounding_box(css(".title .alert")))
    expect title.y <= news.y and news.y + news.height <= title.y + title.height
  }
}
