import test_tabs { BrowserTab, css, in_row, wait }
import ./helpers {
  coached_history, late_history, open_plaza, readouts, save_of, saved_in, skate_late, skate_like,
}
import ./rules/coach
import ./rules/history { History }

with test_tabs

fn start_rematch(history: History, year: Int) -> BrowserTab {
  tab = open_plaza(save: save_of(history))
  tab.click("Steer for me")
  tab.click("See the map")
  tab.click("Skate {year} again")
  tab
}

// A tiny window is quicker to draw.
fn skate_unseen(tab: BrowserTab, run: Run, until: Int) {
  tab.resize(160, 120)
  skate_like(tab, run, until)
  tab.resize(640, 480)
}

fn summary(tab: BrowserTab) -> List<Text> { tab.texts(css(".rematch-card header > *")) }

test "a quicker rematch replaces its year's run for good, and no years go by" {
  set_time_limit(10m)
  history = late_history()
  coached = coach.skate(history.ground_in(1985))
  tab = start_rematch(history, 1985)
  expect tab.is_visible("Rematch") and readouts(tab) == ["1985", "0/8", "0.00 s", "0"]
  expect tab.texts(css(".targets dd")) == ["28.48 s", "31.20 s", "37.98 s"]
  skate_unseen(tab, coached, coached.splits[1])
  expect tab.texts(css(".split-time")) == ["Gate 2: 1.02 s ahead of your ghost"]
  skate_unseen(tab, coached, coached.ticks())
  expect summary(tab) == [
    "Rematch of 1985 27.13 s",
    "Kept. It replaces your ghost's 36.02 s.",
    "Your medal for 1985 is gold.",
  ]

  wait(2s)
  tab.click("Back to the map")
  for is_reloaded in [false, true] {
    if is_reloaded {
      tab.reload()
      expect tab.is_visible("Skate 2000")
      tab.click("See the map")
    }

    expect tab.is_visible("Skate 2000") and tab.is_visible("1 gold, 0 silver, 5 bronze")
    expect tab.texts(css("tbody tr:has(.record)")) == ["1985 27.13 s Gold 27.6 168 m"]
  }

  stored = saved_in(tab).replay()
  expect stored.runs.size == 6 and stored.runs[3].controls == coached.controls
  for i in [0, 1, 2, 4, 5] { expect stored.runs[i] == history.runs[i] }
}
