import test_tabs { BrowserTab, css, in_row, wait }
import ./helpers {
  end_here, hex_at, open_plaza, past_aging, past_countdown, readouts, save_of, saved_in,
}
import ./rules/control { Control }
import ./rules/grid
import ./rules/history { History }
import ./rules/samples { coached_history, idle_until, late_history, skate_late }
import ./rules/saved { Saved }
import ./rules/vector { Vector }
import ./rules/plaza

with test_tabs

fn open_map(history: History) -> BrowserTab {
  tab = open_plaza(save: save_of(history))
  tab.click("See the map")
  tab
}

fn chart_color(tab: BrowserTab, place: Vector) -> Text {
  scale = tab.bounding_box(css("#chart")).width / 72.0
  hex_at(tab, "#chart", place.x * scale, place.y * scale)
}

// Two whole runs, and then one that coasts straight off the mound for ten seconds.
fn three_runs() -> History {
  var history = coached_history(2)
  history.add_run(List.filled(600, Control {}))
  history
}

// Works out a row's last two figures from the run's places and energies.
fn figures_of(run: Run) -> Text {
  var meters = 0.0, energy = 0
  for i in 1..run.poses.size {
    step = run.poses[i].place - run.poses[i - 1].place
    meters += step.x.hypot(step.y)
    energy = max(energy, run.poses[i].energy)
  }

  "{((19.62e-6 * F64(energy)).sqrt() * 3.6).to_fixed(1)} {meters.to_fixed(0)} m"
}

fn time_of(run: Run) -> Text { "{(F64(run.controls.size) / 60.0).to_fixed(2)} s" }

test "the table has each run's figures, and a short run that missed gates isn't the record" {
  set_time_limit(120s)
  history = three_runs()
  tab = open_map(history)
  expect tab.texts(css("hgroup > *")) == [
    "1985: the roots take hold",
    "You reached 1 of 8 gates in 1980.",
    "No medal for 1980 yet. Bronze needs 39.35 s.",
  ]
  expect tab.texts(css("tbody tr")) == [
    "1980 1/8 gates {figures_of(history.runs[2])}",
    "1975 {time_of(history.runs[1])} Gold {figures_of(history.runs[1])}",
    "1970 {time_of(history.runs[0])} Gold {figures_of(history.runs[0])}",
  ]
  expect tab.count(css(".record")) == 1 and tab.is_visible(in_row("1975", css(".record")))
  tab.click("Time")
  expect tab.texts(css(".year-box")) == ["1975", "1970", "1980"]
}

const earlier_save: [u8] = embed "rules/earlier_saves/twelve_runs.json"

test "a browser replays an earlier save to the same times, speeds and lines" {
  set_time_limit(120s)
  tab = open_plaza(save: earlier_save.utf8())
  tab.click("See the map")
  expect tab.texts(css("tbody tr")) == [
    "2025 29.72 s Gold 26.7 166 m",
    "2020 27.60 s Gold 28.0 168 m",
    "2015 27.03 s Gold 28.0 169 m",
    "2010 26.38 s Gold 29.6 169 m",
    "2005 25.97 s Gold 30.8 169 m",
    "2000 25.90 s Gold 30.3 170 m",
    "1995 26.10 s Gold 29.8 170 m",
    "1990 26.47 s Gold 29.0 169 m",
    "1985 27.13 s Gold 27.6 168 m",
    "1980 28.12 s Gold 26.3 167 m",
    "1975 29.65 s Gold 24.5 165 m",
    "1970 31.98 s Gold 21.8 164 m",
  ]
}

test "runs that were already saved have their medals, and looking at them stores nothing" {
  set_time_limit(120s)
  history = late_history()
  expect history.runs.map(run => run.ticks()) == [2435, 2317, 2236, 2161, 2095, 2048]
  tab = open_map(history)
  expect tab.is_visible("0 gold, 0 silver, 6 bronze")
  expect tab.is_visible(in_row("1995", css(".record")))
    and tab.has_text(css("tbody tr:has(.record)"), "34.13 s")
  expect tab.stored(:local, "plaza") == save_of(history)
}

test "each row has its own year's medal, and a new plaza takes them all" {
  set_time_limit(120s)
  var history = coached_history(2)
  history.add_run([])
  for delay in [18, 24, 24, 24] { history.add_run(skate_late(history.ground, delay).controls) }
  tab = open_map(history)
  expect tab.is_visible("2 gold, 1 silver, 3 bronze")
  expect tab.texts(css("tbody .medal")) == ["Bronze", "Bronze", "Bronze", "Silver", "Gold", "Gold"]
  expect tab.is_visible(in_row("1985", css(".medal", text: "Silver")))
    and not tab.is_visible(in_row("1980", css(".medal")))
  tab.click("Plant a new plaza")
  expect tab.has_text(css("dialog"), "ghosts and medals will be gone for good")
}

test "the map draws each line where its run went, and a dot where it had got to" {
  set_time_limit(120s)
  history = three_runs()
  tab = open_map(history)
  place = history.runs[2].poses[420].place
  beside = place + Vector(0.0, 0.4)
  expect chart_color(tab, place) == "#f5452c" and chart_color(tab, beside) != "#f5452c"
  tab.type("Seconds into each run", "7")
  expect chart_color(tab, beside) == "#f5452c"
  tab.click("Show 1980")
  expect chart_color(tab, place) != "#f5452c"
}

test "the map marks a tile as broken from the year that it broke" {
  set_time_limit(120s)
  history = coached_history(8)
  (before, after) = (history.ground_in(2002), history.ground_in(2003))
  tile = List.filled_by(grid.tile_count, tile => tile).first_where(tile => {
    is_clear_of_lines = grid.center(tile).distance_to(Vector(17.0, 21.0)) < 1.5
    is_clear_of_lines and after.broken[tile] and not before.broken[tile]
  }) else panic("no tile broke there in 2003")

  tab = open_map(history)
  tab.type("Year of the ground", "2002")
  expect chart_color(tab, grid.center(tile)) != "#7a3b22"
  tab.type("Year of the ground", "2003")
  expect chart_color(tab, grid.center(tile)) == "#7a3b22"
  expect tab.is_visible("{after.broken.filter(it => it).size} broken tiles")
  tab.type("Year of the ground", "1970")
  expect tab.is_visible("No broken tiles")
}

test "after the twelfth run there's only a new plaza, which has to be confirmed" {
  set_time_limit(120s)
  tab = open_plaza(save: save_of(coached_history(11)))
  tab.click("Skate 2025")
  end_here(tab, after: past_countdown)
  wait(past_aging)
  expect tab.texts(css("h1")) == ["2030: the trees have won"]
  expect tab.texts(css(".start")) == ["Plant a new plaza"]

  tab.click("Plant a new plaza")
  tab.click("Cancel")
  expect saved_in(tab).tapes.size == 12
  tab.click("Plant a new plaza")
  tab.click("Start again")
  expect tab.is_visible("Skate 1970") and saved_in(tab).tapes.is_empty() and saved_in(tab).seed == 2
}

test "a run can be watched to its end or left early, and neither ages the trees" {
  set_time_limit(120s)
  var history = coached_history(1)
  history.add_run(List.filled(60, Control {}))
  tab = open_map(history)
  tab.click("Watch 1975")
  wait(3s)
  expect readouts(tab)[..3] == ["1975", "0/8", "1.00 s"]
  wait(1s)
  tab.click("Watch 1970")
  expect readouts(tab)[0] == "1970"
  tab.press("escape")
  expect tab.is_visible("Skate 1980") and saved_in(tab).tapes.size == 2
}

test "a heavy contour crosses the mound where it's a meter high" {
  set_time_limit(120s)
  tab = open_map(coached_history(1))
  scale = tab.bounding_box(css("#chart")).width / 72.0

  // The mound is 1.7 m high at (4, 9). It's down to 1 m some 3.52 m north, and to 0.85 m at 4 m.
  on_line = tab.color_at(css("#chart"), 4.0 * scale, 5.48 * scale)
  between_lines = tab.color_at(css("#chart"), 4.0 * scale, 5.0 * scale)
  expect on_line.r < between_lines.r - 50
}

// Returns the shades along a row of the map, with L for each light stretch and D for each dark one.
fn shades_across(tab: BrowserTab, middle: Vector, reach: Int) -> Text {
  var shades = ""
  for x in -reach..=reach {
    red = tab.color_at(css("#chart"), middle.x + F64(x), middle.y).r
    shade = if red > 200 { "L" } else if red < 40 { "D" } else { continue }
    if not shades.ends_with(shade) { shades.add(shade) }
  }

  shades
}

fn expect_labels_8_px_tall(tab: BrowserTab) {
  scale = tab.bounding_box(css("#chart")).width / 72.0
  reach = max(6.0, 0.55 * scale).to_int_clamped()

  // A light digit crosses its dark disc both 4 px above the middle and 4 px below.
  for gate, place in plaza.gates {
    for down in [-4.0, 4.0] {
      shades = shades_across(tab, place * scale + Vector(0.0, down), reach)
      expect (gate, shades.contains("DLD")) == (gate, true)
    }
  }

  // This looks for dark letters on every half pixel, upward from the skaters' dots at the start.
  var rows = 0
  for up in 0..60 {
    middle = (plaza.start - Vector(0.0, 0.8)) * scale - Vector(0.0, F64(up) / 2.0)
    if shades_across(tab, middle, reach).has('D') { rows += 1 } else if rows > 0 { break }
  }

  expect rows > 16
}

test "on a phone the map's labels are 8 px tall, and leave the lines between the gates clear" {
  set_time_limit(6m)
  (width, height) = each((360, 640), (390, 800))
  history = coached_history(6)
  tab = open_plaza(save: save_of(history))
  tab.resize(width, height)
  tab.click("See the map")
  expect_labels_8_px_tall(tab)
  for tick in 30..history.runs[5].ticks() by 15 {
    place = history.runs[5].poses[tick].place
    is_between = (plaza.gates[..] + [plaza.start]).all(gate => gate.distance_to(place) > 2.5)
    if is_between { expect chart_color(tab, place) == "#6f55f2" }
  }
}

test "the map's labels stay 8 px tall on any screen, as its window is turned or resized" {
  set_time_limit(10m)
  tab = open_plaza(save: save_of(coached_history(1)))
  tab.resize(1920, 1080)
  tab.click("See the map")
  for (width, height) in [(1920, 1080), (1280, 800), (961, 513), (740, 360), (360, 740)] {
    tab.resize(width, height)
    wait(500ms)
    expect_labels_8_px_tall(tab)
  }
}

test "zooming in on a phone uncovers the lines inside a gate" {
  set_time_limit(120s)
  history = coached_history(1)
  tab = open_plaza(save: save_of(history))
  tab.resize(360, 640)
  tab.click("See the map")
  run = history.runs[0]
  inside = run.poses[run.splits[0] + 6].place
  expect chart_color(tab, inside) == "#191b26"
  for _ in 0..2 { tab.click("Zoom in") }
  wait(1s)
  expect chart_color(tab, inside) == "#ffc21a"
}

test "the map's heading has today's year, and new words after every second run" {
  set_time_limit(240s)
  tab = open_plaza()
  for i, heading in [
    "1975: the first ripples", "1980: the roots take hold", "1985: the roots take hold",
    "1990: ripples become rollers", "1995: ripples become rollers",
    "2000: a skate park nobody built", "2005: a skate park nobody built", "2010: ramps and rubble",
    "2015: ramps and rubble", "2020: broken ridges", "2025: broken ridges",
  ] {
    tab.store(:local, "plaza", save_of(idle_until(1975 + 5 * i, History(1))))
    tab.click("See the map")
    expect tab.texts(css("h1")) == [heading]
  }
}

test "after the last seed comes the first, and a new plaza or a reload ticks every box" {
  set_time_limit(120s)
  tab = open_plaza(save: `{"seed":4294967295,"tapes":["SS"]}`)
  tab.click("See the map")
  tab.click("Show 1970")
  tab.click("Plant a new plaza")
  tab.click("Start again")
  expect saved_in(tab) == Saved { seed: 0 }

  tab.click("Skate 1970")
  end_here(tab, after: past_countdown)
  wait(past_aging)
  expect tab.is_checked("Show 1970")
  tab.click("Show 1970")
  expect not tab.is_checked("Show 1970")
  tab.reload()
  tab.click("See the map")
  expect tab.is_checked("Show 1970")
}

test "the sliders reach today and the end of the longest run, and top speeds sort both ways" {
  set_time_limit(120s)
  tab = open_map(coached_history(6))
  expect tab.texts(css(".sliders b")) == ["1995", "0.0 s"]
  for slider in ["Year of the ground", "Seconds into each run"] { tab.press_in(slider, "end") }
  expect tab.texts(css(".sliders b")) == ["2000", "32.0 s"] and tab.is_visible("318 broken tiles")

  years: List<Text> = ["1970", "1975", "1980", "1985", "1990", "1995"]
  tab.click("Top km/h")
  expect tab.texts(css(".year-box")) == years
  tab.click("Top km/h")
  expect tab.texts(css(".year-box")) == years.reversed()
}
