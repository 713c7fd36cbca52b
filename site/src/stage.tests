import math { pi }
import test_tabs { BrowserTab, css, wait }
import ./draw/mosaic { Mosaic }
import ./draw/relief { Relief, headroom, picture_height }
import ./helpers {
  end_here, follow_cues, hex_at, lose_third_leg, open_plaza, open_rematch, past_countdown,
  past_first_second, readouts, save_of, shrink_window, tick_shown,
}
import ./rules/coach
import ./rules/control { Control }
import ./rules/history { History }
import ./rules/pavement { Pavement }
import ./rules/pumps { pumps_between }
import ./rules/rider { Rider }
import ./rules/run { Run, tick_at }
import ./rules/samples { coached_history, go_on, gold_history, idle_until }

with test_tabs

const window_size = Vector(640.0, 480.0)

fn chest_of(run: Run, tick: Int) -> Vector {
  pose = run.poses[tick]
  camera.on_ground(pose.place, run.ground) - Vector(0.0, 0.9 + 0.07 * F64(pose.stance))
}

test "the skater, the cues and a ghost are drawn in their places, unless the ghost is hidden" {
  set_time_limit(240s)
  is_hidden = each(false, true)
  history = coached_history(1)
  tab = open_plaza(save: save_of(history))
  tab.click("See the map")
  if is_hidden { tab.click("Show 1970") }
  tab.click("Skate 1975")
  wait(8300ms)
  tab.click("Pause")
  wait(1500ms)

  tick = tick_shown(tab)
  coasting = Run.replayed(history.ground, List.filled(tick, Control {}))
  gap = F64(coasting.splits[0] - history.runs[0].splits[0]) / 60.0
  expect tab.texts(css(".split-time")) == ["Gate 1: {gap.to_fixed(2)} s behind 1970"]

  screen = window_size
  lens = Camera.following(coasting.rider(), screen)
  living = lens.to_screen(chest_of(coasting, tick), screen)
  expect hex_at(tab, ".stage", living.x, living.y) == "#ff8a1f"

  // An arrow points to the second gate, and the guide is amber just where the ground falls.
  (rider, ground) = (coasting.rider(), history.ground)
  to_gate = Vector.at_angle((Vector(38.0, 30.5) - rider.place).angle())
  arrow = lens.to_screen(camera.on_ground(rider.place + to_gate * 3.9, ground), screen)
  if is_hidden {
    expect hex_at(tab, ".stage", arrow.x, arrow.y) == "#ff3d81"
    for meters in [1.35, 2.7, 4.05, 5.4] {
      dot = lens.to_screen(camera.on_ground(rider.ahead(meters), ground), screen)
      falls = ground.meters_at(rider.ahead(meters - 0.1))
          - ground.meters_at(rider.ahead(meters + 0.1))
        > 0.002
      expect hex_at(tab, ".stage", dot.x, dot.y) == (if falls { "#ffb020" } else { "#19d3bd" })
    }
  }

  // The ghost of 1970 is a see-through yellow.
  ghost = lens.to_screen(chest_of(history.runs[0], tick), screen)
  color = tab.color_at(css(".stage"), ghost.x, ghost.y)
  expect (color.g > color.b + 80) == not is_hidden
}

fn camera_at_start() -> Camera {
  Camera.following(Run(History(1).ground).rider(), window_size)
}

// Pictures are compared along columns of this many pixels, to the right of the window's middle.
const column_height = 200

// `greens` has how green a pavement's picture is at each of those pixels.
data Candidate { seed: u32, year: Int, greens: List<Int> }

// Returns the seed and the year of the pavement whose picture is most like what's on the stage.
fn pavement_shown(tab: BrowserTab, lens: Camera, is_sharp: Bool = false) -> (u32, Int) {
  pixels = List.filled_by(70 * column_height, i => {
    Vector(F64(280 + i / column_height * 5) + 0.5, F64(160 + i % column_height) + 0.5)
  })

  points = pixels.map(pixel => lens.center + (pixel - window_size / 2.0) / lens.scale)
  mosaic = Mosaic(if is_sharp { 56 } else { 22 })
  var candidates = List<Candidate>()
  for seed in [u32(1), 2] {
    history = idle_until(2030, History(seed))
    for year in 1970..=2030 by 5 {
      candidates.push(Candidate {
        seed,
        year,
        greens: greens_at(points, history.ground_in(year), mosaic),
      })
    }
  }

  // Most pixels hardly change in five years, so this reads those where a wave's edge has moved, and
  // that no tree's crown hides.
  in_view = List.filled_by(pixels.size, i => Int(i)).filter(i => not is_near_a_tree(points[i]))
  var samples = List<(Int, Int)>()
  for next in 1..candidates.size {
    (before, after) = (candidates[next - 1].greens, candidates[next].greens)
    telling = in_view.sorted_by(i => -(before[i] - after[i]).abs())
    for i in telling[..6] {
      samples.push((i, Int(tab.color_at(css(".stage"), pixels[i].x, pixels[i].y).g)))
    }
  }

  ranked = candidates.sorted_by(it => samples.sum(((i, green)) => (it.greens[i] - green).abs()))
  (ranked[0].seed, ranked[0].year)
}

fn is_near_a_tree(point: Vector) -> Bool {
  plaza.trees.any(tree => point.distance_to(camera.project(tree, 4.0)) < 6.0)
}

fn greens_at(points: [Vector], ground: Pavement, mosaic: Mosaic) -> List<Int> {
  (relief, scale) = (Relief(ground), F64(mosaic.pixels_per_meter))
  points.chunks(column_height).list().flat_map(column => {
    strip = relief.paint_strip((column[0].x * scale).to_int_clamped(), 1, mosaic)
    column.map(point => {
      y = ((point.y + headroom) / picture_height * F64(strip.height)).to_int_clamped()
      Int(strip.rgba[4 * y + 1])
    })
  })
}

test "the title shows 2005, with the roots of whichever plaza is planted" {
  set_time_limit(240s)
  tab = open_plaza(save: save_of(idle_until(2030, History(1))))

  // This holds the title's skater still, five seconds into their run.
  tab.set_reduced_motion(true)
  tab.reload()
  wait(2800ms)
  expect pavement_shown(tab, camera_of_title(1)) == (1, 2005)

  tab.click("Plant a new plaza")
  tab.click("Start again")
  wait(2800ms)
  expect pavement_shown(tab, camera_of_title(2)) == (2, 2005)
}

fn camera_of_title(seed: u32) -> Camera {
  Camera.beside_title(Demo(History(seed).ground).star.poses[300], window_size)
}

test "a run is skated on its own year's picture, whether that's before or after the title's" {
  set_time_limit(240s)
  year = each(1970, 2025)
  tab = open_plaza(save: save_of(idle_until(year, History(1))))
  tab.click("Skate {year}")
  tab.click("Pause")
  wait(3s)
  expect pavement_shown(tab, camera_at_start()) == (1, year)

  // By now the sharp picture has taken the coarse one's place.
  wait(5s)
  expect pavement_shown(tab, camera_at_start(), is_sharp: true) == (1, year)
}

test "a watched run is shown on its own year's pavement, and the next run on today's" {
  set_time_limit(240s)
  tab = open_plaza(save: save_of(idle_until(2025, History(1))))
  tab.click("See the map")
  for year in [2020, 1975] {
    tab.click("Watch {year}")
    wait(2300ms)
    expect pavement_shown(tab, camera_at_start()) == (1, year)
    tab.click("Back to the map")
  }

  tab.click("Skate 2025")
  wait(2800ms)
  expect pavement_shown(tab, camera_at_start()) == (1, 2025)
}

test "a rematch is shown on its own year's picture, and the next run on today's" {
  set_time_limit(6m)
  tab = open_plaza(save: save_of(idle_until(2025, History(1))))
  tab.click("See the map")
  for (button, year) in [
    ("Skate 1970 again", 1970), ("Skate 2010 again", 2010), ("Skate 2025", 2025),
  ] {
    tab.click(button)
    wait(2800ms)
    expect pavement_shown(tab, camera_at_start()) == (1, year)
    tab.click("Pause")
    if year < 2025 { tab.click("Back to the map") }
  }
}

test "the time-lapse ends on the next run's pavement" {
  set_time_limit(240s)
  tab = open_plaza(save: save_of(idle_until(1990, History(1))))
  tab.click("Skate 1990")
  end_here(tab, after: past_countdown)
  wait(4200ms)
  expect pavement_shown(tab, Camera.overview(window_size)) == (1, 1995)
}

test "a ghost rides at its own year's height, where today's ground is far higher" {
  set_time_limit(240s)
  history = idle_until(2025, coached_history(1))
  tab = open_plaza(save: save_of(history))
  tab.click("Skate 2025")
  wait(8700ms)
  tab.click("Pause")
  wait(1500ms)

  tick = tick_shown(tab)
  (ghost, living) = (history.runs[0], Run.replayed(history.ground, List.filled(tick, Control {})))
  place = ghost.poses[tick].place
  expect history.ground.meters_at(place) - ghost.ground.meters_at(place) > 0.4

  // This is the dark end of the tag that floats over the ghost, which is half a meter tall.
  tag = camera.on_ground(place, ghost.ground) + Vector(0.53, -2.9)
  pixel = Camera.following(living.rider(), window_size).to_screen(tag, window_size)
  expect hex_at(tab, ".stage", pixel.x, pixel.y) == "#191b26"
}

// Returns the middle of each dot, and some points of the arrow unless the gate is too near for one.
fn guide_points(rider: Rider, gate: Vector, ground: Pavement) -> List<Vector> {
  dots = List.filled_by(15, i => camera.on_ground(rider.ahead(0.45 * F64(i + 2)), ground))
  if rider.place.distance_to(gate) < 6.0 { return dots }
  out = Vector.at_angle((gate - rider.place).angle())
  height = ground.meters_at(rider.place + out * 3.6)
  dots + [(2.9, 0.0), (3.4, 0.0), (3.85, 0.25), (3.85, -0.25), (4.2, 0.0)].map(((along, aside)) => {
    camera.project(rider.place + out * along + out.turned_right() * aside, height)
  })
}

fn points_round(center: Vector, radius: F64, ground: Pavement) -> List<Vector> {
  List.filled_by(
    8,
    i => camera.on_ground(center + Vector.at_angle(F64(i) * pi / 4.0) * radius, ground),
  )
}

fn colors_at(tab: BrowserTab, points: [Vector], lens: Camera, screen: Vector) -> List<Text> {
  points
    .map(point => lens.to_screen(point, screen))
    .filter(pixel => 0.0 <= pixel.x < screen.x and 0.0 <= pixel.y < screen.y)
    .map(pixel => hex_at(tab, ".stage", pixel.x, pixel.y))
}

fn is_cue_color(color: Str) -> Bool { color is "#ffb020" | "#19d3bd" | "#ff3d81" }

// Ghosts that never left the start melt away within a second, as if they'd been switched off.
fn before_2025(has_ghosts: Bool) -> History {
  idle_until(2025, coached_history(if has_ghosts { 11 } else { 0 }))
}

// An eighth of a second is exact in binary, so a test can tell just which pose the page has drawn.
fn open_at_eight_frames_a_second(history: History) -> BrowserTab {
  tab = open_plaza(save: save_of(history))
  tab.set_frame_rate(8)
  wait(1s)
  tab
}

const desktop = Vector(1280.0, 800.0)

// Follows the cues for nine seconds of 2025, and pauses there. Returns the skater.
fn skate_past_gate_2(tab: BrowserTab, ground: Frozen<Pavement>) -> Rider {
  if not tab.is_checked("Steer for me") { tab.click("Steer for me") }
  tab.click("Skate 2025")
  shrink_window(tab)
  var run = Run(ground)
  for is_crouching in follow_cues(tab, 12s, frame: 125ms) {
    run.advance(Control { steering: coach.steering(run), is_crouching })
  }

  tab.resize(1280, 800)
  tab.click("Pause")
  wait(2500ms)
  expect readouts(tab)[1..3] == ["2/8", "9.00 s"]
  run.rider()
}

fn end_of_tag(ghost: Run) -> Vector {
  camera.on_ground(ghost.poses[540].place, ghost.ground) + Vector(0.53, -2.9)
}

test "just behind a pack of eleven ghosts, the dots and the arrow keep their colors" {
  set_time_limit(6m)
  history = coached_history(11)
  [alone, in_pack] = [false, true].map(has_ghosts => {
    tab = open_at_eight_frames_a_second(before_2025(has_ghosts))
    rider = skate_past_gate_2(tab, history.ground)
    lens = Camera.following(rider, desktop)
    guide = colors_at(tab, guide_points(rider, plaza.gates[2], history.ground), lens, desktop)
    ghosts = history.runs.map(ghost => {
      colors_at(tab, points_round(ghost.poses[540].place, 0.8, ghost.ground), lens, desktop)
    })

    tags = colors_at(tab, history.runs.map(ghost => end_of_tag(ghost)), lens, desktop)
    tab.close()
    (guide, ghosts, tags)
  }) else panic("there are two")

  // The nearest three dots lie in the skater's own shadow.
  expect alone.0.size == 20 and alone.0[3..].all(color => is_cue_color(color))
  expect in_pack.0 == alone.0

  // The ghosts of 1985 to 2020 are so close that only the last of them wears its tag.
  expect in_pack.2[3..10] == alone.2[3..10] and in_pack.2[10] != alone.2[10]

  // Each ghost's patch still shows, except where a cue or the skater lies over it.
  for ghost in 0..11 {
    expect [0, 1, 2, 3, 4, 5, 6, 7].count(i => in_pack.1[ghost][i] != alone.1[ghost][i]) >= 4
  }
}

// Returns the colors of the dots, the arrow and the next gate's ring, twice a second to gate 3.
fn watch_the_cues(tab: BrowserTab, run: Run) -> List<List<Text>> {
  tab.click("See the map")
  tab.click("Watch {run.year()}")
  var lens = camera_at_start(), colors = List<List<Text>>()
  for frame in -11..=96 {
    wait(125ms)
    time = F64(frame) / 8.0
    rider = run.pose_after(time)
    lens = lens.eased_toward(Camera.following(rider, window_size), 0.125)
    if frame < 16 or frame % 4 != 0 { continue }

    gate = plaza.gates[run.gates_reached_by(tick_at(time))]
    ring = points_round(gate, 2.2, run.ground)
    colors.push(colors_at(tab, guide_points(rider, gate, run.ground) + ring, lens, window_size))
  }

  colors
}

test "at no moment of a watched run does a ghost change a dot, the arrow or the next gate's ring" {
  set_time_limit(6m)
  [alone, in_pack] = [false, true].map(has_ghosts => {
    var history = before_2025(has_ghosts)
    history.add_run(coach.skate(history.ground).controls)
    tab = open_at_eight_frames_a_second(history)
    colors = watch_the_cues(tab, history.runs[11])
    tab.close()
    colors
  }) else panic("there are two")

  // The rest are behind the skater, their shadow, a tree or a gate.
  expect alone.sum(colors => colors.count(color => is_cue_color(color))) > 350
  for moment, colors in in_pack { expect (moment, colors) == (moment, alone[moment]) }
}

test "a watched run has the ghosts that came before it, unless they're hidden, and no later ones" {
  set_time_limit(6m)
  runs = coached_history(6).runs
  var lens = camera_at_start()
  for frame in 1..=40 {
    goal = Camera.following(runs[1].pose_after(F64(frame) / 8.0), window_size)
    lens = lens.eased_toward(goal, 0.125)
  }

  // These are where each of the six skaters and its patch would be, five seconds in.
  points =
    runs.flat_map(run => points_round(run.poses[300].place, 0.8, run.ground) + [chest_of(run, 300)])
  [of_six, of_two, alone] = [(6, false), (2, false), (6, true)].map(((count, is_hidden)) => {
    tab = open_at_eight_frames_a_second(coached_history(count))
    tab.click("See the map")
    if is_hidden { tab.click("Show 1970") }
    tab.click("Watch 1975")
    wait(6500ms)
    expect tick_shown(tab) == 300
    colors = colors_at(tab, points, lens, window_size)
    tab.close()
    colors
  }) else panic("there are three")

  expect of_six.size == points.size and of_six == of_two and alone != of_six
}

test "a rematch has its own year's ghost and no other, even if that year's box is cleared" {
  set_time_limit(10m)
  history = coached_history(12)
  coasting = Run.replayed(history.runs[0].ground, List.filled(300, Control {}))
  lens = Camera.following(coasting.rider(), window_size)
  [empty, alone, among_others] = [0, 1, 12].map(coached_runs => {
    tab = open_at_eight_frames_a_second(idle_until(2030, coached_history(coached_runs)))
    tab.click("See the map")
    if coached_runs == 12 { tab.click("Show 1970") }
    tab.click("Skate 1970 again")
    wait(8s)
    tab.click("Pause")
    wait(2500ms)
    expect tick_shown(tab) == 300
    chests = colors_at(tab, history.runs.map(ghost => chest_of(ghost, 300)), lens, window_size)
    tab.close()
    chests
  }) else panic("there are three")

  expect history.runs[0].ground.broken_count() == 0
  expect alone.size == 12 and alone[0] != empty[0] and among_others == alone
}

test "at a gate the skater holds still, crouched and with no figures, and then goes with the ghost" {
  set_time_limit(10m)
  history = gold_history()
  ghost = history.runs[3]
  (rider, ground) = (ghost.poses[477], ghost.ground)
  tab = open_rematch(history, 1985)
  lose_third_leg(tab, history)
  wait(past_first_second)
  tab.click("From gate 2")
  tab.resize(1280, 800)
  wait(2s)

  // The ghost's last pump would have a green figure, and this is its right end.
  pump = pumps_between(ghost, 418, 477).last() else panic("the coach pumps into gate 2")
  figure = camera.on_ground(ghost.poses[pump.tick].place, ground)
    + Vector(0.53, -3.0 - F64(477 - pump.tick) / 60.0)
  lens = Camera.over(rider.place, desktop)
  for _ in 0..2 {
    pixel = lens.to_screen(figure, desktop)
    color = tab.color_at(css(".stage"), pixel.x, pixel.y)
    expect color.g < color.r + 40

    // A standing skater's pink helmet is over two meters up.
    feet = camera.on_ground(rider.place, ground)
    column = List.filled_by(26, tenths => feet - Vector(0.0, 0.1 * F64(tenths)))
    helmet = colors_at(tab, column, lens, desktop).find_last_where(it => it == "#ff3d81")
    expect helmet is some(11..=15)
    wait(800ms)
  }

  // The ghost's tag is faint until it has pulled three meters ahead.
  wait(3200ms)
  tab.click("Pause")
  wait(2500ms)
  tick = tick_shown(tab)
  standing = go_on(ground, ghost.controls[..477], is_pumping: false)

  // This is the tag's left end, since the arrow is painted over its right.
  tag = camera.on_ground(ghost.poses[tick].place, ground) + Vector(-0.53, -2.9)
  moved = Camera.following(standing.poses[tick], desktop)
  expect standing.poses[tick].place.distance_to(ghost.poses[tick].place) > 3.0
  expect colors_at(tab, [chest_of(standing, tick), tag], moved, desktop) == ["#e0338f", "#191b26"]
}

test "while the years pass, the whole plaza shows between the sea and the sand" {
  set_time_limit(120s)
  tab = open_plaza()
  tab.click("Skate 1970")
  end_here(tab, after: past_countdown)
  wait(3s)
  sea = tab.color_at(css(".stage"), 600.0, 5.0)
  sand = tab.color_at(css(".stage"), 600.0, 475.0)
  expect sea.b > sea.r and sand.r > sand.b
}
