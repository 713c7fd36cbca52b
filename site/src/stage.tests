import test_tabs { css, wait }
import ./helpers { coached_history, hex_at, open_plaza, readouts, save_of }
import ./rules/control { Control }
import ./rules/run { Run }

with test_tabs

fn chest_of(run: Run, tick: Int) -> Vector {
  pose = run.poses[tick]
  camera.on_ground(pose.place, run.ground) - Vector(0.0, 0.9 + 0.07 * F64(pose.stance))
}

test "the skater, the cues and a ghost are drawn in their places, unless the ghost is hidden" {
  set_time_limit(240s)
  is_hidden = each(false, true)
  history = coached_history(1)
  tab = open_plaza(save: save_of(history))
  tab.click("See the map")
  if is_hidden { tab.click("Show 1970") }
  tab.click("Skate 1975")
  wait(8300ms)
  tab.click("Pause")
  wait(1500ms)

  seconds = readouts(tab)[2].cut(' ').0.to_float() else panic("the time is a number")
  tick = (seconds * 60.0).round().to_int_clamped()
  coasting = Run.replayed(history.ground, List.filled(tick, Control {}))
  gap = F64(coasting.splits[0] - history.runs[0].splits[0]) / 60.0
  expect tab.texts(css(".split-time")) == ["Gate 1: {gap.to_fixed(2)} s behind 1970"]

  screen = Vector(640.0, 480.0)
  lens = Camera.following(coasting.rider(), screen)
  living = lens.to_screen(chest_of(coasting, tick), screen)
  expect hex_at(tab, ".stage", living.x, living.y) == "#ff8a1f"

  // An arrow points to the second gate, and the guide is amber just where the ground falls.
  (rider, ground) = (coasting.rider(), history.ground)
  to_gate = Vector.at_angle((Vector(38.0, 30.5) - rider.place).angle())
  arrow = lens.to_screen(camera.on_ground(rider.place + to_gate * 3.9, ground), screen)
  if is_hidden {
    expect hex_at(tab, ".stage", arrow.x, arrow.y) == "#ff3d81"
    for meters in [1.35, 2.7, 4.05, 5.4] {
      dot = lens.to_screen(camera.on_ground(rider.ahead(meters), ground), screen)
      falls = ground.meters_at(rider.ahead(meters - 0.1))
          - ground.meters_at(rider.ahead(meters + 0.1))
        > 0.002
      expect hex_at(tab, ".stage", dot.x, dot.y) == (if falls { "#ffb020" } else { "#19d3bd" })
    }
  }

  // The ghost of 1970 is a see-through yellow.
  ghost = lens.to_screen(chest_of(history.runs[0], tick), screen)
  color = tab.color_at(css(".stage"), ghost.x, ghost.y)
  expect (color.g > color.b + 80) == not is_hidden
}
