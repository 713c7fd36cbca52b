import ./coach

test "each run ages the trees five years, and keeps the ground that it was skated on" {
  var history = History(3), skated = List<Run>()
  for _ in 0..12 {
    run = coach.skate(history.ground)
    history.add_run(run.controls)
    skated.push(run)
  }

  expect history.is_complete() and history.ground.year == 2030
  first = plaza.first_pavement(3)
  for i, ghost in history.runs {
    expect ghost.ground.heights == first.after(5 * i).heights
    expect ghost.poses == skated[i].poses
  }

  expect history.ground_in(1998).heights == first.after(28).heights
}

test "the record is the quickest run that reached every gate" {
  var history = History(1)
  history.add_run([Control {}])
  expect history.record() is none
  for _ in 0..2 { history.add_run(coach.skate(history.ground).controls) }
  history.add_run([])
  expect history.runs[2].ticks() < history.runs[1].ticks()
  expect history.record()?.year() == 1980
}
