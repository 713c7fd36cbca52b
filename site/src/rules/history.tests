import ./coach
import ./samples { go_on }

test "each run ages the trees five years, and keeps the ground that it was skated on" {
  var history = History(3), skated = List<Run>()
  for _ in 0..12 {
    run = coach.skate(history.ground)
    history.add_run(run.controls)
    skated.push(run)
  }

  expect history.is_complete() and history.ground.year == 2030
  first = plaza.first_pavement(3)
  for i, ghost in history.runs {
    expect ghost.ground.heights == first.after(5 * i).heights
    expect ghost.poses == skated[i].poses
  }

  expect history.ground_in(1998).heights == first.after(28).heights
}

test "the record is the quickest run that reached every gate" {
  var history = History(1)
  history.add_run([Control {}])
  expect history.record() is none
  for _ in 0..2 { history.add_run(coach.skate(history.ground).controls) }
  history.add_run([])
  expect history.runs[2].ticks() < history.runs[1].ticks()
  expect history.record()?.year() == 1980
}

test "a rematch is kept for more gates or a quicker finish, and for nothing else" {
  var history = History(1)
  coached = coach.skate(history.ground).controls
  history.add_run(coached[..600])
  history.add_run(coach.skate(history.ground).controls)
  before = history

  // Standing for the first three seconds costs time, and still gets round.
  slow = go_on(history.runs[0].ground, List.filled(180, Control {}), is_pumping: true)
  expect slow.is_complete() and slow.ticks() > coached.size
  expect not history.rematch(1970, []) and not history.rematch(1970, coached[..599])
  expect history == before
  expect history.rematch(1970, coached[..900]) and history.runs[0].splits.size == 3
  expect not history.rematch(1970, coached[..850]) and history.runs[0].ticks() == 900
  expect history.rematch(1970, slow.controls) and history.runs[0].ticks() == slow.ticks()
  expect history.rematch(1970, coached) and history.runs[0].ticks() == 1919
  expect not history.rematch(1970, coached) and not history.rematch(1970, slow.controls)
  expect not history.rematch(1970, coached[..1918]) and history.runs[0].is_complete()
  expect history.ground == before.ground and history.runs[1] == before.runs[1]
}

// This finds the neighbors by itself, and shares no code with the pavement.
fn spread_round(column: Int, row: Int, heights: [Int]) -> Int {
  around = [(column - 1, row), (column + 1, row), (column, row - 1), (column, row + 1)]
    .filter(((x, y)) => 0 <= x < 144 and 0 <= y < 84)
    .map(((x, y)) => heights[y * 144 + x])
    .sorted()
  around[around.size - 1] - around[0]
}

test "in each year of a plaza, just the tiles whose neighbors have differed by over 40 cm are broken" {
  var history = History(each(1, 2)), broken = List.filled(144 * 84, false)
  for _ in 0..12 { history.add_run([]) }
  for year in 1970..=2030 {
    ground = history.ground_in(year)
    for tile in 0..broken.size {
      if spread_round(tile % 144, tile / 144, ground.heights) > 400_000 { broken[tile] = true }
    }

    expect ground.broken == broken
  }
}
