import ./coach

test "a tape reads back as the controls that were written" (controls: List<Control>) {
  expect read_tape(write_tape(controls)) == controls
}

expect read_tape("Lr")
  == [Control { steering: :left }, Control { steering: :right, is_crouching: true }]

test "a history comes back from JSON just as it was" {
  var history = History(9)
  for _ in 0..3 { history.add_run(coach.skate(history.ground).controls) }
  expect json.decode<Saved>(json.encode(Saved.of_history(history))).replay() == history
}

test "a history with rematches comes back too, even after the trees have won" {
  var history = History(9)
  for _ in 0..12 { history.add_run([]) }
  for year in [2025, 1970, 1995] {
    expect history.rematch(year, coach.skate(history.ground_in(year)).controls)
  }

  expect json.decode<Saved>(json.encode(Saved.of_history(history))).replay() == history
}

test "a save with a strange letter or too many runs is refused" {
  expect json.try_decode<Saved>(`{"seed":1,"tapes":["SSs"]}`) is not none
  expect json.try_decode<Saved>(`{"seed":1,"tapes":["SxS"]}`) is none
  expect json.try_decode<Saved>(`{"seed":1,"tapes":["","","","","","","","","","","","",""]}`)
    is none
}

// The first version of the game wrote these saves, and gave the outcomes below. If a change alters
// one, it moves the ghosts in every player's browser too, so don't just record them again.
const twelve_runs: [u8] = embed "earlier_saves/twelve_runs.json"
const mishaps: [u8] = embed "earlier_saves/mishaps.json"

fn outcomes(save: [u8]) -> List<Text> {
  json.decode<Saved>(save).replay().runs.map(run => {
    end = run.rider().place
    line = "{run.distance().to_fixed(3)} m to ({end.x.to_fixed(3)}, {end.y.to_fixed(3)})"
    "{run.year()}: {run.splits.size} gates, {line}, {run.ground.broken_count()} broken"
  })
}

test "twelve whole runs from an earlier save keep their lines" {
  expect outcomes(twelve_runs) == [
    "1970: 8 gates, 163.542 m to (11.261, 24.756), 0 broken",
    "1975: 8 gates, 165.433 m to (11.142, 24.798), 0 broken",
    "1980: 8 gates, 167.388 m to (11.062, 24.860), 0 broken",
    "1985: 8 gates, 168.380 m to (11.007, 24.867), 8 broken",
    "1990: 8 gates, 169.434 m to (10.997, 24.938), 56 broken",
    "1995: 8 gates, 169.921 m to (10.942, 24.945), 164 broken",
    "2000: 8 gates, 169.623 m to (11.016, 24.840), 318 broken",
    "2005: 8 gates, 169.263 m to (11.076, 24.900), 492 broken",
    "2010: 8 gates, 169.355 m to (11.075, 24.828), 684 broken",
    "2015: 8 gates, 168.613 m to (11.040, 24.815), 892 broken",
    "2020: 8 gates, 167.993 m to (11.044, 24.793), 1125 broken",
    "2025: 8 gates, 165.705 m to (11.187, 24.740), 1352 broken",
  ]
}

// The first four runs hit a curb each, and 1990's hits a trunk. 2005's coasts to rest and pumps
// from there, and 2025's circles a trunk on broken tiles. The rest were ended at once.
test "runs from an earlier save that crashed and stalled keep their lines" {
  expect outcomes(mishaps) == [
    "1970: 0 gates, 30.429 m to (29.832, 0.629), 0 broken",
    "1975: 0 gates, 29.463 m to (0.600, 32.882), 0 broken",
    "1980: 0 gates, 52.378 m to (20.186, 40.738), 1 broken",
    "1985: 1 gates, 78.971 m to (71.379, 10.716), 6 broken",
    "1990: 0 gates, 19.809 m to (18.544, 20.780), 30 broken",
    "1995: 0 gates, 0.000 m to (5.800, 9.200), 96 broken",
    "2000: 0 gates, 0.000 m to (5.800, 9.200), 220 broken",
    "2005: 1 gates, 77.115 m to (59.441, 2.062), 404 broken",
    "2010: 0 gates, 0.000 m to (5.800, 9.200), 572 broken",
    "2015: 0 gates, 0.000 m to (5.800, 9.200), 747 broken",
    "2020: 0 gates, 0.000 m to (5.800, 9.200), 965 broken",
    "2025: 0 gates, 66.181 m to (17.229, 21.660), 1149 broken",
  ]
}
