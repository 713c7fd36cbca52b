import ./rules/coach
import ./rules/control { Control }

expect time(1830) == "30.50 s" and in_kmh(5.0) == 18.0

test "a result says how far the skater got, and how it compares with the record" {
  var history = History(1)
  history.add_run(List.filled(600, Control {}))
  expect latest_result(history) == "You reached 1 of 8 gates in 1970."

  history.add_run(coach.skate(history.ground).controls)
  first = history.runs[1].ticks()
  expect latest_result(history) == "You got round in {time(first)} in 1975. That's the record!"

  for _ in 0..5 { history.add_run(coach.skate(history.ground).controls) }
  for _ in 0..4 { history.add_run([]) }
  history.add_run(coach.skate(history.ground).controls)
  (best, last) = (history.runs[6].ticks(), history.runs[11].ticks())
  expect latest_result(history)
    == "You got round in {time(last)} in 2025, {time(last - best)} behind your ghost of 2000."
}

test "a split compares the same gate of this run and the record" {
  var history = History(1)
  slow = coach.skate(history.ground)
  expect latest_split(slow, history) is none

  history.add_run([])
  record = coach.skate(history.ground)
  history.add_run(record.controls)
  quick = coach.skate(history.ground)
  halfway = Run.replayed(slow.ground, slow.controls[..slow.splits[3]])
  expect latest_split(Run(history.ground), history) is none
  expect latest_split(record, history) == "Gate 8: level with 1975"
  expect latest_split(quick, history)
    == "Gate 8: {time(record.ticks() - quick.ticks())} ahead of 1975"
  expect latest_split(halfway, history)
    == "Gate 4: {time(slow.splits[3] - record.splits[3])} behind 1975"
}
