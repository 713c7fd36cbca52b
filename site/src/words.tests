import ./rules/coach
import ./rules/control { Control }

expect time(1830) == "30.50 s" and in_kmh(5.0) == 18.0

test "a result says how far the skater got, and how it compares with the record" {
  var history = History(1)
  history.add_run(List.filled(600, Control {}))
  expect latest_result(history) == "You reached 1 of 8 gates in 1970."

  history.add_run(coach.skate(history.ground).controls)
  first = history.runs[1].ticks()
  expect latest_result(history) == "You got round in {time(first)} in 1975. That's the record!"

  for _ in 0..5 { history.add_run(coach.skate(history.ground).controls) }
  for _ in 0..4 { history.add_run([]) }
  history.add_run(coach.skate(history.ground).controls)
  (best, last) = (history.runs[6].ticks(), history.runs[11].ticks())
  expect latest_result(history)
    == "You got round in {time(last)} in 2025, {time(last - best)} behind your ghost of 2000."
}
