import ./rules/coach
import ./rules/control { Control }
import ./rules/samples { go_on, skate_late }

expect time(1830) == "30.50 s" and in_kmh(5.0) == 18.0

test "a result says how far the skater got, and how it compares with the record" {
  var history = History(1)
  history.add_run(List.filled(600, Control {}))
  expect latest_result(history) == "You reached 1 of 8 gates in 1970."

  history.add_run(coach.skate(history.ground).controls)
  first = history.runs[1].ticks()
  expect latest_result(history) == "You got round in {time(first)} in 1975. That's the record!"

  for _ in 0..5 { history.add_run(coach.skate(history.ground).controls) }
  for _ in 0..4 { history.add_run([]) }
  history.add_run(coach.skate(history.ground).controls)
  (best, last) = (history.runs[6].ticks(), history.runs[11].ticks())
  expect latest_result(history)
    == "You got round in {time(last)} in 2025, {time(last - best)} behind your ghost of 2000."
}

test "a split compares the same gate of this run and the record" {
  var history = History(1)
  slow = coach.skate(history.ground)
  expect latest_split(slow, history) is none

  history.add_run([])
  record = coach.skate(history.ground)
  history.add_run(record.controls)
  quick = coach.skate(history.ground)
  halfway = Run.replayed(slow.ground, slow.controls[..slow.splits[3]])
  expect latest_split(Run(history.ground), history) is none
  expect latest_split(record, history) == "Gate 8: level with 1975"
  expect latest_split(quick, history)
    == "Gate 8: {time(record.ticks() - quick.ticks())} ahead of 1975"
  expect latest_split(halfway, history)
    == "Gate 4: {time(slow.splits[3] - record.splits[3])} behind 1975"
}

test "a finish on either side of each target is told its medal, and the next one's target" {
  (delay, late_ticks, ticks, news): (Int, Int, Int, Text) = each(
    (28, 340, 1743, "Your medal for 2025 is gold."),
    (27, 372, 1744, "Your medal for 2025 is silver. Gold needs 29.05 s."),
    (26, 780, 1909, "Your medal for 2025 is silver. Gold needs 29.05 s."),
    (39, 403, 1910, "Your medal for 2025 is bronze. Silver needs 31.82 s."),
    (29, 1320, 2324, "Your medal for 2025 is bronze. Silver needs 31.82 s."),
    (39, 530, 2325, "No medal for 2025 yet. Bronze needs 38.73 s."),
  )

  // The skater is late for a while, and then as good as the coach.
  ground = Frozen.of(plaza.first_pavement(2).after(55))
  run = go_on(ground, skate_late(ground, delay).controls[..late_ticks], is_pumping: true)
  expect (run.ticks(), medal_news(run)) == (ticks, news)
}
