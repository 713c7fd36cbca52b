import ./coach

test "a tape reads back as the controls that were written" (controls: List<Control>) {
  expect read_tape(write_tape(controls)) == controls
}

expect read_tape("Lr")
  == [Control { steering: :left }, Control { steering: :right, is_crouching: true }]

test "a history comes back from JSON just as it was" {
  var history = History(9)
  for _ in 0..3 { history.add_run(coach.skate(history.ground).controls) }
  expect json.decode<Saved>(json.encode(Saved.of_history(history))).replay() == history
}

test "a save with a strange letter or too many runs is refused" {
  expect json.try_decode<Saved>(`{"seed":1,"tapes":["SSs"]}`) is not none
  expect json.try_decode<Saved>(`{"seed":1,"tapes":["SxS"]}`) is none
  expect json.try_decode<Saved>(`{"seed":1,"tapes":["","","","","","","","","","","","",""]}`)
    is none
}
