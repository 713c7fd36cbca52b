import ./plaza

test "the gates can be reached in every year, whichever way the roots have grown" {
  set_time_limit(120s)
  var ground = plaza.first_pavement(u32(each(1..9)))
  for _ in 0..12 {
    expect skate(Frozen.of(ground)).is_complete()
    ground = ground.after(5)
  }
}

test "neither coasting nor hammering the key gets round, in any year" {
  ticks_per_stance = each(1, 4, 10, 100_000)
  var run = Run(Frozen.of(plaza.first_pavement(1).after(5 * each(0..12))))
  while not run.is_over() {
    run.advance(Control {
      steering: steering(run),
      is_crouching: run.ticks() / ticks_per_stance % 2 == 1,
    })
  }

  expect not run.is_complete()
}
