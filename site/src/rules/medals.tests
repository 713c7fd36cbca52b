import ./plaza

fn ground_of(seed: u32, year: Int) -> Frozen<Pavement> {
  Frozen.of(plaza.first_pavement(seed).after(year - 1970))
}

test "a medal is judged to the tick" {
  par = par_on(ground_of(2, 2025))
  expect par == 1660
  expect [1743, 1744, 1909, 1910, 2324, 2325].map(
    ticks => medal_for_finish(ticks, par)?.name else ""
  ) == ["gold", "silver", "silver", "bronze", "bronze", ""]
  expect Medal.all.map(medal => medal.target(par)) == [1743, 1909, 2324]
}

test "the coach earns gold, and a run that's a tick short of the last gate earns nothing" {
  ground = ground_of(1, each(1970, 2000))
  coached = coach.skate(ground)
  expect medal_of(coached, par_on(ground)) == Medal.gold
  expect medal_of(Run.replayed(ground, coached.controls[..coached.ticks() - 1]), par_on(ground))
    is none
}

test "where the coach falls short, par and every target are two minutes" {
  level = Frozen.of(Pavement.laid(1970, _ => 0.0, _ => 0.0))
  expect not coach.skate(level).is_complete() and par_on(level) == 7200
  expect Medal.all.map(medal => medal.target(7200)) == [7200, 7200, 7200]
  expect medal_for_finish(7200, 7200) == Medal.gold
}
