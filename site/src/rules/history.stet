// All that has happened on one plaza: the runs so far, and the pavement that awaits the next.
import ./control { Control }
import ./grid { tile_count }
import ./medals { Par, medal_of, worth }
import ./pavement { Pavement }
import ./plaza { first_year }
import ./run { Run }

pub const years_between_runs = 5
pub const runs_per_plaza = 12

pub type History {
  pub readonly seed: u32,
  pub readonly runs: List<Frozen<Run>> = [],
  pub readonly ground: Frozen<Pavement>,
}
  claim @runs.size <= runs_per_plaza
  // The trees age five years after each run, and each run is on the pavement of its own year.
  claim @ground.year == first_year + 5 * @runs.size
  claim every i, run in @runs { run.ground.year == first_year + 5 * i }
  // A ghost's ground is today's, less just what the roots have lifted since its year.
  claim every run in @runs {
    every tile in 0..tile_count {
      run.ground.heights[tile]
        == @ground.heights[tile] - (@ground.year - run.ground.year) * @ground.lifts[tile]
    }
  }
  // No tile that was broken under an earlier skater is whole today.
  claim every run in @runs {
    every tile in 0..tile_count {
      if run.ground.broken[tile] { @ground.broken[tile] }
    }
  }
  // Every pavement here was laid together, over the same roots.
  claim every run in @runs {
    run.ground.laid_in == @ground.laid_in and run.ground.lifts == @ground.lifts
  }

pub fn History.new(seed: u32) -> History {
  claim result.seed == seed and result.runs.is_empty()
  claim result.ground == Frozen.of(plaza.first_pavement(seed))

  History { seed, ground: Frozen.of(plaza.first_pavement(seed)) }
}

// This takes controls and not a Run, so that no run can be brought in from other ground.
pub fn History.add_run(edit self, controls: [Control]) {
  require not @is_complete()
  claim @runs.size == old @runs.size + 1
  claim every i, earlier in old @runs { identical(@runs[i], earlier) }
  claim @runs[@runs.size - 1].ground == old @ground
  claim @runs[@runs.size - 1].follows(controls)
  claim @seed == old @seed

  @runs.push(Frozen.of(Run.replayed(@ground, controls)))
  @ground = Frozen.of(@ground.after(years_between_runs))
}

// Skates a past year again on its own pavement. Returns true if that takes the place of its run.
pub fn History.rematch(edit self, year: Int, controls: [Control]) -> Bool {
  require @run_in(year) is not none
  spec place = (year - 1970) / 5
  spec ghost = old @runs[place]
  spec skated = Run.replayed(ghost.ground, controls)
  claim ghost.year() == year and @runs.size == old @runs.size

  // It's kept just if it reached more gates, or all eight in less time.
  claim result
    == (skated.splits.size > ghost.splits.size
      or (skated.splits.size == 8 and skated.splits[7] < ghost.splits[7]))
  claim if result { identical(@runs[place], Frozen.of(skated)) } else { identical(self, old self) }
  claim @runs[place].ground == ghost.ground

  // No years go by, and no other year's run changes.
  claim @seed == old @seed and identical(@ground, old @ground)
  claim every i, other in old @runs { other.year() == year or identical(@runs[i], other) }

  // No year is left with fewer gates, a slower finish or a lesser medal, whatever its par.
  claim every i, before in old @runs { @runs[i].splits.size >= before.splits.size }
  claim every i, before in old @runs {
    if before.splits.size == 8 { @runs[i].ticks() <= before.ticks() }
  }

  claim every i, before in old @runs {
    every par: Par {
      worth(medal_of(@runs[i], par)) >= worth(medal_of(before, par))
    }
  }

  index = (year - first_year) / years_between_runs
  run = Run.replayed(@runs[index].ground, controls)
  is_kept = run.beats(@runs[index])
  if is_kept { @runs[index] = Frozen.of(run) }
  is_kept
}

pub fn History.run_in(self, year: Int) -> Frozen<Run>? {
  claim (result is none) == every run in @runs { run.year() != year }
  claim if result is some(found) { identical(found, @runs[(year - 1970) / 5]) }

  @runs.first_where(run => run.year() == year)
}

pub fn History.is_complete(self) -> Bool { @runs.size == runs_per_plaza }

// Only a run that reached every gate can hold the record, and a tie doesn't take it.
pub fn History.record(self) -> Frozen<Run>? {
  claim (result is none) == every run in @runs { run.splits.size < 8 }
  claim if result is some(best) {
    best.splits.size == 8 and any run in @runs { identical(run, best) }
  }

  claim if result is some(best) {
    every run in @runs {
      if run.splits.size == 8 { (best.ticks(), best.year()) <= (run.ticks(), run.year()) }
    }
  }

  @runs.filter(run => run.is_complete()).min_by(run => run.ticks())
}

// Returns the pavement as it was in a year from the first to the present.
pub fn History.ground_in(self, year: Int) -> Frozen<Pavement> {
  require first_year <= year <= @ground.year
  claim result.year == year and result.laid_in == @ground.laid_in and result.lifts == @ground.lifts
  claim every tile in 0..tile_count {
    result.heights[tile] == @ground.heights[tile] - (@ground.year - year) * @ground.lifts[tile]
  }

  run = @runs.get((year - first_year) / years_between_runs) else return @ground
  if run.year() == year { run.ground } else { Frozen.of(run.ground.after(year - run.year())) }
}
