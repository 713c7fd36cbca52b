// All that has happened on one plaza: the runs so far, and the pavement that awaits the next.
import ./control { Control }
import ./grid { tile_count }
import ./pavement { Pavement }
import ./plaza { first_year }
import ./run { Run }

pub const years_between_runs = 5
pub const runs_per_plaza = 12

pub type History {
  pub readonly seed: u32,
  pub readonly runs: List<Frozen<Run>> = [],
  pub readonly ground: Frozen<Pavement>,
}
  claim @runs.size <= runs_per_plaza
  // The trees age five years after each run, and each run is on the pavement of its own year.
  claim @ground.year == first_year + 5 * @runs.size
  claim every i, run in @runs { run.ground.year == first_year + 5 * i }
  // A ghost's ground is today's, less just what the roots have lifted since its year.
  claim every run in @runs {
    every tile in 0..tile_count {
      run.ground.heights[tile]
        == @ground.heights[tile] - (@ground.year - run.ground.year) * @ground.lifts[tile]
    }
  }
  // No tile that was broken under an earlier skater is whole today.
  claim every run in @runs {
    every tile in 0..tile_count {
      if run.ground.broken[tile] { @ground.broken[tile] }
    }
  }
  // Every pavement here was laid together, over the same roots.
  claim every run in @runs {
    run.ground.laid_in == @ground.laid_in and run.ground.lifts == @ground.lifts
  }

pub fn History.new(seed: u32) -> History {
  claim result.seed == seed and result.runs.is_empty()
  claim result.ground == Frozen.of(plaza.first_pavement(seed))

  History { seed, ground: Frozen.of(plaza.first_pavement(seed)) }
}

// This takes controls and not a Run, so that no run can be brought in from other ground.
pub fn History.add_run(edit self, controls: [Control]) {
  require not @is_complete()
  claim @runs.size == old @runs.size + 1
  claim every i, earlier in old @runs { identical(@runs[i], earlier) }
  claim @runs[@runs.size - 1].ground == old @ground
  claim @runs[@runs.size - 1].follows(controls)
  claim @seed == old @seed

  @runs.push(Frozen.of(Run.replayed(@ground, controls)))
  @ground = Frozen.of(@ground.after(years_between_runs))
}

pub fn History.is_complete(self) -> Bool { @runs.size == runs_per_plaza }

// Only a run that reached every gate can hold the record, and a tie doesn't take it.
pub fn History.record(self) -> Frozen<Run>? {
  claim (result is none) == every run in @runs { run.splits.size < 8 }
  claim if result is some(best) {
    best.splits.size == 8 and any run in @runs { identical(run, best) }
  }

  claim if result is some(best) {
    every run in @runs {
      if run.splits.size == 8 { (best.ticks(), best.year()) <= (run.ticks(), run.year()) }
    }
  }

  @runs.filter(run => run.is_complete()).min_by(run => run.ticks())
}

// Returns the pavement as it was in a year from the first to the present.
pub fn History.ground_in(self, year: Int) -> Frozen<Pavement> {
  require first_year <= year <= @ground.year
  claim result.year == year and result.laid_in == @ground.laid_in and result.lifts == @ground.lifts
  claim every tile in 0..tile_count {
    result.heights[tile] == @ground.heights[tile] - (@ground.year - year) * @ground.lifts[tile]
  }

  run = @runs.get((year - first_year) / years_between_runs) else return @ground
  if run.year() == year { run.ground } else { Frozen.of(run.ground.after(year - run.year())) }
}
