// A medal judges a run against the coach on the same pavement, so that every year is as fair.
import ./coach
import ./pavement { Pavement }
import ./run { Run, time_limit }

// `percent` is how much of par a run may take.
pub table Medal | title: Str | percent: Int {
  gold          | "Gold"     | 105
  silver        | "Silver"   | 115
  bronze        | "Bronze"   | 140
}

// This is in ticks.
pub type Par = Int where 0 <= it <= time_limit

// A coach who falls short has skated for the whole two minutes.
pub fn par_on(ground: Frozen<Pavement>) -> Par {
  spec coached = coach.skate(ground)
  claim coached.ground == ground
  claim result == (if coached.splits.size == 8 { coached.splits[7] } else { 7200 })

  coach.skate(ground).ticks()
}

// The margins are written out here, so that the claims don't follow a slip in the table.
spec fn is_quick_enough(ticks: Int, par: Int, medal: Medal) -> Bool {
  margin = match medal {
    :gold => 5
    :silver => 15
    :bronze => 40
  }

  100 * (ticks - par) <= margin * par
}

// Returns the slowest time that earns the medal, of those that a run can take.
pub fn Medal.target(self, par: Par) -> Int {
  claim 0 <= result <= 7200
  claim every ticks in 0..=7200 { is_quick_enough(ticks, par, self) == (ticks <= result) }

  min(par * @percent / 100, time_limit)
}

pub fn medal_for_finish(ticks: Int, par: Par) -> Medal? {
  require 0 <= ticks <= time_limit
  claim (result == Medal.gold) == is_quick_enough(ticks, par, :gold)
  claim (result == Medal.gold or result == Medal.silver) == is_quick_enough(ticks, par, :silver)
  claim (result is not none) == is_quick_enough(ticks, par, :bronze)

  Medal.all.first_where(medal => ticks <= medal.target(par))
}

pub fn medal_of(run: Run, par: Par) -> Medal? {
  claim result == (if run.splits.size == 8 { medal_for_finish(run.splits[7], par) } else { none })

  if run.is_complete() { medal_for_finish(run.ticks(), par) } else { none }
}

pub table next_up(medal: Medal?) -> Medal? {
  none          => Medal.bronze
  some(:bronze) => Medal.silver
  some(:silver) => Medal.gold
  some(:gold)   => none
}

pub spec fn worth(medal: Medal?) -> Int {
  match medal {
    none => 0
    some(:bronze) => 1
    some(:silver) => 2
    some(:gold) => 3
  }
}
