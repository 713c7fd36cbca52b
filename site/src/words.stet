// How figures are written for the player.
import ./rules/history { History }
import ./rules/medals { Medal, medal_of, next_up, par_on }
import ./rules/pavement { Pavement }
import ./rules/plaza
import ./rules/run { Run }

const dash = "–"

pub fn time(ticks: Int) -> Text { "{run.seconds(ticks).to_fixed(2)} s" }
pub fn in_kmh(meters_per_second: F64) -> F64 { meters_per_second * 3.6 }

pub fn outcome(run: Run) -> Text {
  if run.is_complete() { time(run.ticks()) } else { "{run.splits.size}/{plaza.gates.size} gates" }
}

pub fn damage(ground: Pavement) -> Text {
  count = ground.broken_count()
  if count == 0 { "No broken tiles" } else { count.with_noun("broken tile", "broken tiles") }
}

pub fn headline(history: History) -> Text {
  "{history.ground.year}: {state_of_plaza(history.runs.size)}"
}

table state_of_plaza(runs: Size) -> Str {
  0..=1   => "the first ripples"
  2..=3   => "the roots take hold"
  4..=5   => "ripples become rollers"
  6..=7   => "a skate park nobody built"
  8..=9   => "ramps and rubble"
  10..=11 => "broken ridges"
  else    => "the trees have won"
}

pub fn latest_result(history: History) -> Text {
  latest = history.runs.last() else return "Nobody has skated here yet."
  if not latest.is_complete() {
    return "You reached {latest.splits.size} of {plaza.gates.size} gates in {latest.year()}."
  }

  record = history.record() else latest
  opening = "You got round in {time(latest.ticks())} in {latest.year()}"
  if record.year() == latest.year() { return "{opening}. That's the record!" }
  "{opening}, {time(latest.ticks() - record.ticks())} behind your ghost of {record.year()}."
}

pub fn time_or_dash(ticks: Int?) -> Text { ticks.map(it => time(it)) else dash }

// Returns the words for a gap, and those that join them to the name of whoever it's from.
fn standing(ticks_lost: Int) -> (Text, Text) {
  if ticks_lost == 0 { return ("level", " with ") }
  if ticks_lost < 0 { return ("{time(-ticks_lost)} ahead", " of ") }
  ("{time(ticks_lost)} behind", " ")
}

pub fn leg_gap(ticks_lost: Int?) -> Text { ticks_lost.map(lost => standing(lost).0) else dash }

pub fn medal_news(run: Run) -> Text {
  par = par_on(run.ground)
  medal = medal_of(run, par)
  opening = if medal is some(won) {
    "Your medal for {run.year()} is {won.name}."
  } else {
    "No medal for {run.year()} yet."
  }

  next = next_up(medal) else return opening
  "{opening} {next.title} needs {time(next.target(par))}."
}

pub fn medal_count(won: [Medal?]) -> Text {
  Medal.all.map(medal => "{won.count(other => other == medal)} {medal.name}").join(", ")
}

pub fn latest_split(attempt: Run, history: History) -> Text? {
  record = try history.record()
  split_against(attempt, record, "{record.year()}")
}

// Compares a run with a ghost at the last gate that the run reached, if the ghost got that far.
pub fn split_against(attempt: Run, ghost: Run, name: Str) -> Text? {
  (split, gate) = (try attempt.splits.last(), attempt.splits.size)
  (gap, joiner) = standing(split - try ghost.splits.get(gate - 1))
  "Gate {gate}: {gap}{joiner}{name}"
}
