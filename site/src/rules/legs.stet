// Where a run won and lost against a ghost. A leg goes from the start or a gate to the next gate.
import fields
import ./plaza
import ./run { Run, same_splits }

// A time is none if that skater never finished the leg.
pub data Leg { number: Int, ticks: Int?, ghost_ticks: Int? }
pub Leg is fields.Fields

pub fn legs_of(run: Run, ghost: Run) -> List<Leg> {
  claim result.size == 8
  claim every i, leg in result {
    leg.number == i + 1 and is_time_of(leg.ticks, run, i) and is_time_of(leg.ghost_ticks, ghost, i)
  }

  List.filled_by(plaza.gates.size, gate => Leg {
    number: gate + 1,
    ticks: ticks_to(run, gate),
    ghost_ticks: ticks_to(ghost, gate),
  })
}

spec fn is_time_of(ticks: Int?, run: Run, gate: Size) -> Bool {
  passed = [0] + run.splits
  if ticks is some(taken) {
    gate < run.splits.size and passed[gate] + taken == passed[gate + 1]
  } else {
    gate >= run.splits.size
  }
}

fn ticks_to(run: Run, gate: Size) -> Int? {
  arrival = try run.splits.get(gate)
  if gate == 0 { arrival } else { arrival - run.splits[gate - 1] }
}

// This is negative for a leg that was won.
pub fn Leg.ticks_lost(self) -> Int? {
  claim match (@ticks, @ghost_ticks) {
    (some(mine), some(theirs)) => result is some(lost) and theirs + lost == mine
    else => result is none
  }

  (try @ticks) - (try @ghost_ticks)
}

// Returns the position of the leg that lost most, or of the earliest of those that tie.
pub fn worst_of(legs: [Leg]) -> Int? {
  claim (result is none) == every leg in legs { (leg.ticks_lost() else 0) <= 0 }
  claim if result is some(worst) {
    0 <= worst < legs.size
      and legs[worst].ticks_lost() is some(most)
      and most > 0
      and every i, leg in legs {
        if leg.ticks_lost() is some(lost) { lost < most or (lost == most and worst <= i) }
      }
  }

  var worst: Int? = none, most = 0
  for i, leg in legs {
    // So far no leg has lost more than `most`, and `worst` is the first that lost that much.
    invariant if worst is some(at) {
      0 <= at < i and most > 0 and legs[at].ticks_lost() == most
    } else {
      most == 0
    }

    invariant every j in 0..i {
      if legs[j].ticks_lost() is some(lost) {
        lost < most or (lost == most and (worst else 0) <= j)
      }
    }

    if leg.ticks_lost() is some(lost) and lost > most { (worst, most) = (i, lost) }
  }

  worst
}

// Returns the gate where the leg that lost most begins. The first leg begins at none.
pub fn gate_before_worst(legs: [Leg]) -> Size? {
  claim if result is some(gate) {
    gate > 0 and worst_of(legs) == gate
  } else {
    (worst_of(legs) else 0) == 0
  }

  worst = try worst_of(legs)
  if worst == 0 { none } else { worst }
}

// Whichever of the two runs the year is left with, it reached the gate on offer and wasn't over.
pub proof fn can_go_from_gate_on_offer(run: Run, ghost: Run) {
  claim if gate_before_worst(legs_of(run, ghost)) is some(gate) {
    gate < run.splits.size
      and gate < ghost.splits.size
      and not run.up_to_gate(gate).is_over()
      and not ghost.up_to_gate(gate).is_over()
  }
}

// However a rematch goes on from a gate, the legs before that gate are level.
pub proof fn earlier_legs_are_level(ghost: Run, gate: Size, attempt: Run) {
  require gate <= ghost.splits.size and attempt.ground == ghost.ground

  spec start = ghost.up_to_gate(gate)

  require start.ticks() <= attempt.ticks() and attempt.controls[..start.ticks()] == start.controls

  claim every i in 0..gate { legs_of(attempt, ghost)[i].ticks_lost() == 0 }

  same_splits(ghost, attempt, start.ticks(), gate)
}
