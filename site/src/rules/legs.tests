import ./coach
import ./history { History }

test "a leg has a gap only if both skaters finished it" {
  coached = coach.skate(History(1).ground)
  [short, long] = [600, 900].map(ticks => Run.replayed(coached.ground, coached.controls[..ticks]))
    else panic("there are two")
  legs = legs_of(long, short)
  expect legs[2..4] == [
    Leg { number: 3, ticks: 290, ghost_ticks: none },
    Leg { number: 4, ticks: none, ghost_ticks: none },
  ]
  expect legs.filter_map(leg => leg.ticks_lost()) == [0, 0] and worst_of(legs) is none
  expect legs_of(short, long)[2] == Leg { number: 3, ticks: none, ghost_ticks: 290 }
  expect legs_of(coached, short).sum(leg => leg.ticks else 0) == 1919
}

fn losing(gaps: [Int]) -> List<Leg> {
  gaps.map(gap => Leg { number: 1, ticks: 100 + gap, ghost_ticks: 100 })
}

expect worst_of(losing([3, -50, 9, 9, 1])) == 2
expect worst_of(losing([-3, 0, -1])) is none
expect gate_before_worst(losing([3, -50, 9, 9, 1])) == 2 and gate_before_worst(losing([0, 1])) == 1
expect gate_before_worst(losing([9, 9])) is none and gate_before_worst(losing([-3, 0])) is none
