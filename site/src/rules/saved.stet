// A history as it's kept in the browser. Only the seed and the controls are saved, so a ghost
// that's loaded has to skate its run again, by the same rules and on its own year's pavement.
import json { Json }
import ./control { Control, Steering }
import ./history { History, runs_per_plaza }

// A tape has a letter for each tick, which is a capital while the skater stands.
const letters = "LSRlsr"
type Tape = Text where it.bytes.all(letter => letters.has(letter))

pub data Saved { seed: u32 = 1, tapes: List<Tape> = [] } where tapes.size <= runs_per_plaza
pub Saved is Json

pub fn Saved.of_history(history: History) -> Saved {
  Saved { seed: history.seed, tapes: history.runs.map(run => write_tape(run.controls)) }
}

pub fn Saved.replay(self) -> History {
  var history = History(@seed)
  for tape in @tapes { history.add_run(read_tape(tape)) }
  history
}

fn write_tape(controls: [Control]) -> Tape {
  var tape = ""
  for control in controls {
    tape.push(letters[Int(control.steering) + (if control.is_crouching { 3 } else { 0 })])
  }

  tape
}

fn read_tape(tape: Tape) -> List<Control> {
  tape.bytes.map(letter => {
    number = letters.find(letter) else panic("a tape has only these letters")
    Control { steering: Steering.all[number % 3], is_crouching: number >= 3 }
  })
}
