// A history as it's kept in the browser. Only the seed and the controls are saved, so a ghost
// that's loaded has to skate its run again, by the same rules and on its own year's pavement.
import json { Json }
import ./control { Control, Steering }
import ./history { History, runs_per_plaza }

// A tape has a letter for each tick, which is a capital while the skater stands.
const letters = "LSRlsr"
type Tape = Text where it.bytes.all(letter => letters.has(letter))

pub data Saved { seed: u32 = 1, tapes: List<Tape> = [] } where tapes.size <= runs_per_plaza
pub Saved is Json

pub fn Saved.of_history(history: History) -> Saved {
  claim result.seed == history.seed and result.tapes.size == history.runs.size
  claim every i, run in history.runs { controls_on(result.tapes[i]) == run.controls }

  Saved { seed: history.seed, tapes: history.runs.map(run => write_tape(run.controls)) }
}

pub fn Saved.replay(self) -> History {
  claim result.seed == @seed and result.runs.size == @tapes.size
  claim every i, run in result.runs { run.follows(controls_on(@tapes[i])) }
  claim (result.runs.first()?.ground else result.ground) == History(@seed).ground

  var history = History(@seed)
  for tape in @tapes { history.add_run(read_tape(tape)) }
  history
}

// Players' browsers hold tapes, so a letter's meaning must never change.
spec fn controls_on(tape: Str) -> [Control] {
  tape.bytes.map(letter => Control {
    steering: match letter {
      'L' | 'l' => :left
      'R' | 'r' => :right
      else => :straight
    },
    is_crouching: letter is 'a'..='z',
  })
}

fn write_tape(controls: [Control]) -> Tape {
  claim controls_on(result) == controls

  var tape = ""
  for control in controls {
    tape.push(letters[Int(control.steering) + (if control.is_crouching { 3 } else { 0 })])
  }

  tape
}

fn read_tape(tape: Tape) -> List<Control> {
  claim result == controls_on(tape)

  tape.bytes.map(letter => {
    number = letters.find(letter) else panic("a tape has only these letters")
    Control { steering: Steering.all[number % 3], is_crouching: number >= 3 }
  })
}
