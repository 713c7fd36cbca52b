// The card that a rematch ends on.
import extra/data_table
import widgets/dialog
import ./badges { MedalNews }
import ./game
import ./input
import ./rules/legs { Leg, gate_before_worst, legs_of, worst_of }
import ./rules/run { Run }
import ./touch { TapButton }
import ./words

// The card has a button for each of these.
type Choice = again | from_gate(Size) | map

fn choices_after(legs: [Leg]) -> List<Choice> {
  gate = gate_before_worst(legs) else return [:again, :map]
  [:again, :from_gate(gate), :map]
}

fn Choice.label(self) -> Text {
  match self {
    :again => "Again"
    :from_gate(gate) => "From gate {gate}"
    :map => "Back to the map"
  }
}

fn Choice.follow(self, year: Int) {
  match self {
    :again => game.start_rematch(year)
    :from_gate(gate) => game.start_rematch(year, gate: gate)
    :map => game.review()
  }
}

// The ghost is the one that was just raced, even if this rematch has now taken its place.
pub view Card(ghost: Frozen<Run>, is_kept: Bool) {
  live first_second = press_guard()
  live legs = legs_of(game.attempt, ghost)

  <dialog.AlertDialog
    class="rematch-card"
    aria-label="Rematch of {ghost.year()}"
    on.close={if @first_second.is_over { game.review() }}
    on.pointerdown={@first_second.note_pointer(event.id)}
    on.keydown={input.ignore_held_key(event)}
  >
    <header>
      <h2><small>"Rematch of {ghost.year()}"</small>" {words.outcome(game.attempt)}"</h2>
      <p class="verdict">
        if is_kept {
          <strong>"Kept."</strong>
          " It replaces your ghost's {words.outcome(ghost)}."
        } else {
          <strong>"Not kept."</strong>
          " It didn't beat your ghost's {words.outcome(ghost)}."
        }
      </p>
      if game.history.run_in(ghost.year()) is some(best) { <MedalNews run={best}/> }
    </header>
    <LegTable legs={@legs}/>
    <div class="row" class.waiting={not @first_second.is_over}>
      for choice in choices_after(@legs) key choice.label() {
        <TapButton
          class.primary={choice == :again}
          autofocus={choice == :again}
          on.press={if @first_second.allows_pointer(value) { choice.follow(ghost.year()) }}
          on.keydown={@first_second.note_key(event, choice)}
          on.keyup={if @first_second.takes_key_up(event, choice) { choice.follow(ghost.year()) }}
        >
          {choice.label()}
        </TapButton>
      }
    </div>
  </dialog.AlertDialog>
}

// For its first second the card ignores presses, so that a late pump can't dismiss it. Space and
// the pointers act as they're let go, so each is judged by when it went down.
helper press_guard() {
  pub var is_over = false
  var early_pointers = Set<Int>()

  // These are the buttons on which Space has gone down since the first second.
  var armed = Set<Choice>()

  task wait_a_second {
    await sleep(1s)
    @is_over = true
  }

  pub fn note_pointer(id: Int) {
    if @is_over { @early_pointers.swap_remove(id) } else { @early_pointers.add(id) }
  }

  // Enter clicks as it goes down, so it passes for a pointer that was never early.
  pub fn allows_pointer(id: Int) -> Bool { @is_over and not @early_pointers.has(id) }

  pub fn note_key(event: KeyEvent, choice: Choice) {
    if event.key != " " or event.repeat { return }
    if @is_over { @armed.add(choice) } else { event.prevent_default() }
  }

  // Returns whether letting this key go presses the button. The browser isn't left to decide, since
  // it clicks for Space only while the button looks pressed, which a mouse changes too.
  pub fn takes_key_up(event: KeyEvent, choice: Choice) -> Bool {
    if event.key != " " { return false }
    event.prevent_default()
    @armed.has(choice)
  }
}

view LegTable(legs: List<Leg>) {
  live worst = worst_of(legs).map(i => legs[i].number)
  live columns = [
    data_table.column("number", "To gate", sortable: false),
    data_table.column("ticks", "You", sortable: false),
    data_table.column("ghost_ticks", "Ghost", sortable: false),
    data_table.column("gap", "Gap", numeric: true, has_data: false),
  ]
  live table = data_table.table(legs, leg => "{leg.number}", @columns)

  <data_table.Table table={@table} label="Legs" cards={false} class="legs">
    view cell(leg, field) {
      match field {
        "number" => {
          "{leg.number}"
          if leg.number == @worst { <b class="worst">"Lost most"</b> }
        }
        "ticks" => "{words.time_or_dash(leg.ticks)}"
        "ghost_ticks" => "{words.time_or_dash(leg.ghost_ticks)}"
        else => <Gap ticks_lost={leg.ticks_lost()}/>
      }
    }
  </data_table.Table>
}

view Gap(ticks_lost: Int?) {
  lost = ticks_lost else 0

  <span class.won={lost < 0} class.lost={lost > 0}>{words.leg_gap(ticks_lost)}</span>
}
