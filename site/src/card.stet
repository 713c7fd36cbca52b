// The card that a rematch ends on.
import extra/data_table
import widgets/dialog
import ./badges { MedalNews }
import ./game
import ./input
import ./rules/legs { Leg, gate_before_worst, legs_of, worst_of }
import ./rules/run { Run }
import ./touch { TapButton }
import ./words

// The ghost is the one that was just raced, even if this rematch has now taken its place.
pub view Card(ghost: Frozen<Run>, is_kept: Bool) {
  // For its first second the card ignores presses, so that a late pump can't dismiss it.
  var is_ready = false
  var early_pointers = Set<Int>()
  live legs = legs_of(game.attempt, ghost)

  task get_ready {
    await sleep(1s)
    @is_ready = true
  }

  <dialog.AlertDialog
    class="rematch-card"
    aria-label="Rematch of {ghost.year()}"
    on.close={if @is_ready { game.review() }}
    on.pointerdown={
      if @is_ready { @early_pointers.swap_remove(event.id) } else { @early_pointers.add(event.id) }
    }
    on.keydown={input.ignore_held_key(event)}
  >
    <header>
      <h2><small>"Rematch of {ghost.year()}"</small>" {words.outcome(game.attempt)}"</h2>
      <p class="verdict">
        if is_kept {
          <strong>"Kept."</strong>
          " It replaces your ghost's {words.outcome(ghost)}."
        } else {
          <strong>"Not kept."</strong>
          " It didn't beat your ghost's {words.outcome(ghost)}."
        }
      </p>
      if game.history.run_in(ghost.year()) is some(best) { <MedalNews run={best}/> }
    </header>
    <LegTable legs={@legs}/>
    <div class="row" class.waiting={not @is_ready}>
      <CardButton
        class="primary"
        autofocus
        is_ready={@is_ready}
        early_pointers={@early_pointers}
        on.press={game.start_rematch(ghost.year())}
      >
        "Again"
      </CardButton>
      if gate_before_worst(@legs) is some(gate) {
        <CardButton
          is_ready={@is_ready}
          early_pointers={@early_pointers}
          on.press={game.start_rematch(ghost.year(), gate: gate)}
        >
          "From gate {gate}"
        </CardButton>
      }
      <CardButton is_ready={@is_ready} early_pointers={@early_pointers} on.press={game.review()}>
        "Back to the map"
      </CardButton>
    </div>
  </dialog.AlertDialog>
}

// Space and the pointers act as they're let go, so each is judged by when it went down. The browser
// would click for Space only while the button looks pressed, which a mouse changes too.
view CardButton(is_ready: Bool, early_pointers: Set<Int>, on.press, children: view(), ...button) {
  var is_space_timely = false

  <TapButton
    ...
    on.press={if is_ready and not early_pointers.has(value) { on.press() }}
    on.keydown={
      if event.key != " " or event.repeat { return }
      @is_space_timely = is_ready
      if not is_ready { event.prevent_default() }
    }
    on.keyup={
      if event.key != " " { return }
      event.prevent_default()
      if @is_space_timely { on.press() }
    }
  >
    children()
  </TapButton>
}

view LegTable(legs: List<Leg>) {
  live worst = worst_of(legs).map(i => legs[i].number)
  live columns = [
    data_table.column("number", "To gate", sortable: false),
    data_table.column("ticks", "You", sortable: false),
    data_table.column("ghost_ticks", "Ghost", sortable: false),
    data_table.column("gap", "Gap", numeric: true, has_data: false),
  ]
  live table = data_table.table(legs, leg => "{leg.number}", @columns)

  <data_table.Table table={@table} label="Legs" cards={false} class="legs">
    view cell(leg, field) {
      match field {
        "number" => {
          "{leg.number}"
          if leg.number == @worst { <b class="worst">"Lost most"</b> }
        }
        "ticks" => "{words.time_or_dash(leg.ticks)}"
        "ghost_ticks" => "{words.time_or_dash(leg.ghost_ticks)}"
        else => <Gap ticks_lost={leg.ticks_lost()}/>
      }
    }
  </data_table.Table>
}

view Gap(ticks_lost: Int?) {
  lost = ticks_lost else 0

  <span class.won={lost < 0} class.lost={lost > 0}>{words.leg_gap(ticks_lost)}</span>
}
