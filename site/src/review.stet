// The screen between runs, where the lines are compared.
import fields
import icons { Icon }
import extra/data_table
import ./badges { Badge, MedalNews }
import ./contour_map { ContourMap }
import ./draw/colors { color_of }
import ./game
import ./menus { StartButton }
import ./options { Options }
import ./rules/medals { Medal }
import ./rules/run { Run }
import ./words

// `ticks` is none for a run that fell short, which so sorts last.
data Row { year: Int, ticks: Int?, outcome: Text, medal: Medal?, top_speed: F64, distance: F64 }
pub Row is fields.Fields

fn Row.of_run(run: Run, medal: Medal?) -> Row {
  Row {
    year: run.year(),
    ticks: if run.is_complete() { run.ticks() } else { none },
    outcome: words.outcome(run),
    medal,
    top_speed: run.top_speed(),
    distance: run.distance(),
  }
}

pub view Review() {
  <div class="review">
    <header>
      <hgroup>
        <h1>{words.headline(game.history)}</h1>
        <p>{words.latest_result(game.history)}</p>
        if game.history.runs.last() is some(latest) { <MedalNews run={latest}/> }
      </hgroup>
      <Options/>
      <StartButton/>
    </header>
    <ContourMap/>
    <aside>
      <p class="medal-count"><Icon name={icons.medal}/>{words.medal_count(game.medals_won)}</p>
      <RunTable/>
      <p class="muted">
        "Press "
        <Icon name={icons.rotate_ccw}/>
        " to skate a year again, against its ghost. Clear a year's box to hide its line and its ghost."
      </p>
      if not game.history.is_complete() {
        <button on.click={menus.offer_new_plaza()}>"Plant a new plaza"</button>
      }
    </aside>
  </div>
}

view RunTable() {
  live columns = [
    data_table.column("year", "Year"),
    data_table.column("ticks", "Time"),
    data_table.column("top_speed", "Top km/h"),
    data_table.column("distance", "Line"),
    data_table.actions_column("Watch or skate again", width: 76),
  ]
  live rows = List.filled_by(
    game.history.runs.size,
    i => Row.of_run(game.history.runs[i], game.medals_won[i]),
  )
  live table = data_table.table(@rows, row => "{row.year}", @columns, default_sort: "-year")

  <data_table.Table table={@table} label="Runs" cards={false}>
    view cell(row, field) {
      match field {
        "year" => <YearBox year={row.year}/>
        "ticks" => <TimeCell row={row}/>
        "top_speed" => "{words.in_kmh(row.top_speed).to_fixed(1)}"
        "distance" => "{row.distance.to_fixed(0)} m"
        else => <RowButtons year={row.year}/>
      }
    }
  </data_table.Table>
}

view YearBox(year: Int) {
  <label class="year-box">
    <input
      type="checkbox"
      aria-label="Show {year}"
      checked={not game.hidden_years.has(year)}
      on.change={game.set_shown(year, checked)}
    />
    <i style.background-color={color_of(year)}></i>
    "{year}"
  </label>
}

view TimeCell(row: Row) {
  if game.history.record()?.year() == row.year {
    <span class="record" role="img" aria-label="The record">
      <Icon name={icons.trophy}/>
    </span>
  }
  {row.outcome}
  if row.medal is some(medal) { <Badge medal={medal}/> }
}

view RowButtons(year: Int) {
  <div class="row-buttons">
    <button class="ghost icon small" aria-label="Watch {year}" on.click={game.watch(year)}>
      <Icon name={icons.play}/>
    </button>
    <button class="icon small" aria-label="Skate {year} again" on.click={game.start_rematch(year)}>
      <Icon name={icons.rotate_ccw}/>
    </button>
  </div>
}
