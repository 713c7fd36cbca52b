// How medals are shown. Each has its name on it, so that nobody has to go by its color.
import ./rules/medals { Medal, par_on }
import ./rules/pavement { Pavement }
import ./rules/run { Run }
import ./words

pub view Badge(medal: Medal) {
  <span class="medal {medal.name}">{medal.title}</span>
}

// The coach has to skate the year for this, so it's a view that's drawn only when the run changes.
pub view MedalNews(run: Frozen<Run>) {
  <p class="medal-news" role="status">{words.medal_news(run)}</p>
}

pub view Targets(ground: Frozen<Pavement>) {
  live par = par_on(ground)

  <dl class="targets panel" aria-label="Targets">
    for medal in Medal.all {
      <div><dt><Badge medal={medal}/></dt><dd>{words.time(medal.target(@par))}</dd></div>
    }
  </dl>
}
