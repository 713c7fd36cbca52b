// How medals are shown. Each has its name on it, so that nobody has to go by its color.
import ./rules/medals { Medal }
import ./rules/run { Run }
import ./words

pub view Badge(medal: Medal) {
  <span class="medal {medal.name}">{medal.title}</span>
}

// The coach has to skate the year for this, so it's a view that's drawn only when the run changes.
pub view MedalNews(run: Frozen<Run>) {
  <p class="medal-news" role="status">{words.medal_news(run)}</p>
}
