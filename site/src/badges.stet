// How medals are shown. Each has its name on it, so that nobody has to go by its color.
import ./rules/medals { Medal }

pub view Badge(medal: Medal) {
  <span class="medal {medal.name}">{medal.title}</span>
}
