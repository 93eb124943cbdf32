// How far the game has come: the years so far, the latest news and the village's three hopes.
import ./news
import ./rules/calendar { game_length }
import ./rules/legacy { Hope }
import ./rules/run { Setbacks }
import ./rules/village { Village }
import ./rules/year { Year }
import ./words { number }

pub view Hopes(village: Village) {
  <ul class="hopes" aria-label="The village's hopes for year {game_length}">
    for hope in Hope.all {
      reached = hope.progress(village)
      <li class="hope-{hope.name}">
        <span>{hope.label}</span>
        <strong>
          "{number(reached)} of {hope.target}" if hope.is_met(village) { " ✓" }
        </strong>
        <div class="track"><div style.width="{min(reached * 100 / hope.target, 100)}%"></div></div>
      </li>
    }
  </ul>
}

// A woven band, with a stripe for each year in the color of its rain.
pub view Timeline(years: [Year]) {
  <div class="timeline" role="img" aria-label="{years.size} of {game_length} years have passed">
    for i in 0..game_length {
      if years.get(i) is some(year) {
        <span class="rain-{year.rain.name}" data-tip="Year {i + 1}: {year.rain.label}"></span>
      } else {
        <span></span>
      }
    }
  </div>
}

pub view News(latest: Year?, setbacks: Setbacks = Setbacks {}) {
  <p class="news" aria-live="polite">
    if latest is some(year) {
      <strong>"Year {year.start.year} of {game_length}: {year.rain.label}. "</strong>
      told = [news.of_harvest(year)] + news.of_pledges(year)
      {(told + news.of_grove(year) + news.of_families(year) + news.of_run(setbacks)).join(" ")}
    } else {
      <strong>"You're the cooperative's steward for sixty years. "</strong>
      "The argan trees are growing old, and goats eat every seedling. A fence would save some, "
      "but eight of the fifteen households have to vote for it. Propose one, and hear who objects."
    }
  </p>
}
