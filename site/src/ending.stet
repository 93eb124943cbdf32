// After the last harvest: the village's verdict, and the sixty years to look back over.
import icons { Icon }
import ./moves
import ./progress { News, Timeline }
import ./rules/calendar { game_length }
import ./rules/harvest { Harvest }
import ./rules/legacy { Hope, verdict }
import ./rules/village { founding }
import ./runs
import ./scene/scene { Scene }
import ./session
import ./words { dirhams, number }

pub view Ending() {
  <LookBack/>
  <div class="panel desk"><Verdict/></div>
}

view LookBack() {
  var passed = game_length
  var shows_unchanged = false

  live shown = if @shows_unchanged { session.unchanged } else { session.played }
  live latest = @shown.years.get(@passed - 1)
  live village = @latest?.end else founding()
  live harvest = @latest?.harvest else Harvest(@village, @village.last_plan, :fair)

  action play() {
    restart if running

    for year in 0..=game_length {
      @passed = year
      await sleep(250ms)
    }
  }

  <div class="panel valley">
    <Scene village={@village} harvest={@harvest} rain={@latest?.rain else :fair}/>
    <Timeline years={session.played.years.filter(year => year.start.year <= @passed)}/>
    <div class="look-back">
      <button on.click={if play.running { play.stop() } else { play() }}>
        if play.running {
          <Icon name={icons.square}/> "Stop"
        } else {
          <Icon name={icons.play}/> "Watch it all"
        }
      </button>
      <input
        type="range"
        aria-label="Year to look back on"
        min="0"
        max={game_length}
        value={@passed}
        on.input={
          play.stop()
          @passed = value
        }
      />
      <label>
        <input type="checkbox" role="switch" checked={edit @shows_unchanged}/>"Had nothing changed"
      </label>
    </div>
    if @latest is none {
      <p class="news"><strong>"The grove as you found it."</strong></p>
    } else if @shows_unchanged {
      <p class="news">
        <strong>"Year {@passed} of {game_length}, had nothing changed. "</strong>
        "The rains are the same, but each year repeats the last one's budget, cut down if the chest can't pay."
      </p>
    } else {
      <News latest={@latest}/>
    }
  </div>
}

view Verdict() {
  live judged = verdict(session.now)

  <section class="verdict" aria-label="Verdict">
    <p class="muted">"After sixty harvests"</p>
    <h2 tabindex="-1" autofocus>{@judged.title}</h2>
    <p>{@judged.story}</p>
    if runs.setbacks.cut_in.has(game_length) {
      <p class="last-cut">
        "The run cut your last budget, and the oil is judged by what was adopted."
      </p>
    }
    if session.now.owed() > 0 {
      <p class="unpaid">
        "{dirhams(session.now.owed())} is still owed on pledges, and will never be paid."
      </p>
    }
    <ul>
      for hope in Hope.all {
        unchanged = session.unchanged_history.last() else continue
        <li class.met={hope.is_met(session.now)}>
          <span class="mark">
            if hope.is_met(session.now) { "Met" } else { "Missed" }
          </span>
          <strong>{hope.wish}</strong>
          <small>
            "You leave {number(hope.progress(session.now))}. Had nothing changed: {number(hope.progress(unchanged))}."
          </small>
        </li>
      }
    </ul>
    <button class="primary" on.click={moves.ask_to_start_over(moves.new_rains())}>
      "Play again with new rains"
    </button>
    <button on.click={moves.ask_to_start_over(session.played.seed)}>
      "Try the same rains again"
    </button>
  </section>
}
