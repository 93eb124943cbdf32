// The panel in which the player drafts a budget, and sees whether it would pass.
import icons { Icon }
import ./assembly { Tally }
import ./draft
import ./moves
import ./rules/calendar { last_year_to_pledge, pledge_term }
import ./rules/grove { plot_count }
import ./rules/outlook { Forecast }
import ./rules/plan { Line, Sharing }
import ./runs
import ./session
import ./words { dirhams, signed }

pub view Budget() {
  live forecast = Forecast(session.now, draft.proposal)
  live standing = session.now.standing_plan()
  live is_running = runs.adopt_for_a_run.running

  <section class="budget" aria-label="Budget">
    <header>
      <h2>"Budget for year {session.now.year}"</h2>
      <button
        class="ghost small"
        disabled={draft.proposal == @standing}
        on.click={moves.drop_run_and_draft()}
      >
        "Reset"
      </button>
    </header>
    <Chest/>
    <fieldset disabled={@is_running} aria-label="Spending">
      for line in Line.all { <Spending line={line} forecast={@forecast}/> }
      <div class="segmented" role="group" aria-label="Share the dividend">
        for sharing in Sharing.all {
          <button
            class="small"
            aria-pressed={draft.proposal.sharing == sharing}
            on.click={draft.set_sharing(sharing)}
          >
            {sharing.label}
          </button>
        }
      </div>
      <Pledges/>
    </fieldset>
    <p class="prospect">
      "A fair year would bring in {dirhams(@forecast.harvest.income())}, "
      "against {dirhams(session.now.spending(draft.proposal))} spent."
    </p>
    <Tally/>
    <footer>
      <button
        class="primary"
        disabled={draft.refusal is not none or @is_running}
        on.click={moves.adopt_for_a_year()}
      >
        "Adopt for a year"
      </button>
      <button
        disabled={draft.refusal is not none}
        aria-busy={@is_running}
        on.click={runs.adopt_for_a_run()}
      >
        "Adopt for {runs.years_in_a_run} years"
      </button>
    </footer>
  </section>
}

view Chest() {
  live spent = session.now.spending(draft.proposal)
  live left = session.now.chest - @spent
  live whole = F64(max(max(@spent, session.now.chest), 1))

  <div class="chest">
    <div class="portions" aria-hidden="true">
      for line in Line.all {
        <span
          class="line-{line.name}"
          style.width="{F64(draft.proposal.amount(line)) * 100.0 / @whole}%"
        ></span>
      }
      <span
        class="line-pledges"
        style.width="{F64(@spent - draft.proposal.total()) * 100.0 / @whole}%"
      ></span>
    </div>
    <p>"{dirhams(session.now.chest)} in the chest"</p>
    if @left >= 0 {
      <p>"{dirhams(@left)} unspent"</p>
    } else {
      <p class="danger">"{dirhams(-@left)} too much"</p>
    }
  </div>
}

view Spending(line: Line, forecast: Forecast) {
  live amount = Int(draft.proposal.amount(line))
  live change = @amount - session.now.standing_plan().amount(line)
  live steps = session.now.chest / line.step
  live most = Int(line.step) * (if line == :fences { min(@steps, plot_count) } else { @steps })

  fn set(wanted: Int) { draft.set_amount(line, wanted.clamp(0, @most)) }

  <div class="spending line-{line.name}">
    <label for="spend-{line.name}">{line.label}</label>
    <span class="change">
      if @change != 0 { {signed(@change)} }
    </span>
    <strong class="amount">{dirhams(@amount)}</strong>
    <div class="slider">
      <button
        class="icon small ghost"
        aria-label="Less on {line.name}"
        on.click={set(@amount - line.step)}
      >
        <Icon name={icons.minus}/>
      </button>
      <input
        id="spend-{line.name}"
        type="range"
        min="0"
        max={@most}
        step={line.step}
        value={@amount}
        aria-valuetext={dirhams(@amount)}
        on.input={set(value)}
      />
      <button
        class="icon small ghost"
        aria-label="More on {line.name}"
        on.click={set(@amount + line.step)}
      >
        <Icon name={icons.plus}/>
      </button>
    </div>
    <small>{words.effect(line, session.now, draft.proposal, forecast)}</small>
  </div>
}

view Pledges() {
  live (due, taken) = (session.now.due(), session.now.committed())
  live pledged = draft.proposal.pledged()

  <div class="pledges line-pledges">
    <h3>"Pledges"</h3>
    <button class="small" disabled={not session.now.can_pledge()} on.click={draft.win_the_vote()}>
      "Win the vote"
    </button>
    if @due > @taken {
      <small class="danger">
        "Earlier pledges take all {dirhams(@taken)}, of {dirhams(@due)} due."
      </small>
    } else if @due > 0 {
      <small>"Earlier pledges take {dirhams(@taken)} this year."</small>
    }
    <small>
      if not session.now.can_pledge() {
        "No pledge can be made after year {last_year_to_pledge}."
      } else if @pledged > 0 {
        "New pledges cost {dirhams(@pledged)} this year, and {dirhams(@pledged * pledge_term)} in all."
      } else {
        "No new pledges. Make one on a household's card."
      }
    </small>
    <p class="danger" role="status">
      if draft.is_unwinnable { "No pledges that the chest can pay for would pass it." }
    </p>
  </div>
}
