// How the fifteen households would vote on the draft, and why.
import icons { Icon }
import ./draft
import ./family_dialog
import ./portrait { Portrait }
import ./reasons { speech }
import ./rules/family { Family }
import ./rules/household { dividends }
import ./rules/pledge { pledge_step }
import ./rules/vote { Ballot, count_yes, majority }
import ./runs
import ./session
import ./words { dirhams, signed }

pub view Assembly() {
  live shares = dividends(session.now.households, draft.proposal)

  <ul class="assembly">
    for i, ballot in draft.ballots key i { <Card ballot={ballot} share={@shares[i]}/> }
  </ul>

  // On a narrow screen the show of hands is out of sight from here, so its count is repeated.
  <p class="recount" class.against={draft.refusal is not none} aria-hidden="true"><Outcome/></p>
  <p class="note">
    "The number by each vote is how much better or worse the household rates this budget than last year's, in dirhams. "
    "Choose a household to see its sums. "
    <span class="shares-total">"The fifteen dividends come to {dirhams(@shares.sum())}."</span>
  </p>
}

view Card(ballot: Ballot, share: Int) {
  live home = ballot.household

  <li class="household" class.against={not ballot.is_yes()}>
    <div class="face">
      <Portrait family={@home.family} year={session.now.year} is_yes={ballot.is_yes()}/>
    </div>
    <button class="name plain" on.click={family_dialog.open(@home.family)}>
      {words.full_name(@home.family, session.now.year)}
    </button>
    <span class="vote">
      if ballot.is_yes() { "Yes" } else { "No" }
      if ballot.gain() != 0 { " {signed(ballot.gain())}" }
    </span>
    <q class.indifferent={ballot.reason() is none}>{speech(ballot, session.now.year)}</q>
    <small class="means">
      "{@home.goats.with_noun("goat", "goats")} · {words.savings(@home.savings)}"
    </small>
    <small class="worry">"Worry: {@home.worry(session.now.year).label}"</small>
    <small>"Dividend: " <span class="share">{dirhams(share)}</span></small>
    if @home.owed.total() > 0 {
      <small class="owed">"Still owed: {dirhams(@home.owed.total())}"</small>
    }
    if session.now.can_pledge() { <Pledge family={@home.family}/> }
  </li>
}

// The field takes the arrow keys, so Tab skips the buttons beside it.
view Pledge(family: Family) {
  // The hands follow each digit, and the field keeps a half-typed sum until it's entered or left.
  var typed: Text? = none

  live yearly = Int(draft.proposal.pledge(Int(family)))
  live most = session.now.chest / pledge_step * pledge_step

  fn set(wanted: Int) {
    steps = (wanted.clamp(0, @most) + pledge_step / 2) / pledge_step
    draft.set_pledge(Int(family), steps * pledge_step)
  }

  <fieldset class="pledge" class.made={@yearly != 0} disabled={runs.adopt_for_a_run.running}>
    <legend>"New pledge, dh a year"</legend>
    <button
      class="icon small ghost"
      tabindex="-1"
      aria-label="Pledge less to {family.surname}"
      on.click={set(@yearly - pledge_step)}
    >
      <Icon name={icons.minus}/>
    </button>
    <input
      type="number"
      inputmode="numeric"
      aria-label="Pledge to {family.surname}"
      min="0"
      max={@most}
      step={pledge_step}
      placeholder="0"
      value={@typed else if @yearly > 0 { "{@yearly}" } else { "" }}
      on.input={
        @typed = value
        set(value.to_float()?.to_int_clamped(0, @most) else 0)
      }
      on.change={@typed = none}
      on.blur={@typed = none}
    />
    <button
      class="icon small ghost"
      tabindex="-1"
      aria-label="Pledge more to {family.surname}"
      on.click={set(@yearly + pledge_step)}
    >
      <Icon name={icons.plus}/>
    </button>
  </fieldset>
}

// The show of hands, which sits beside the sliders.
pub view Tally() {
  live amount_cut = session.now.last_plan.total() - session.now.standing_plan().total()
  live nearest = draft.ballots.filter(ballot => not ballot.is_yes()).max_by(ballot => ballot.gain())

  <div class="tally" class.against={draft.refusal is not none}>
    <div class="hands">
      for i, ballot in draft.ballots key i {
        <div class.lowered={not ballot.is_yes()}>
          <Portrait
            family={ballot.household.family}
            year={session.now.year}
            is_yes={ballot.is_yes()}
          />
        </div>
      }
    </div>
    <p class="outcome" role="status"><Outcome/></p>
    <p class="hint">
      if draft.refusal is some(:too_dear(short)) {
        "Take {dirhams(short)} off the budget."
      } else if @nearest is some(ballot) {
        "{words.full_name(ballot.household.family, session.now.year)} is closest to a yes: “{speech(ballot, session.now.year)}”"
      } else if draft.proposal != session.now.standing_plan() {
        "Every hand is up."
      } else if @amount_cut > 0 {
        <strong class="warning">
          "The chest can't pay for last year's plan, so it's been cut by {dirhams(@amount_cut)}."
        </strong>
      } else {
        "Last year's plan always passes. Move a slider, and watch the hands."
      }
    </p>
  </div>
}

view Outcome() {
  live yes = count_yes(draft.ballots)

  "{@yes} for, {draft.ballots.size - @yes} against. "
  match draft.refusal {
    none => "It would pass."
    some(:outvoted(_)) => "It needs {majority}."
    some(:too_dear(_)) => "The chest can't pay."
    some(:too_late_to_pledge) => "It's too late to pledge."
  }
}
