// "Adopt for 5 years": a run of moves, and what it has to tell afterward.
import ./draft
import ./moves { ask_to_adopt }
import ./rules/run { Setbacks, next_budget, setbacks_in }
import ./session

pub const years_in_a_run = 5

// A run shows each year for this long, so that the player can watch it go by.
pub const pause_in_a_run = 500ms

// Where a run has fallen short of what it was set to, until the game next changes.
pub var setbacks = Setbacks {}

// The first year adopts the draft, pledges and all, and each later one starts again from its lines.
pub action adopt_for_a_run() {
  skip if running

  (mine, first) = (draft.proposal, session.played.years.size)
  for passed in 0..years_in_a_run {
    budget = if passed == 0 { mine } else { next_budget(session.now, mine) }
    if not await ask_to_adopt(budget) { return }
    @setbacks = setbacks_in(session.played.years[first..], mine)
    await sleep(pause_in_a_run)
  }
}

pub fn forget_setbacks() { @setbacks = Setbacks {} }
