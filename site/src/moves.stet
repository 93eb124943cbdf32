// The moves that change the game: adopting a budget, starting over, and following another tab.
import storage
import widgets/dialog
import ./browser_save
import ./draft
import ./rules/game { Game, keeps_the_past }
import ./rules/plan { Plan }
import ./runs
import ./session

pub action adopt_for_a_year() {
  skip if running

  _ = await ask_to_adopt(draft.proposal)
}

// There's a question only if the save is damaged. Adopting replaces that, so a run asks once.
pub fn ask_to_adopt(budget: Plan) -> Bool {
  if session.damage is some(damage) {
    is_sure = await dialog.confirm(
      "Adopt over the damaged save?",
      detail: damage.loss(),
      accept: "Adopt anyway",
      decline: "Keep the save",
      is_destructive: true,
    )
    if not is_sure { return false }
  }

  if browser_save.is_up_to_date() { return adopt(budget) }
  catch_up()
  false
}

// Returns whether it saved.
fn adopt(budget: Plan) -> Bool {
  // What's saved is the game so far, with one more year, which has exactly this budget.
  claim before browser_save.write(written) {
    keeps_the_past(session.played, written) and written.years.size == session.played.years.size + 1
  }

  claim before browser_save.write(written) { written.years.last()?.plan == budget }
  claim result == (browser_save.write called)

  var next = copy session.played
  if not next.propose(budget) { return false }
  browser_save.write(next)
  runs.forget_setbacks()
  draft.discard()
  true
}

pub action ask_to_start_over(rains: u32) {
  skip if running

  which = if rains == session.played.seed { "the same" } else { "different" }
  is_sure = await dialog.confirm(
    "Start over?",
    detail: "This game will be lost, and the next will have {which} rains.",
    accept: "Start a new game",
    decline: "Keep this game",
    is_destructive: true,
  )
  if not is_sure { return }
  if browser_save.is_up_to_date() { start_over(rains) } else { catch_up() }
}

fn start_over(rains: u32) {
  drop_run_and_draft()
  browser_save.write(Game(rains))
  runs.forget_setbacks()
}

pub fn new_rains() -> u32 { u32(Random.below(1_000_000_000)) }

live other_tabs = storage.watch(
  browser_save.storage_key,
  on.outside_change: if not browser_save.is_up_to_date() { catch_up() },
)

// Another tab has changed the save, so this one takes up that game, and drops all that it had under
// way in its own.
fn catch_up() {
  browser_save.load()
  runs.forget_setbacks()

  // A question that's open was about the save that has gone, so it's withdrawn.
  adopt_for_a_year.stop()
  ask_to_start_over.stop()
  drop_run_and_draft()
}

pub fn drop_run_and_draft() {
  runs.adopt_for_a_run.stop()
  draft.discard()
}
