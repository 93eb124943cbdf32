// The game that's being played, and the moves that change it.
import storage
import widgets/dialog
import ./browser_save
import ./damage { open }
import ./draft
import ./rules/game { Game, keeps_the_past, left_alone }
import ./rules/plan { Plan }
import ./rules/run { Setbacks, next_budget, setbacks_in }
import ./rules/village { Village }

pub const years_in_a_run = 5

// A run shows each year for this long, so that the player can watch it go by.
pub const pause_in_a_run = 500ms

live other_tabs = storage.watch(
  browser_save.storage_key,
  on.outside_change: if not browser_save.is_up_to_date() { catch_up() },
)

// Where a run has fallen short of what it was set to, until the game next changes.
pub var setbacks = Setbacks {}

pub live (played, damage) = open(browser_save.text_in_play)
pub live now = @played.now

// The village year by year, and what it would have been with the same rains and no changes.
live seed = @played.seed
pub live unchanged = left_alone(@seed)
pub live history = @played.history()
pub live old_ways: List<Village> = @unchanged.history()[..@history.size]

pub fn drop_draft() {
  adopt_for_a_run.stop()
  draft.discard()
}

pub action ask_to_start_over(rains: u32) {
  skip if running

  which = if rains == @seed { "the same" } else { "different" }
  is_sure = await dialog.confirm(
    "Start over?",
    detail: "This game will be lost, and the next will have {which} rains.",
    accept: "Start a new game",
    decline: "Keep this game",
    is_destructive: true,
  )
  if not is_sure { return }
  if browser_save.is_up_to_date() { start_over(rains) } else { catch_up() }
}

fn start_over(rains: u32) {
  drop_draft()
  browser_save.write(Game(rains))
  @setbacks = Setbacks {}
}

pub fn new_rains() -> u32 { u32(Random.below(1_000_000_000)) }

pub action adopt_for_a_year() {
  skip if running

  _ = await ask_to_adopt(draft.proposal)
}

// The first year adopts the draft, pledges and all, and each later one starts again from its lines.
pub action adopt_for_a_run() {
  skip if running

  (mine, first) = (draft.proposal, @played.years.size)
  for passed in 0..years_in_a_run {
    budget = if passed == 0 { mine } else { next_budget(@now, mine) }
    if not await ask_to_adopt(budget) { return }
    @setbacks = setbacks_in(@played.years[first..], mine)
    await sleep(pause_in_a_run)
  }
}

// There's a question only if the save is damaged. Adopting replaces that, so a run asks once.
fn ask_to_adopt(budget: Plan) -> Bool {
  if @damage is some(damage) {
    is_sure = await dialog.confirm(
      "Adopt over the damaged save?",
      detail: damage.loss(),
      accept: "Adopt anyway",
      decline: "Keep the save",
      is_destructive: true,
    )
    if not is_sure { return false }
  }

  if browser_save.is_up_to_date() { return adopt(budget) }
  catch_up()
  false
}

// Returns whether it saved.
fn adopt(budget: Plan) -> Bool {
  // What's saved is the game so far, with one more year, which has exactly this budget.
  claim before browser_save.write(written) {
    keeps_the_past(@played, written) and written.years.size == @played.years.size + 1
  }

  claim before browser_save.write(written) { written.years.last()?.plan == budget }
  claim result == (browser_save.write called)

  var next = copy @played
  if not next.propose(budget) { return false }
  browser_save.write(next)
  @setbacks = Setbacks {}
  draft.discard()
  true
}

// Another tab has changed the save, so this one takes up that game, and drops all that it had under
// way in its own.
fn catch_up() {
  browser_save.load()
  @setbacks = Setbacks {}

  // A question that's open was about the save that has gone, so it's withdrawn.
  adopt_for_a_year.stop()
  ask_to_start_over.stop()
  drop_draft()
}
