// The game that's being played, and the budget that's being drafted.
import json
import storage
import widgets/dialog
import ./damage { open }
import ./rules/bargain { cheapest_win }
import ./rules/game { Game, keeps_the_past, left_alone }
import ./rules/plan { Line, Plan, Sharing }
import ./rules/pledge { Place, Yearly }
import ./rules/run { Setbacks, next_budget, setbacks_in }
import ./rules/village { Village }
import ./rules/vote
import ./save { Saved, first_rains }

pub const years_in_a_run = 5

// A run shows each year for this long, so that the player can watch it go by.
pub const pause_in_a_run = 500ms

const storage_key = "goats-in-the-branches"

// The slot only writes the save. It's no good for reading: it takes all unreadable saves for the
// same, and after a failed write it stops hearing other tabs. Its own notice of a failed write
// wouldn't come back once it was dismissed.
live saved = storage.slot(storage_key, Saved { seed: first_rains }, shows_notice: false)
live other_tabs = storage.watch(storage_key, on.outside_change: _ = is_up_to_date())

// The text that the browser had when this tab last looked, and the text of the game on the screen.
// They differ only after a failed write.
var stored = Storage.get(:local, storage_key)
var on_screen = @stored

// Whether this tab's last move couldn't be saved, and the player hasn't dismissed the notice of it.
pub var warns_of_unsaved = false

var draft: Plan? = none

// Whether "Win the vote" has failed on the draft as it stands.
pub var is_unwinnable = false

// Where a run has fallen short of what it was set to, until the game next changes.
pub var setbacks = Setbacks {}

pub live (played, damage) = open(@on_screen)
pub live now = @played.now
pub live proposal = @draft else @now.standing_plan()
pub live ballots = vote.poll(@now, @proposal)
pub live refusal = vote.refusal(@now, @proposal)

// The village year by year, and what it would have been with the same rains and no changes.
live seed = @played.seed
pub live unchanged = left_alone(@seed)
pub live history = @played.history()
pub live old_ways: List<Village> = @unchanged.history()[..@history.size]

fn redraft(budget: Plan?) {
  @draft = budget
  @is_unwinnable = false
}

pub fn set_amount(line: Line, amount: Size) {
  var changed = @proposal
  changed.set(line, amount)
  redraft(changed)
}

pub fn set_sharing(sharing: Sharing) { redraft(Plan { ..@proposal, sharing }) }

pub fn set_pledge(place: Place, yearly: Yearly) {
  var pledges = @proposal.new_pledges()
  pledges[place] = yearly
  redraft(@proposal.with_pledges(pledges))
}

pub fn win_the_vote() {
  if cheapest_win(@now, @proposal) is some(won) { redraft(won) } else { @is_unwinnable = true }
}

pub fn drop_draft() {
  adopt_for_a_run.stop()
  redraft(none)
}

pub action ask_to_start_over(rains: u32) {
  skip if running

  which = if rains == @seed { "the same" } else { "different" }
  is_sure = await dialog.confirm(
    "Start over?",
    detail: "This game will be lost, and the next will have {which} rains.",
    accept: "Start a new game",
    decline: "Keep this game",
    is_destructive: true,
  )
  if is_sure and is_up_to_date() { start_over(rains) }
}

fn start_over(rains: u32) {
  drop_draft()
  save(Game(rains))
}

pub fn new_rains() -> u32 { u32(Random.below(1_000_000_000)) }

pub action adopt_for_a_year() {
  skip if running

  _ = await ask_to_adopt(@proposal)
}

// The first year adopts the draft, pledges and all, and each later one starts again from its lines.
pub action adopt_for_a_run() {
  skip if running

  (mine, first) = (@proposal, @played.years.size)
  for passed in 0..years_in_a_run {
    budget = if passed == 0 { mine } else { next_budget(@now, mine) }
    if not await ask_to_adopt(budget) { return }
    @setbacks = setbacks_in(@played.years[first..], mine)
    await sleep(pause_in_a_run)
  }
}

// There's a question only if the save is damaged. Adopting replaces that, so a run asks once.
fn ask_to_adopt(budget: Plan) -> Bool {
  if @damage is some(damage) {
    is_sure = await dialog.confirm(
      "Adopt over the damaged save?",
      detail: damage.loss(),
      accept: "Adopt anyway",
      decline: "Keep the save",
      is_destructive: true,
    )
    if not is_sure { return false }
  }

  is_up_to_date() and adopt(budget)
}

// Returns whether it saved.
fn adopt(budget: Plan) -> Bool {
  // What's saved is the game so far, with one more year, which has exactly this budget.
  claim before save(kept) {
    keeps_the_past(@played, kept) and kept.years.size == @played.years.size + 1
  }

  claim before save(kept) { kept.years.last()?.plan == budget }
  claim result == (save called)

  var next = copy @played
  if not next.propose(budget) { return false }
  save(next)
  redraft(none)
  true
}

// If the save has changed since this tab last looked, this returns false, and the page catches up.
// It's called before `save` and not by it, or `adopt`'s claims couldn't be proved.
fn is_up_to_date() -> Bool {
  newest = Storage.get(:local, storage_key)
  if newest == @stored { return true }
  @stored = newest
  @on_screen = newest
  @setbacks = Setbacks {}

  // A question that's open was about the save that has gone, so it's withdrawn.
  adopt_for_a_year.stop()
  ask_to_start_over.stop()
  drop_draft()
  false
}

fn save(kept: Game) {
  // Unless the browser is seen to have this very game afterward, the player is warned.
  claim @stored == json.encode(Saved(kept)) or @warns_of_unsaved

  @saved.set(Saved(kept))
  @stored = Storage.get(:local, storage_key)
  @on_screen = json.encode(Saved(kept))
  @warns_of_unsaved = @stored != @on_screen
  @setbacks = Setbacks {}
}

pub fn dismiss_unsaved() { @warns_of_unsaved = false }
