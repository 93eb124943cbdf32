// The game that's being played, and the budget that's being drafted.
import json { Json }
import storage
import widgets/dialog
import ./rules/game { Game, keeps_the_past, left_alone, replay }
import ./rules/plan { Line, Plan, Sharing }
import ./rules/village { Village }
import ./rules/vote

pub const years_in_a_run = 5

// Only the seed and the adopted plans are saved. The rest is played again from them, so a save
// that's been tampered with still can't break a rule.
pub data Saved { seed: u32, plans: List<Plan> = [] }
pub Saved is Json

// Everyone's first game has the same rains, which begin kindly.
live saved =
  storage.slot("goats-in-the-branches", Saved { seed: 3 }, on.outside_change: drop_draft())

var draft: Plan? = none

pub live played = replay(@saved.value.seed, @saved.value.plans)
pub live now = @played.now
pub live proposal = @draft else @now.standing_plan()
pub live ballots = vote.poll(@now, @proposal)
pub live refusal = vote.refusal(@now, @proposal)

// The village year by year, and what it would have been with the same rains and no changes.
live seed = @played.seed
pub live unchanged = left_alone(@seed)
pub live history = @played.history()
pub live old_ways: List<Village> = @unchanged.history()[..@history.size]

pub fn set_amount(line: Line, amount: Size) {
  var changed = @proposal
  changed.set(line, amount)
  @draft = changed
}

pub fn set_sharing(sharing: Sharing) { @draft = Plan { ..@proposal, sharing } }

pub fn drop_draft() {
  adopt_for_a_run.stop()
  @draft = none
}

pub action ask_to_start_over(rains: u32) {
  skip if running

  which = if rains == @seed { "the same" } else { "different" }
  is_sure = await dialog.confirm(
    "Start over?",
    detail: "This game will be lost, and the next will have {which} rains.",
    accept: "Start a new game",
    decline: "Keep this game",
    is_destructive: true,
  )
  if is_sure and is_up_to_date() { start_over(rains) }
}

fn start_over(rains: u32) {
  drop_draft()
  save(Game(rains))
}

pub fn new_rains() -> u32 { u32(Random.below(1_000_000_000)) }

pub fn adopt_for_a_year() {
  budget = @proposal
  if is_up_to_date() { _ = adopt(budget) }
}

// The assembly still votes each year, and the run ends early once the chest can't pay.
pub action adopt_for_a_run() {
  skip if running

  budget = @proposal
  for _ in 0..years_in_a_run {
    if not (is_up_to_date() and adopt(budget)) { return }
    await sleep(500ms)
  }
}

// Returns whether it saved.
fn adopt(budget: Plan) -> Bool {
  // What's saved is the game so far, with one more year, which has exactly this budget.
  claim before save(kept) {
    keeps_the_past(@played, kept) and kept.years.size == @played.years.size + 1
  }

  claim before save(kept) { kept.years.last()?.plan == budget }
  claim result == (save called)

  var next = copy @played
  if not next.propose(budget) { return false }
  save(next)
  @draft = none
  true
}

// If the save has changed unheard, this returns false, and the page catches up. It's kept out of
// `adopt` because it can run the slot's handler, and no claim about calls is proved across that.
fn is_up_to_date() -> Bool {
  shown = copy @saved.value
  @saved.read_again()
  @saved.value == shown
}

fn save(kept: Game) { @saved.set(Saved { seed: kept.seed, plans: kept.plans() }) }
