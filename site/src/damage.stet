// Opening a save, what can be wrong with one, and how that's put to the player.
import format
import json { Json }
import ./rules/game { Game, replay, replays_whole }
import ./rules/plan { Plan }
import ./save { Saved, first_rains }

pub type Damage = unreadable | cut_short(held: Size, back: Size)

// Plays a save back as far as it goes, and says if anything is left behind.
pub fn open(save_text: Text?) -> (Game, Damage?) {
  // A save passes for sound only if the game that it opens has its seed and every one of its
  // budgets.
  claim if save_text is some(text) and result.1 is none {
    json.try_decode<Saved>(text) is some(saved)
      and saved.seed == result.0.seed
      and saved.plans == result.0.plans()
  }

  // It passes only if nothing in those budgets was skipped.
  claim if save_text is some(text) and result.1 is none {
    decodes_strictly(text)
      or (json.try_decode<RawBudgets>(text) is some(raw) and raw.plans.all(has_only_known_names))
  }

  text = save_text else return (Game(first_rains), none)
  Decoded { saved, first_garbled } = decode(text) else return (Game(first_rains), :unreadable)
  game = replay(saved.seed, saved.plans[..(first_garbled else saved.plans.size)])
  if first_garbled is none and game.years.size == saved.plans.size { return (game, none) }
  (game, :cut_short(held: saved.plans.size, back: game.years.size))
}

// No game that the page saves is ever taken for damaged.
pub proof fn opens_as_it_was_saved(game: Game) {
  claim if open(json.encode(Saved(game))) returns opened { opened == (game, none) }

  replays_whole(game)
}

// `first_garbled` is the place of the first budget that has a name which the game never writes.
data Decoded { saved: Saved, first_garbled: Size? }

// The text is read in up to three ways, since none tells enough by itself:
// 1. As a Saved, for its values. That skips any name that it doesn't know, and doesn't say so.
// 2. Strictly, which shows that nothing was skipped. All that the page saves stops here.
// 3. A budget at a time. A strict reading fails on a harmless name outside the budgets too, and
//    doesn't say how many of them can be kept.
fn decode(text: Str) -> Decoded? {
  saved = try json.try_decode<Saved>(text)
  if decodes_strictly(text) { return Decoded { saved, first_garbled: none } }

  // A save whose "plans" is garbled would pass for a game with no years. One with no years
  // therefore has to have nothing else in it.
  if saved.plans.is_empty() { return none }
  raw = try json.try_decode<RawBudgets>(text)
  Decoded { saved, first_garbled: raw.plans.find_where(budget => not has_only_known_names(budget)) }
}

fn decodes_strictly(text: Str) -> Bool {
  _ = json.decode_strict<Saved>(text) catch _ { return false }
  true
}

// The text of each of a save's budgets.
data RawBudgets is Json { plans: List<json.RawJson> = [] }

// One budget, with the names that reading it as a Plan skips. A strict reading won't do in place of
// this, since it also refuses a harmless spelling, such as 0.0 for 0.
data SiftedBudget is Json { known: format.Flat<Plan>, skipped: json.Unknown }

fn has_only_known_names(budget: json.RawJson) -> Bool {
  json.try_decode<SiftedBudget>(budget.text()) is some(sifted)
    and sifted.skipped == json.Unknown.empty()
}

pub fn Damage.notice(self) -> Text {
  match self {
    :unreadable => "Your save couldn't be read, so this is a new game."
    :cut_short(held, back) => "Your save is damaged. It holds {years(held)}, and {back} came back."
  }
}

// What adopting a budget would cost.
pub fn Damage.loss(self) -> Text {
  match self {
    :unreadable => "Your save couldn't be read. Whatever it holds would be lost for good."
    :cut_short(held, back) =>
      "{years(held - back)} would be lost for good. Only {back} of {held} came back."
  }
}

fn years(count: Size) -> Text { count.with_noun("year", "years") }
