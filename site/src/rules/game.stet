// A whole stewardship: up to sixty years, each lived under a budget that the assembly adopted.
import ./calendar { game_length }
import ./grove { spot_count }
import ./plan { Plan }
import ./pledge { Place }
import ./village { Village }
import ./vote { can_pass, refusal }
import ./weather
import ./year { Year, books_balance, each_gets_its_due, pledges_are_kept, trees_keep_time }

// Other files can't write a game's years, so these claims hold for any game that the page shows.
pub type Game { pub readonly seed: u32, pub readonly years: List<Year>, pub readonly now: Village }
  claim @years.size <= 60 and @now.year == @years.size + 1
  claim every year in @years { books_balance(year) and trees_keep_time(year) }
  claim every year in @years { each_gets_its_due(year) }
  claim every year in @years { pledges_are_kept(year) }
  // Every dirham that's pledged has either been paid to that household or is still owed to it.
  claim every i in 0..15 {
    pledged_to(@years, i) == paid_to(@years, i) + @now.households[i].owed.total()
  }
  // What's running is just what the last four budgets pledged.
  claim every i in 0..15 {
    every ago in 0..4 {
      @now.households[i].owed.running[ago] == pledged_ago(@years, ago, i)
    }
  }
  claim every year in @years {
    can_pass(year.start, year.plan) and year.end.last_plan == year.plan
  }
  claim (@years.first()?.start else @now) == village.founding()
  // Nothing changes between one year's end and the next one's start.
  claim every i in 1..@years.size { @years[i].start == @years[i - 1].end }
  claim if @years.last() is some(last) { @now == last.end }
  // A year follows from its start, its plan and the seed alone, so a save needs nothing more.
  claim every year in @years {
    year == Year(year.start, year.plan, weather.luck(@seed, year.start.year, spot_count))
  }
  claim every method { keeps_the_past(old self, self) }

spec fn pledged_to(years: [Year], place: Place) -> Int {
  5 * years.sum(year => year.plan.pledge(place))
}

spec fn paid_to(years: [Year], place: Place) -> Int {
  years.sum(year => year.accounts.get(place)?.pledges else 0)
}

// The yearly sum that was pledged `ago` budgets before the latest.
spec fn pledged_ago(years: [Year], ago: Int, place: Place) -> Int {
  if ago < years.size { years[years.size - 1 - ago].plan.pledge(place) } else { 0 }
}

// Nothing is paid early or twice. Four payments of the latest pledge are still to come, three of
// the one before, and so on, and of the rest only the arrears are unpaid.
pub proof fn is_paid_on_time(game: Game, place: Place) {
  spec to_come = 4 * pledged_ago(game.years, 0, place)
    + 3 * pledged_ago(game.years, 1, place)
    + 2 * pledged_ago(game.years, 2, place)
    + pledged_ago(game.years, 3, place)
  spec fallen_due = pledged_to(game.years, place) - to_come
  claim paid_to(game.years, place) <= fallen_due
  claim paid_to(game.years, place) + game.now.households[place].owed.arrears == fallen_due
}

pub spec fn keeps_the_past(before: Game, after: Game) -> Bool {
  after.seed == before.seed
    and after.years.size >= before.years.size
    and every i in 0..before.years.size { after.years[i] == before.years[i] }
}

pub fn Game.new(seed: u32) -> Game {
  claim result.seed == seed and result.years.is_empty()

  Game { seed, years: [], now: village.founding() }
}

pub fn Game.is_over(self) -> Bool {
  claim result == (@years.size == 60)

  @years.size == game_length
}

// Puts a proposal to the vote, and lives through the year if it's adopted.
pub fn Game.propose(edit self, proposal: Plan) -> Bool {
  claim result == (old @years.size < 60 and can_pass(old @now, proposal))
  claim if result {
    @years.size == old @years.size + 1 and @years[@years.size - 1].plan == proposal
  }

  claim if result { @now.last_plan == proposal }
  claim if not result { identical(self, old self) }

  // The game can't get stuck.
  claim if old @years.size < 60 and proposal == (old @now).standing_plan() { result }

  if @is_over() or refusal(@now, proposal) is not none { return false }
  lived = Year(@now, proposal, weather.luck(@seed, @now.year, spot_count))
  spec past = @years
  spec accounts = lived.accounts
  @now = lived.end
  @years.push(lived)
  prove every i in 0..15 {
    pledged_to(@years, i) == pledged_to(past, i) + 5 * proposal.pledge(i)
  }

  prove every i in 0..15 { paid_to(@years, i) == paid_to(past, i) + accounts[i].pledges }
  true
}

pub fn Game.plans(self) -> List<Plan> { @years.map(year => year.plan) }

// Plays these plans in turn, and stops at the first that isn't adopted.
pub fn replay(seed: u32, plans: [Plan]) -> Game {
  claim result.seed == seed and result.years.size <= plans.size
  claim every i in 0..result.years.size { result.years[i].plan == plans[i] }
  claim if plans.get(result.years.size) is some(next) {
    result.years.size == 60 or not can_pass(result.now, next)
  }

  var game = Game(seed)
  for at, proposal in plans {
    invariant game.seed == seed and game.years.size == at

    if not game.propose(proposal) { break }
  }

  game
}

// While the rules stay as they are, any game comes back whole from its seed and its plans.
pub proof fn replays_whole(game: Game) {
  claim if replay(game.seed, game.plans()) returns replayed { replayed == game }

  if replay(game.seed, game.plans()) returns again {
    same_plans_give_same_years(game, again, again.years.size)

    // The replay can't have stopped early, since the next plan passed in that same village.
    if again.years.size < game.years.size {
      next = game.years[again.years.size]
      prove next.start == again.now
      prove can_pass(next.start, next.plan)
      prove game.plans()[again.years.size] == next.plan
    }
  }
}

proof fn same_plans_give_same_years(a: Game, b: Game, count: Int) {
  require a.seed == b.seed and 0 <= count <= a.years.size and count <= b.years.size
  require every i in 0..count { a.years[i].plan == b.years[i].plan }
  claim every i in 0..count { a.years[i] == b.years[i] }

  if count > 0 { same_plans_give_same_years(a, b, count - 1) }
}

// The village at the start, and then at the end of each year.
pub fn Game.history(self) -> List<Village> { [village.founding()] + @years.map(year => year.end) }

// The whole game of a steward who changes nothing, and adopts each budget as it's offered.
pub fn unchanged_game(seed: u32) -> Game {
  claim result.seed == seed and result.years.size == 60
  claim every year in result.years { year.plan == year.start.standing_plan() }

  var game = Game(seed)
  for passed in 0..game_length {
    invariant game.seed == seed and game.years.size == passed

    _ = game.propose(game.now.standing_plan())
  }

  game
}
