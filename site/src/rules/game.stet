// A whole stewardship: up to sixty years, each lived under a budget that the assembly adopted.
import ./grove { spot_count }
import ./plan { Plan }
import ./village { Village }
import ./vote { has_majority, refusal }
import ./weather
import ./year { Year, books_balance, trees_keep_time }

pub const length = 60

// Other files can't write a game's years, so these claims hold for any game that the page shows.
pub type Game { pub readonly seed: u32, pub readonly years: List<Year>, pub readonly now: Village }
  claim @years.size <= 60 and @now.year == @years.size + 1
  claim every year in @years { books_balance(year) and trees_keep_time(year) }
  // Nothing changes between one year's end and the next one's start.
  claim every i in 1..@years.size { @years[i].start == @years[i - 1].end }
  claim if @years.last() is some(last) { @now == last.end }

pub fn Game.new(seed: u32) -> Game { Game { seed, years: [], now: village.founding() } }

pub fn Game.is_over(self) -> Bool { @years.size == length }

// Puts a proposal to the vote, and lives through the year if it's adopted.
pub fn Game.propose(edit self, proposal: Plan) -> Bool {
  claim result
    == (old @years.size < 60
      and proposal.total() <= old @now.chest
      and has_majority(old @now, proposal))
  claim if result {
    @years.size == old @years.size + 1 and @years[@years.size - 1].plan == proposal
  }

  claim if result { @now.last_plan == proposal }
  claim if not result { identical(self, old self) }

  if @is_over() or refusal(@now, proposal) is not none { return false }
  lived = Year(@now, proposal, weather.luck(@seed, @now.year, spot_count))
  @now = lived.end
  @years.push(lived)
  true
}

// Plays these plans in turn, and stops at the first that isn't adopted.
pub fn replay(seed: u32, plans: [Plan]) -> Game {
  var game = Game(seed)
  for proposal in plans {
    if not game.propose(proposal) { break }
  }

  game
}

// The village at the start, and then at the end of each year.
pub fn Game.history(self) -> List<Village> { [village.founding()] + @years.map(year => year.end) }

// The same for a village that had the same rains, and kept to its old ways as far as it could pay.
pub fn history_of_old_ways(seed: u32) -> List<Village> {
  var history: List<Village> = [village.founding()]
  for passed in 0..length {
    now = history[passed]
    luck = weather.luck(seed, now.year, spot_count)
    history.push(Year(now, plan.old_ways.within(now.chest), luck).end)
  }

  history
}
