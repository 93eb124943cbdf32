// A run adopts the player's four lines for several years, as far as each year allows.
import ./plan { Line, Plan, is_cut_to_fit }
import ./village { Village, all_due }
import ./vote { can_pass, has_majority, poll, refusal }
import ./year { Year }

// The budget for a year of a run after its first, which adopted `mine`.
pub fn next_budget(now: Village, mine: Plan) -> Plan {
  // Last year was the run's too, since any other move ends it.
  require now.last_plan.sharing == mine.sharing
  require Line.all.all(line => now.last_plan.amount(line) <= mine.amount(line))

  claim keeps_within(result, mine) and result.pledges is none

  // Neither a short chest nor a vote can end a run.
  claim if poll(now, result) returns _ { can_pass(now, result) }

  // It's the player's lines, cut to what earlier pledges leave, unless those would be voted down.
  spec lines = mine.without_pledges()
  spec cut_lines = lines.within(now.spendable())
  claim if can_pass(now, cut_lines) {
    result == cut_lines and is_cut_to_fit(lines, result, max(now.chest - all_due(now), 0))
  } else {
    result == now.standing_plan()
  }

  // Nothing is held back in a year when the lines could pass whole.
  claim if can_pass(now, lines) { result == lines }

  // The assembly is blamed only in a year that's cut, and for a cut that the chest can't explain.
  claim if is_voted_down(now, mine) { is_below(result, mine) and result != cut_lines }

  if is_refused(now, mine) { now.standing_plan() } else { affordable(now, mine) }
}

fn affordable(now: Village, mine: Plan) -> Plan { mine.without_pledges().within(now.spendable()) }

// Households compare with last year's cut lines, so they may vote against bringing one back.
fn is_refused(now: Village, mine: Plan) -> Bool {
  claim result == is_voted_down(now, mine)

  refusal(now, affordable(now, mine)) is not none
}

// No line is above the player's, and the sharing is theirs.
spec fn keeps_within(budget: Plan, mine: Plan) -> Bool {
  budget.fences <= mine.fences
    and budget.fodder <= mine.fodder
    and budget.presses <= mine.presses
    and budget.dividend <= mine.dividend
    and budget.sharing == mine.sharing
}

// The numbers of the years in which a run spent less than the player's lines on any of them, and of
// those in which the assembly was against bringing them back.
pub data Setbacks { cut_in: List<Size> = [], refused_in: List<Size> = [] }

// `years` are the run's so far. The first adopted `mine` itself, so nothing was refused in it.
pub fn setbacks_in(years: [Year], mine: Plan) -> Setbacks {
  require years.size > 0
  claim result.cut_in
    == years.filter(year => is_below(year.plan, mine)).map(year => year.start.year)
  claim result.refused_in
    == years[1..].filter(year => is_voted_down(year.start, mine)).map(year => year.start.year)

  cut_years = years.filter(year => Line.all.any(line => year.plan.amount(line) < mine.amount(line)))
  refused_years = years[1..].filter(year => is_refused(year.start, mine))
  Setbacks {
    cut_in: cut_years.map(year => year.start.year),
    refused_in: refused_years.map(year => year.start.year),
  }
}

// The player's lines, cut to the chest if need be, lack a majority.
spec fn is_voted_down(now: Village, mine: Plan) -> Bool {
  not has_majority(now, mine.without_pledges().within(now.spendable()))
}

spec fn is_below(budget: Plan, mine: Plan) -> Bool {
  budget.fences < mine.fences
    or budget.fodder < mine.fodder
    or budget.presses < mine.presses
    or budget.dividend < mine.dividend
}
