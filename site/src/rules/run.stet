// A run adopts the player's four lines for several years, as far as each year allows.
import ./plan { Line, Plan, is_cut_to_fit }
import ./village { Village, all_due }
import ./vote { can_pass, poll, refusal }
import ./year { Year }

// The budget for a year of a run after its first, which adopted `mine`.
pub fn next_budget(now: Village, mine: Plan) -> Plan {
  // Last year was the run's too, since any other move ends it.
  require now.last_plan.sharing == mine.sharing
  require Line.all.all(line => now.last_plan.amount(line) <= mine.amount(line))

  claim keeps_within(result, mine) and result.pledges is none

  // Neither a short chest nor a vote can end a run.
  claim if poll(now, result) returns _ { can_pass(now, result) }

  // It's the player's lines, cut to what earlier pledges leave, unless those would be voted down.
  spec lines = mine.without_pledges()
  spec cut = lines.within(now.spendable())
  claim if can_pass(now, cut) {
    result == cut and is_cut_to_fit(lines, result, max(now.chest - all_due(now), 0))
  } else {
    result == now.standing_plan()
  }

  // Nothing is held back in a year when the lines could pass whole.
  claim if can_pass(now, lines) { result == lines }

  wanted = mine.without_pledges().within(now.spendable())

  // Households compare with last year's cut lines, so they may vote against bringing one back.
  if refusal(now, wanted) is none { wanted } else { now.standing_plan() }
}

// No line is above the player's, and the sharing is theirs.
spec fn keeps_within(budget: Plan, mine: Plan) -> Bool {
  budget.fences <= mine.fences
    and budget.fodder <= mine.fodder
    and budget.presses <= mine.presses
    and budget.dividend <= mine.dividend
    and budget.sharing == mine.sharing
}

// Which of these years spent less than `mine` on any line.
pub fn years_cut(years: [Year], mine: Plan) -> List<Size> {
  claim result == years.filter(year => is_below(year.plan, mine)).map(year => year.start.year)

  years
    .filter(year => Line.all.any(line => year.plan.amount(line) < mine.amount(line)))
    .map(year => year.start.year)
}

spec fn is_below(budget: Plan, mine: Plan) -> Bool {
  budget.fences < mine.fences
    or budget.fodder < mine.fodder
    or budget.presses < mine.presses
    or budget.dividend < mine.dividend
}
