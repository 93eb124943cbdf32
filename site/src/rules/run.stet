// A run adopts the player's four lines for several years, as far as each year allows.
import ./plan { Line, Plan }
import ./village { Village }
import ./vote { refusal }
import ./year { Year }

// The budget for a year of a run after its first, which adopted `mine`.
pub fn next_budget(now: Village, mine: Plan) -> Plan {
  wanted = mine.without_pledges().within(now.spendable())

  // Households compare with last year's cut lines, so they may vote against bringing one back.
  if refusal(now, wanted) is none { wanted } else { now.standing_plan() }
}

// Which of these years spent less than `mine` on any line.
pub fn years_cut(years: [Year], mine: Plan) -> List<Size> {
  years
    .filter(year => Line.all.any(line => year.plan.amount(line) < mine.amount(line)))
    .map(year => year.start.year)
}
