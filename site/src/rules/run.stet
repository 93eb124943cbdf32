// A run adopts the player's four lines for several years, as far as each year allows.
import ./plan { Plan }
import ./village { Village }

// The budget for a year of a run after its first, which adopted `mine`.
pub fn next_budget(now: Village, mine: Plan) -> Plan {
  mine.without_pledges().within(now.spendable())
}
