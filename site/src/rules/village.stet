// The village as it stands at the start of a year, when the assembly meets.
import ./grove { Grove }
import ./household { Household }
import ./plan { Plan, is_cut_to_fit }

// Presses are measured by the baskets that they can take in a year.
pub const cost_per_press_basket = 100

pub data Village {
  year: Size,
  grove: Grove,
  households: List<Household>,
  chest: Size,
  press_capacity: Size,
  last_plan: Plan,
} where households.size == 15

pub fn founding() -> Village {
  Village {
    year: 1,
    grove: grove.inherited,
    households: household.founding_households(),
    chest: 24_000,
    press_capacity: 200,
    last_plan: plan.old_ways,
  }
}

// Last year's plan, cut down if the chest can no longer pay for it.
pub fn Village.standing_plan(self) -> Plan {
  claim is_cut_to_fit(@last_plan, result, @chest)

  @last_plan.within(@chest)
}

pub fn Village.goats(self) -> Int { @households.sum(household => Int(household.goats)) }

// A tenth of the presses wear out each year, and new ones aren't ready until the next.
pub fn Village.capacity_after(self, plan: Plan) -> Size {
  Int(@press_capacity) * 9 / 10 + plan.presses / cost_per_press_basket
}
