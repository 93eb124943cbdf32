// The village as it stands at the start of a year, when the assembly meets.
import ./calendar { last_year_to_pledge }
import ./grove { Grove }
import ./household { Household }
import ./plan { Plan, is_cut_to_fit }
import ./pledge { falls_due, is_due_payment, pay }

// Presses are measured by the baskets that they can take in a year.
pub const cost_per_press_basket = 100

pub data Village {
  year: Size,
  grove: Grove,
  households: List<Household>,
  chest: Size,
  press_capacity: Size,
  last_plan: Plan,
} where households.size == 15

pub fn founding() -> Village {
  Village {
    year: 1,
    grove: grove.inherited,
    households: household.founding_households(),
    chest: 24_000,
    press_capacity: 200,
    last_plan: plan.founding_plan,
  }
}

pub fn Village.can_pledge(self) -> Bool { @year <= last_year_to_pledge }

pub spec fn all_due(village: Village) -> Int {
  village.households.sum(household => falls_due(household.owed))
}

// What earlier pledges call for this year.
pub fn Village.due(self) -> Int {
  claim result == all_due(self) and result >= 0
  claim never panics

  @households.sum(household => household.owed.due())
}

// What's owed on them in all.
pub fn Village.owed(self) -> Int { @households.sum(household => household.owed.total()) }

// Earlier pledges are paid first, with no vote, and a budget has to fit in what they leave.
pub fn Village.committed(self) -> Size { min(@due(), @chest) }
pub fn Village.spendable(self) -> Size { @chest - @committed() }

// All that would leave the chest this year.
pub fn Village.spending(self, plan: Plan) -> Int {
  claim result == min(all_due(self), @chest) + plan.total() + plan.pledged()

  @committed() + plan.cost()
}

// No budget has any say in these.
fn Village.earlier_payments(self) -> List<Int> {
  pay(@households.map(household => Size(household.owed.due())), @chest)
}

// What each household would be paid on pledges this year, both earlier and new.
pub fn Village.payments(self, plan: Plan) -> List<Int> {
  claim result.size == 15 and result.sum() == min(all_due(self), @chest) + plan.pledged()
  claim every i in 0..15 { result[i] == @earlier_payments()[i] + plan.pledge(i) }
  claim every i in 0..15 {
    (earlier, due) = (result[i] - plan.pledge(i), falls_due(@households[i].owed))
    0 <= earlier <= due and is_due_payment(earlier, due, all_due(self), @chest)
  }

  var payments = @earlier_payments()
  spec earlier = payments
  pledges = plan.new_pledges()
  for at, yearly in pledges {
    invariant payments.size == 15 and payments.sum() == earlier.sum() + pledges[..at].sum()
    invariant every i in 0..15 {
      payments[i] == earlier[i] + if i < at { pledges[i] } else { 0 }
    }

    payments[at] += yearly
  }

  payments
}

// Last year's four lines, cut down if earlier pledges leave too little to pay for them.
pub fn Village.standing_plan(self) -> Plan {
  claim is_cut_to_fit(@last_plan.without_pledges(), result, max(@chest - all_due(self), 0))
  claim result.pledges is none
  claim terminates
  claim never panics

  @last_plan.without_pledges().within(@spendable())
}

pub fn Village.goats(self) -> Int { @households.sum(household => Int(household.goats)) }

// A tenth of the presses wear out each year, and new ones aren't ready until the next.
pub fn Village.capacity_after(self, plan: Plan) -> Size {
  Int(@press_capacity) * 9 / 10 + plan.presses / cost_per_press_basket
}
