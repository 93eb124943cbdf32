// Living through one year under a plan, and the books that it leaves.
import ./family { household_count }
import ./grove { is_a_year_older, mature_fruit }
import ./harvest { Harvest, baskets_add_up, dues_per_goat, oil_margin, raw_price, wages }
import ./household { Household, dividends, is_due_share }
import ./plan { Plan }
import ./pledge { falls_due, is_due_payment }
import ./village { Village, all_due }
import ./weather { Luck, Rain }

// One household's earnings and costs.
pub data Account { herd: Int, wages: Int, dividend: Int, pledges: Int = 0, living: Int }

pub fn Account.balance(self) -> Int { @herd + @wages + @dividend + @pledges - @living }

// The accounts are in the households' order.
pub data Year {
  start: Village,
  plan: Plan,
  rain: Rain,
  harvest: Harvest,
  accounts: List<Account>,
  end: Village,
}

pub fn Year.new(start: Village, plan: Plan, luck: Luck) -> Year {
  proved require plan.cost() <= start.spendable()
  claim result.start == start and result.plan == plan and result.end.year == start.year + 1
  claim books_balance(result)
  claim each_gets_its_due(result)
  claim pledges_are_kept(result)
  claim trees_keep_time(result)
  claim result.end.last_plan == plan

  // What a household is owed grows by five years of its new pledge, and falls by what it's paid.
  claim every i in 0..15 {
    result.end.households[i].owed.total()
      == start.households[i].owed.total() + 5 * plan.pledge(i) - result.accounts[i].pledges
  }

  // Each household is paid the share and the pledges that it was shown when it voted.
  claim every i in 0..15 {
    result.accounts[i].dividend == dividends(start.households, plan)[i]
      and result.accounts[i].pledges == start.payments(plan)[i]
  }

  harvest = Harvest(start, plan, luck.rain)
  shares = dividends(start.households, plan)
  accounts = draw_up_accounts(start.households, harvest, shares, start.payments(plan))
  end = Village {
    year: start.year + 1,
    grove: start.grove.grown(harvest.fenced, harvest.danger, luck),
    households: List.filled_by(household_count, i => {
      settled(start.households[i], accounts[i], harvest.fed, plan.pledge(i))
    }),
    chest: start.chest - start.spending(plan) + harvest.income(),
    press_capacity: start.capacity_after(plan),
    last_plan: plan,
  }

  Year { start, plan, rain: luck.rain, harvest, accounts, end }
}

// All that was paid on pledges.
pub fn Year.paid(self) -> Int {
  claim result == paid_out(self)

  @accounts.sum(account => account.pledges)
}

spec fn paid_out(year: Year) -> Int { year.accounts.sum(account => account.pledges) }

// The dividends add up to the sum set aside, each reaches its household's savings, as does what's
// paid on pledges, and the chest pays for just the four lines and those payments.
pub spec fn books_balance(year: Year) -> Bool {
  opaque
  year.accounts.size == 15
    and year.accounts.sum(account => account.dividend) == year.plan.dividend
    and year.end.chest == year.start.chest - year.plan.total() - paid_out(year) + earnings(year)
    and year.harvest.income() == earnings(year)
    and every i in 0..15 {
      year.end.households[i].savings - year.start.households[i].savings
        == year.accounts[i].dividend
          + year.accounts[i].pledges
          + year.accounts[i].herd
          + year.accounts[i].wages
          - year.accounts[i].living
    }
}

spec fn earnings(year: Year) -> Int {
  year.harvest.pressed * oil_margin
    + year.harvest.sold_raw * raw_price
    + year.start.households.sum(household => household.goats) * dues_per_goat
}

// Each household keeps its place in the list, and the account in that place has its share.
pub spec fn each_gets_its_due(year: Year) -> Bool {
  households = year.start.households
  year.accounts.size == 15 and every i in 0..15 {
    year.end.households[i].family == households[i].family
      and is_due_share(year.accounts[i].dividend, households[i], households, year.plan)
  }
}

// The chest is never overdrawn. Each household gets its new pledge in full, and what's due on
// earlier ones, or its part of a chest that's short. It's never paid more than that.
pub spec fn pledges_are_kept(year: Year) -> Bool {
  opaque
  year.accounts.size == 15
    and year.plan.total() + paid_out(year) <= year.start.chest
    and every i in 0..15 {
      (before, after) = (year.start.households[i].owed, year.end.households[i].owed)
      earlier = year.accounts[i].pledges - year.plan.pledge(i)
      0 <= earlier <= falls_due(before)
        and is_due_payment(earlier, falls_due(before), all_due(year.start), year.start.chest)
        and after.arrears == falls_due(before) - earlier
        and after.running[0] == year.plan.pledge(i)
        and every ago in 1..4 { after.running[ago] == before.running[ago - 1] }
    }
}

// Whatever the plan, all that's pressed or sold comes from mature trees, and no tree ages faster
// than the years.
pub spec fn trees_keep_time(year: Year) -> Bool {
  year.harvest.crop == year.start.grove.spots.sum(spot => mature_fruit(spot, year.rain))
    and baskets_add_up(year.harvest, year.start.press_capacity)
    and is_a_year_older(year.start.grove, year.end.grove)
}

fn draw_up_accounts(
  households: [Household],
  harvest: Harvest,
  shares: [Int],
  payments: [Int],
) -> List<Account> {
  claim result.size == shares.size and result.sum(account => account.dividend) == shares.sum()
  claim result.sum(account => account.pledges) == payments[..shares.size].sum()
  claim every i in 0..shares.size {
    result[i].dividend == shares[i] and result[i].pledges == payments[i]
  }

  var accounts = List<Account>()
  for i, share in shares {
    household = households[i]
    accounts.push(Account {
      herd: household.herd_income(harvest.fed),
      wages: wages(harvest.pressed, household.family.hands),
      dividend: share,
      pledges: payments[i],
      living: household.living_costs(),
    })
  }

  accounts
}

fn settled(household: Household, account: Account, fed: Int, pledged: Size) -> Household {
  Household {
    ..household,
    goats: household.herd_after(fed),
    savings: household.savings + account.balance(),
    owed: household.owed.after(pledged, account.pledges),
  }
}
