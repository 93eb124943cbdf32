// A family as it stands in some year.
import ./dividend { divide, is_fair }
import ./family { Family, Worry }
import ./plan { Plan, Sharing }
import ./pledge { Owed }

pub const goat_price = 600

// What a well-fed goat brings its owner in a year, after its dues to the cooperative.
pub const goat_income = 360
pub const cost_per_mouth = 700

// A herd grows if it gets this percentage of its feed, and shrinks below the second.
pub const well_fed = 95
pub const starving = 80

pub data Household { key family: Family, goats: Size, savings: Int, owed: Owed = Owed {} }

pub fn founding_households() -> List<Household> {
  Family.all.map(family => Household { family, goats: family.goats, savings: family.savings })
}

pub fn Household.fortune(self) -> Int { @savings + Int(@goats) * goat_price }

// Debt pushes every other worry aside.
pub fn Household.worry(self, year: Size) -> Worry {
  if @savings < 0 { :ready_money } else { @family.head(year).worry }
}

// How much the future counts, in percent. Only those with something put by can afford to wait.
pub fn Household.patience(self) -> Int { (50 + @savings / 300).clamp(40, 100) }

pub fn Household.herd_income(self, fed: Int) -> Int { Int(@goats) * goat_income * fed / 100 }

// A household lives a little better as its savings grow, and goes without when it's in debt.
pub fn Household.living_costs(self) -> Int { Int(@family.mouths) * cost_per_mouth + @savings / 10 }

// A family's fold has room for half as many goats again as it started with.
pub fn Household.herd_after(self, fed: Int) -> Size {
  goats = Int(@goats)
  if fed >= well_fed {
    return min(goats + 1 + goats / 12, Int(@family.goats) * 3 / 2)
  }

  goats - goats * max(starving - fed, 0) / 100
}

fn Household.weight(self, sharing: Sharing) -> Size {
  match sharing {
    :equally => 1
    :by_goats => @goats
    :by_hands => @family.hands
    :by_need => @need()
  }
}

// From 1 to 10, by how little the household owns for each mouth.
fn Household.need(self) -> Size {
  claim 1 <= result <= 10
  claim (result == 10) == (owned_per_mouth(self) < 600)

  (10 - @fortune() / @family.mouths / 600).clamp(1, 10)
}

// Sharing by need never favors the household that owns more for each mouth.
pub proof fn need_favors_the_poor(poorer: Household, richer: Household) {
  require owned_per_mouth(poorer) <= owned_per_mouth(richer)
  claim poorer.need() >= richer.need()
}

spec fn owned_per_mouth(household: Household) -> Int {
  (household.savings + household.goats * goat_price) / household.family.mouths
}

// Each household's part of the dividend, in the same order.
pub fn dividends(households: [Household], plan: Plan) -> List<Int> {
  require households.size > 0
  claim result.size == households.size and result.sum() == plan.dividend
  claim every share in result { share >= 0 }
  claim every i in 0..result.size { is_due_share(result[i], households[i], households, plan) }

  divide(plan.dividend, households.map(household => household.weight(plan.sharing)))
}

// A share is less than a dirham from the household's exact part, by the way of sharing that was
// voted. If that gives nobody a part, as when all the goats have died, the shares are equal.
pub spec fn is_due_share(share: Int, household: Household, among: [Household], plan: Plan) -> Bool {
  whole = among.sum(other => stake(other, plan.sharing))
  if whole == 0 { return is_fair(share, plan.dividend, among.size) }
  is_fair(share, plan.dividend * stake(household, plan.sharing), whole)
}

// This is kept apart from `Household.weight`, which it checks.
spec fn stake(household: Household, sharing: Sharing) -> Int {
  match sharing {
    :equally => 1
    :by_goats => household.goats
    :by_hands => household.family.hands
    :by_need => household.need()
  }
}
