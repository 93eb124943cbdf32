// What a household expects from a plan. Nobody knows the rain in advance, so they count on a fair
// year and allow something for a drought.
import ./family { Worry, household_count }
import ./harvest { Harvest, wages }
import ./household { Household, dividends, goat_price }
import ./plan { Plan }
import ./tree { safe_age }
import ./village { Village }

// A household's worry counts this many times over.
const worry_multiplier = 2
const years_between_droughts = 5
const years_of_work_ahead = 3

// What a patient household would give for a spot where a seedling can grow up.
const worth_of_a_safe_spot = 25

// Money in the chest feels like this percentage of money in hand.
const worth_of_reserve = 40

// What a plan promises the whole village.
pub data Forecast {
  harvest: Harvest,
  fed_in_drought: Int,
  pressed_later: Int,
  safe_spots: Int,  // In hundredths, since an unfenced spot is only partly safe.
  chest: Int,
  dividends: List<Int>,
  payments: List<Int>,  // On pledges, both earlier and new.
}

pub fn Forecast.new(village: Village, plan: Plan) -> Forecast {
  claim result.dividends == dividends(village.households, plan)
  claim result.payments == village.payments(plan)
  claim result.harvest == Harvest(village, plan, :fair)
  claim result.chest == village.chest - village.spending(plan) + result.harvest.income()

  harvest = Harvest(village, plan, :fair)
  open_gaps = village.grove.outside(harvest.fenced).gaps()
  Forecast {
    harvest,
    fed_in_drought: Harvest(village, plan, :drought).fed,
    pressed_later: min(village.capacity_after(plan), harvest.gathered()),
    safe_spots: (village.grove.gaps() - open_gaps) * 100 + open_gaps * survival(harvest.danger),
    chest: village.chest - village.spending(plan) + harvest.income(),
    dividends: dividends(village.households, plan),
    payments: village.payments(plan),
  }
}

// The percentage of unfenced seedlings that live until they're safe, if every year is like this.
pub fn survival(danger: Int) -> Int { (100 - danger).pow(safe_age) / Int(100).pow(safe_age - 1) }

// The rows of an outlook, and the worry that makes each count double.
pub table Concern | label: Str                | worry: Worry {
  herd            | "Milk and kids"           | :herd
  drought         | "Risk of drought"         | :drought
  wages           | "Wages this year"         | :wages
  presses         | "Work to come"            | :presses
  seedlings       | "Trees for the heirs"     | :seedlings
  dividend        | "Dividend"                | :ready_money
  reserve         | "Money left in the chest" | :reserve
  pledges         | "Pledges"                 | :ready_money
}

// What each concern is worth to one household, in dirhams, in the order of `Concern.all`.
pub data Outlook { worths: List<Int> } where worths.size == 8

pub fn Outlook.new(village: Village, forecast: Forecast, index: Size) -> Outlook {
  // A household looks to its own means and its own share, and its worry counts double. So do its
  // pledges, if the worry is ready money.
  claim every concern: Concern {
    own = village.households[index]
    once = worth(concern, own, forecast, forecast.dividends[index], forecast.payments[index])
    is_double = counts_double(concern, own.worry(village.year))
    result.worths[Int(concern)] == if is_double { 2 * once } else { once }
  }

  household = village.households[index]
  worths = Concern.all.map(concern => {
    multiplier(concern, household, village.year)
      * worth(concern, household, forecast, forecast.dividends[index], forecast.payments[index])
  })

  Outlook { worths }
}

// This is kept apart from `Concern.worry`, which it checks.
spec fn counts_double(concern: Concern, worry: Worry) -> Bool {
  match worry {
    :herd => concern == :herd
    :drought => concern == :drought
    :wages => concern == :wages
    :presses => concern == :presses
    :seedlings => concern == :seedlings
    :ready_money => concern == :dividend or concern == :pledges
    :reserve => concern == :reserve
  }
}

pub fn Outlook.of(self, concern: Concern) -> Int {
  claim result == @worths[Int(concern)]

  @worths[Int(concern)]
}

pub fn Outlook.total(self) -> Int { @worths.sum() }

pub fn multiplier(concern: Concern, household: Household, year: Size) -> Int {
  if concern.worry == household.worry(year) { worry_multiplier } else { 1 }
}

fn worth(
  concern: Concern,
  household: Household,
  forecast: Forecast,
  dividend: Int,
  payment: Int,
) -> Int {
  (hands, patience) = (household.family.hands, household.patience())
  match concern {
    :herd => household.herd_income(100) - cost_of_hunger(household, forecast.harvest.fed)
    :drought => -cost_of_hunger(household, forecast.fed_in_drought) / years_between_droughts
    :wages => wages(forecast.harvest.pressed, hands)
    :presses => wages(forecast.pressed_later, hands) * years_of_work_ahead * patience / 100
    :seedlings => forecast.safe_spots * worth_of_a_safe_spot / 100 * patience / 100
    :dividend => dividend
    :reserve => forecast.chest / household_count * worth_of_reserve / 100 * patience / 100
    :pledges => payment
  }
}

// Between forecasts that differ only in the chest and the pledges, no other row moves, and an
// emptier chest is never worth more.
pub proof fn pledges_move_two_rows(
  village: Village,
  fuller: Forecast,
  emptier: Forecast,
  index: Size,
) {
  require emptier.harvest == fuller.harvest and emptier.dividends == fuller.dividends
  require emptier.fed_in_drought == fuller.fed_in_drought
  require emptier.pressed_later == fuller.pressed_later and emptier.safe_spots == fuller.safe_spots
  require emptier.chest <= fuller.chest
  claim if Outlook(village, fuller, index) returns before {
    if Outlook(village, emptier, index) returns after {
      after.of(:reserve) <= before.of(:reserve) and every concern: Concern {
        concern is :reserve | :pledges or after.of(concern) == before.of(concern)
      }
    }
  }
}

// Hungry goats give less, and starving ones die.
fn cost_of_hunger(household: Household, fed: Int) -> Int {
  deaths = max(household.goats - household.herd_after(fed), 0)
  household.herd_income(100) - household.herd_income(fed) + deaths * goat_price
}
