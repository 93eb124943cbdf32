// The sentences in which the page explains the rules' numbers.
import ./rules/family { Family }
import ./rules/grove { plot_count }
import ./rules/outlook { Forecast, survival }
import ./rules/plan { Line, Plan, Sharing }
import ./rules/village { Village }

pub fn dirhams(amount: Int) -> Text { "{number(amount)} dh" }

pub fn number(n: Int) -> Text {
  if n < 0 { "−{(-n).with_commas()}" } else { n.with_commas() }
}

pub fn signed(n: Int) -> Text {
  if n > 0 { "+{number(n)}" } else { number(n) }
}

pub fn savings(amount: Int) -> Text {
  if amount < 0 { "{dirhams(-amount)} in debt" } else { "{dirhams(amount)} saved" }
}

pub fn full_name(family: Family, year: Size) -> Text { "{family.head(year).name} {family.surname}" }

// What one line of a plan would buy, in a fair year.
pub fn effect(line: Line, village: Village, plan: Plan, forecast: Forecast) -> Text {
  harvest = forecast.harvest
  match line {
    :fences if harvest.fenced.size == plot_count =>
      "Every plot is closed to goats, so every seedling lives."
    :fences => "{harvest.fenced.size} of {plot_count} plots closed to goats. In the open, {survival(harvest.danger)}% of seedlings live."
    :fodder =>
      "{harvest.penned} of {village.goats()} goats kept out of the trees. Herds {harvest.fed}% fed."
    :presses => "Room for {number(village.capacity_after(plan))} baskets next year. You gather {number(harvest.gathered())}."
    :dividend => "{range_of(forecast.dividends)} each{favoring(plan.sharing)}."
  }
}

fn range_of(shares: [Int]) -> Text {
  (least, most) = (shares.min() else 0, shares.max() else 0)
  if least == most { dirhams(most) } else { "{number(least)} to {dirhams(most)}" }
}

table favoring(sharing: Sharing) -> Str {
  :equally  => ""
  :by_goats => ", most to the largest herds"
  :by_hands => ", most to those who work the presses"
  :by_need  => ", most to the poorest"
}
