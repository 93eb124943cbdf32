// A year, told in a few sentences.
import ./rules/grove { turnover }
import ./rules/run { Setbacks }
import ./rules/year { Year }
import ./words { dirhams, number }

pub fn of_harvest(year: Year) -> Text {
  harvest = year.harvest
  "Of {number(harvest.crop)} baskets, goats ate {number(harvest.eaten)}, "
    + "you pressed {number(harvest.pressed)} and sold {number(harvest.sold_raw)} raw. "
    + "The chest took in {dirhams(harvest.income())}."
}

pub fn of_pledges(year: Year) -> List<Text> {
  short = year.start.due() - year.start.committed()
  if short > 0 { ["The payments on pledges fell {dirhams(short)} short."] } else { [] }
}

pub fn of_run(setbacks: Setbacks) -> List<Text> {
  var told = List<Text>()
  if listed(setbacks.cut_in) is some(years) { told.push("The run cut your budget in {years}.") }
  if listed(setbacks.refused_in) is some(years) {
    told.push("The assembly refused to restore it in {years}.")
  }

  told
}

fn listed(years: [Size]) -> Text? {
  last = try years.last()
  earlier = years[..years.size - 1].map(year => "{year}").join(", ")
  if earlier.is_empty() { "year {last}" } else { "years {earlier} and {last}" }
}

pub fn of_grove(year: Year) -> List<Text> {
  trees = turnover(year.start.grove, year.end.grove)
  starved = year.start.goats() - year.end.goats()
  var told = List<Text>()
  if trees.sprouted > 0 {
    told.push("{trees.sprouted.with_noun("seedling", "seedlings")} came up.")
  }

  if trees.eaten > 0 {
    told.push("Goats killed {trees.eaten.with_noun("seedling", "seedlings")}.")
  }

  if trees.matured > 0 {
    told.push("{trees.matured.with_noun("tree", "trees")} reached maturity.")
  }

  if trees.died > 0 {
    told.push("{trees.died.with_noun("old tree", "old trees")} died.")
  }

  if starved > 0 { told.push("{starved.with_noun("goat", "goats")} starved.") }
  told
}

pub fn of_families(year: Year) -> List<Text> {
  var told = List<Text>(), debtors = List<Text>()
  for i, home in year.end.households {
    head = home.family.head(year.end.year)
    if head != home.family.head(year.start.year) {
      told.push("{head.name} now speaks for the {home.family.surname} family.")
    }

    if home.savings < 0 and year.start.households[i].savings >= 0 {
      debtors.push(home.family.surname)
    }
  }

  if not debtors.is_empty() { told.push("Newly in debt: {debtors.join(", ")}.") }
  told
}
