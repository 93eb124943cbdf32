test "a year's earnings reach each household, and its spending leaves the chest" {
  // The grove feeds 132 of the 150 goats, and the fodder feeds the rest.
  budget = Plan { fodder: 4500, presses: 3000, dividend: 1500, sharing: :by_goats }
  year = Year(village.founding(), budget, Luck { rain: :fair, rolls: List.filled(120, 99) })

  expect year.accounts[1] == Account { herd: 22 * 360, wages: 300, dividend: 220, living: 6100 }
  expect year.end.households[1] == Household { family: :ouhmad, goats: 24, savings: 14_340 }
  expect year.end.chest == 15_000 + year.harvest.income()
  expect year.end.press_capacity == 210 and year.end.standing_plan() == budget
}

test "no run of plans breaks the village" (
  seed: u32,
  choices: List<(u16, u16, u16, u16, plan.Sharing)>,
) {
  var now = village.founding()
  for (fences, fodder, presses, dividend, sharing) in choices[..min(choices.size, 60)] {
    budget = Plan { fences, fodder, presses, dividend, sharing }.within(now.chest)
    year = Year(now, budget, weather.luck(seed, now.year, 120))
    expect year.harvest.eaten >= 0 and year.harvest.pressed >= 0 and year.harvest.sold_raw >= 0
    expect 0 <= year.harvest.fed <= 100
    now = year.end
  }
}
