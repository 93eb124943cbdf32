import ./rules/game
import ./rules/plan { Plan, founding_plan }
import ./rules/tree { Tree }
import ./rules/village
import ./rules/weather { Luck }

test "a hard year's losses are all told" {
  var start = village.founding()
  start.grove.spots.fill(none)
  for spot, age in [2, 3, 14, 130, 130, 130] {
    start.grove.spots[spot] = Tree { age, lifespan: 130 }
  }

  // There is browse for 34 of the 150 goats, or 22%, so each herd loses 58%, rounded down.
  year = Year(
    start,
    Plan {},
    Luck { rain: :drought, rolls: List.filled_by(120, spot => if spot < 116 { 50 } else { 0 }) },
  )
  expect of_grove(year) == [
    "4 seedlings came up.",
    "Goats killed 2 seedlings.",
    "1 tree reached maturity.",
    "3 old trees died.",
    "{16 + 12 + 10 + 8 + 7 + 6 + 5 + 4 + 4 + 3 + 2 + 2 + 1} goats starved.",
  ]

  expect of_families(year) == ["Newly in debt: Bounit, Boulahri, Tamri, Assafou."]
}

test "the years that a run cut are listed as they'd be spoken" {
  expect of_run(Setbacks {}).is_empty()
  expect of_run(Setbacks { cut_in: [2] }) == ["The run cut your budget in year 2."]
  expect of_run(Setbacks { cut_in: [2, 3] }) == ["The run cut your budget in years 2 and 3."]
  expect of_run(Setbacks { cut_in: [2, 3, 5] }) == ["The run cut your budget in years 2, 3 and 5."]
  expect of_run(Setbacks { cut_in: [2, 3, 5], refused_in: [3, 5] }) == [
    "The run cut your budget in years 2, 3 and 5.",
    "The assembly refused to restore it in years 3 and 5.",
  ]
}

test "a new head is announced just before their first vote" {
  years = game.replay(3, List.filled(12, founding_plan)).years
  expect of_families(years[11])[0] == "Yidir now speaks for the Amghar family."
}
