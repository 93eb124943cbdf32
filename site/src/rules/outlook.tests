expect [0, 10, 50, 100].map(survival) == [100, 59, 3, 0]

test "the Ouhmads' outlook under the founding plan, worked by hand" {
  start = village.founding()
  forecast = Forecast(start, plan.founding_plan)
  outlook = Outlook(start, forecast, 1)

  // Browse for 132 goats and 8 rations feed the 150 goats to 93%, or to 53% in a drought. That
  // would kill 5 of their 22, and drought is their worry.
  expect outlook.of(:herd) == 7365
  expect outlook.of(:drought) == -2 * ((7920 - 4197 + 5 * 600) / 5)

  // They have one pair of hands in thirty, and with 12,000 saved, the future counts 90%.
  expect (outlook.of(:wages), outlook.of(:presses)) == (300, 810)
  expect (outlook.of(:seedlings), outlook.of(:dividend)) == (0, 933)
}

test "a fence round seven bare spots means more to a family that can wait" {
  start = village.founding()
  forecast = Forecast(start, Plan { fences: 1500 })
  expect [0, 3, 14].map(i => Outlook(start, forecast, i).of(:seedlings)) == [175, 350, 89]
}

test "presses promise no work beyond the fruit that's gathered" {
  start = Village { ..village.founding(), press_capacity: 5000 }
  forecast = Forecast(start, Plan { presses: 9000 })
  expect forecast.pressed_later == forecast.harvest.gathered()
}
