const herders = Household { family: :amghar, goats: 30, savings: 30_000 }
const pressers = Household { family: :assafou, goats: 0, savings: -3000 }

test "fifteen families start with 150 goats and 30 pairs of hands" {
  households = founding_households()
  expect households.size == 15
  expect households.sum(household => household.goats) == 150
  expect households.sum(household => Int(household.family.hands)) == 30
}

test "each family has three heads, and no two hand over in the same year" {
  expect [12, 13, 36, 37].map(year => Family.amghar.head(year).name)
    == ["Lahcen", "Yidir", "Yidir", "Tilila"]

  for year in 1..60 {
    expect Family.all.count(family => family.head(year) != family.head(year + 1)) <= 1
  }
}

test "each way of sharing favors someone else" {
  both = [herders, pressers]
  expect dividends(both, Plan { dividend: 1100, sharing: :equally }) == [550, 550]
  expect dividends(both, Plan { dividend: 1100, sharing: :by_goats }) == [1100, 0]
  expect dividends(both, Plan { dividend: 1100, sharing: :by_hands }) == [0, 1100]
  expect dividends(both, Plan { dividend: 1100, sharing: :by_need }) == [100, 1000]
}

test "a herd follows its feed, up to the size of the fold" {
  expect [100, 95, 94, 80, 60].map(fed => herders.herd_after(fed)) == [33, 33, 30, 30, 24]
  expect Household { ..herders, goats: 41 }.herd_after(100) == 42
  expect pressers.herd_after(100) == 0
}

test "debt makes a household impatient, frugal and eager for cash" {
  expect (herders.worry(1), herders.patience(), herders.living_costs()) == (:herd, 100, 7900)
  expect (pressers.worry(1), pressers.patience(), pressers.living_costs())
    == (:ready_money, 40, 3200)
}

test "need falls by one for each 600 dh a mouth, in savings or in goats" {
  // The Assafous have five mouths.
  savings: List<Int> = [-9000, 2999, 3000, 26_999, 27_000, 90_000]
  expect savings.map(saved => Household { ..pressers, savings: saved }.need())
    == [10, 10, 9, 2, 1, 1]
  expect Household { ..pressers, goats: 20 }.need() == 7
}

test "once all the goats have died, sharing by goats is sharing equally" {
  goatless = [Household { ..herders, goats: 0 }, pressers]
  expect dividends(goatless, Plan { dividend: 1001, sharing: :by_goats }) == [500, 501]
}
