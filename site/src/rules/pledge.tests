import ./plan { Plan, founding_plan }
import ./steward { only_to }
import ./village { Village }
import ./vote { refusal }
import ./weather
import ./year { Year }

expect pay([300, 0, 100], 400) == [300, 0, 100]
expect pay([300, 0, 100], 399) == [299, 0, 100]
expect pay([100, 100, 100], 200) == [66, 67, 67]
expect pay([300, 0, 100], 0) == [0, 0, 0]
expect pay([0, 0], 0) == [0, 0]

fn lived(now: Village, budget: Plan) -> Year { Year(now, budget, weather.luck(3, now.year, 120)) }

test "a pledge is paid five times, and a later one runs beside it" {
  var now = village.founding(), paid = List<Int>(), owed = List<Int>()
  for yearly in [300, 0, 100, 0, 0, 0, 0, 0] {
    year = lived(now, Plan {}.with_pledges(only_to(:amghar, yearly)))
    paid.push(year.accounts[0].pledges)
    owed.push(year.end.owed())
    now = year.end
  }

  expect paid == [300, 300, 400, 400, 400, 100, 100, 0]
  expect owed == [1200, 900, 1000, 600, 200, 100, 0, 0]
}

test "a payment goes from the chest to savings, and what's still owed is no part of a fortune" {
  plain = lived(village.founding(), founding_plan)
  sweetened = lived(village.founding(), founding_plan.with_pledges(only_to(:amghar, 700)))
  expect sweetened.end.chest == plain.end.chest - 700
  expect sweetened.end.households[0].fortune() == plain.end.households[0].fortune() + 700
  expect sweetened.end.households[1..] == plain.end.households[1..]
  expect sweetened.accounts[0].dividend == plain.accounts[0].dividend
}

test "a budget has to fit in what earlier pledges leave, and last year's is cut to that" {
  var now = lived(village.founding(), founding_plan.with_pledges(only_to(:amghar, 700))).end
  now.chest = 18_700
  expect now.standing_plan() == founding_plan
  expect refusal(now, founding_plan.with_pledges(only_to(:amghar, 100))) == :too_dear(100)
  now.chest = 18_699
  expect now.standing_plan() == Plan { ..founding_plan, dividend: 13_500 }
  now.chest = 699
  expect now.standing_plan() == Plan {} and refusal(now, Plan {}) is none
  expect refusal(now, Plan { fodder: 500 }) == :too_dear(500)
}

test "year 56 is the last in which to pledge" {
  budget = founding_plan.with_pledges([100; 15])
  expect refusal(Village { ..village.founding(), year: 56 }, budget) != :too_late_to_pledge
  expect refusal(Village { ..village.founding(), year: 57 }, budget) == :too_late_to_pledge
}

// The model keeps a calendar of what falls due to each household, and puts off what isn't paid.
// Each year's chest is drawn too, so that it's often short.
test "the payments follow a calendar of what was pledged" (years: List<(u16, [u8; 15])>) {
  var now = village.founding()
  var calendar = List.filled(15, List.filled(65, 0))
  for at, (chest, wishes) in years[..min(years.size, 20)] {
    now.chest = chest
    dues = calendar.map(own => Size(own[at]))
    var paid = dues.map(due => Int(due))
    if paid.sum() > chest { paid = dividend.divide(chest, dues) }

    var left = chest - paid.sum(), pledges = no_pledges
    for i, wish in wishes {
      yearly = min(Int(wish), left / 100) * 100
      pledges[i] = yearly
      left -= yearly
      paid[i] += yearly
      for later in at..at + 5 { calendar[i][later] += yearly }
      calendar[i][at + 1] += calendar[i][at] - paid[i]
    }

    expect refusal(now, now.standing_plan()) is none
    year = lived(now, Plan {}.with_pledges(pledges))
    expect year.accounts.map(account => account.pledges) == paid
    expect year.end.chest == left + year.harvest.income()
    expect year.end.households.map(home => home.owed.total())
      == calendar.map(own => own[at + 1..].sum())
    now = year.end
  }
}
