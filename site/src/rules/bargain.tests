import ./family { Family }
import ./plan { Sharing, founding_plan }
import ./pledge { Pledges }
import ./steward { only_to, play_well }

const one_fence_short = Plan { ..founding_plan, fences: 1500, fodder: 4000, dividend: 11_000 }

fn winner(now: Village, draft: Plan) -> Family? {
  won = try cheapest_win(now, draft)
  Family.all.first_where(family => won.pledge(Int(family)) == won.pledged())
}

test "of the households that ask the same, the poorest is chosen, and then the first" {
  var now = village.founding()
  expect Family.all.filter(family => {
    refusal(now, one_fence_short.with_pledges(only_to(family, 100))) is none
  }) == [:idbella, :azenkd, :oubaha, :tamri, :igider]

  expect winner(now, one_fence_short) == :tamri

  // The Tamris have 2,000 dh and five goats, and the Igiders have three goats.
  now.households[12].savings = 3200
  expect winner(now, one_fence_short) == :tamri
  now.households[12].savings = 3199
  expect winner(now, one_fence_short) == :igider
}

test "a win may take the chest's last dirham, and no more" {
  // Last year's plan is the same with either chest.
  now = Village { ..village.founding(), chest: 18_600 }
  expect cheapest_win(now, one_fence_short)?.cost() == 18_600
  expect cheapest_win(Village { ..now, chest: 18_599 }, one_fence_short) is none
}

test "after year 56, only a budget that passes as it is can win" {
  fence = Plan { ..founding_plan, fences: 1500 }
  expect cheapest_win(Village { ..village.founding(), year: 56 }, fence) is not none
  late = Village { ..village.founding(), year: 57 }
  expect cheapest_win(late, fence) is none
  expect cheapest_win(late, founding_plan.with_pledges([100; 15])) == founding_plan
}

// The least that each household has to be pledged, if the pledges come to `total`.
fn least_pledges(now: Village, lines: Plan, total: Yearly) -> List<Int> {
  polls = Family.all[..2].map(other => poll(now, lines.with_pledges(only_to(other, total))))
  List.filled_by(15, i => {
    gain = polls[if i == 0 { 1 } else { 0 }][i].gain()
    times = if now.households[i].worry(now.year) == :ready_money { 2 } else { 1 }
    var least = 0
    while gain + times * least < 0 { least += 100 }
    least
  })
}

// Tries each total in turn, and at the first that's enough, every group of eight.
fn slow_win(now: Village, lines: Plan) -> Plan? {
  room = max(now.chest - now.due(), 0) - lines.total()
  for total in 0..=(if now.year > 56 { min(room, 0) } else { room }) by 100 {
    least = least_pledges(now, lines, total)
    if least.sorted()[..8].sum() > total { continue }

    var best: (List<(Int, Int)>, Pledges)? = none
    for bits in 0..32_768 {
      if u16(bits).count_ones() != 8 { continue }
      group = List.filled_by(15, i => i).filter(i => (bits >> i) & 1 == 1)
      if group.sum(i => least[i]) != total { continue }

      var pledges = no_pledges
      for i in group { pledges[i] = least[i] }
      favor = group.map(i => (now.households[i].fortune(), i)).sorted()
      if best is some((other, _)) and other < favor { continue }
      best = (favor, pledges)
    }

    return lines.with_pledges((best else panic("no group costs the total")).1)
  }

  none
}

type Steps = Int where 0 <= it <= 6

test "the search finds what trying everything does" (
  seed: u32,
  years: Steps,
  steps: (Steps, Steps, Steps, Steps),
  sharing: Sharing,
  means: [(Steps, Steps); 15],
) {
  set_time_limit(120s)

  // Some households are in debt, some have equal fortunes, and some are owed money.
  var now = play_well(seed, years).now
  for i, (wealth, owed) in means {
    now.households[i].savings = (wealth - 1) * 3000
    now.households[i].owed.arrears = owed * 37
  }

  lines = Plan {
    fences: steps.0 / 2 * 1500,
    fodder: steps.1 * 1000,
    presses: steps.2 * 500,
    dividend: steps.3 * 2000,
    sharing,
  }

  expect cheapest_win(now, lines.with_pledges([200; 15])) == slow_win(now, lines)
}
