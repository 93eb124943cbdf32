import ./game { Game }
import ./plan { Line }
import ./steward { play_on_pledges, play_well }

const mine = Plan { fences: 3000, fodder: 4000, presses: 2000, dividend: 10_000, sharing: :by_need }

test "a later year keeps the sharing, and makes no pledge" {
  now = Village { ..village.founding(), last_plan: mine }
  expect next_budget(now, mine.with_pledges([100; 15])) == mine
}

test "lines that just fit are whole, and a dirham less costs the largest a step" {
  (chest, expected): (Size, Plan) =
    each((19_000, mine), (18_999, Plan { ..mine, dividend: 9500 }), (0, Plan { sharing: :by_need }))

  expect next_budget(Village { ..village.founding(), chest, last_plan: mine }, mine) == expected
}

test "a fence that was cut stays cut while the assembly is against it" {
  fenced = Plan { ..plan.founding_plan, fences: 1500 }
  expect refusal(village.founding(), fenced) == some(:outvoted(4))
  expect next_budget(village.founding(), fenced) == plan.founding_plan
}

test "a run from any year of a game goes its full length, and never above its lines" {
  set_time_limit(120s)
  whole = if each(true, false) { play_well(3, 60) } else { play_on_pledges(3) }
  var before = Game(3), cuts = 0
  for first in whole.plans() {
    expect before.propose(first)
    var played = copy before
    for _ in 0..min(4, 60 - before.years.size) {
      expect played.propose(next_budget(played.now, first))
      spent = played.now.last_plan
      expect Line.all.all(line => spent.amount(line) <= first.amount(line))
      expect spent.sharing == first.sharing and spent.pledges is none
      if spent.total() < first.total() { cuts += 1 }
    }
  }

  expect cuts >= 20
}
