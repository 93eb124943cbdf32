import ./plan { Line, Sharing }
import ./steward { play_well }

test "a proposal that's voted down changes nothing" {
  var game = Game(1)
  expect not game.propose(Plan { ..plan.founding_plan, fences: 1500 })
  expect game.history() == [village.founding()]
}

test "last year's plan carries a game to its end, and no further" {
  var game = Game(each(1, 2, 3))
  for _ in 0..60 { expect game.propose(game.now.standing_plan()) }
  expect game.is_over() and game.history().size == 61
  expect not game.propose(game.now.standing_plan())
}

test "a game is rebuilt from its seed and its plans" {
  game = play_well(5, 20)
  expect replay(5, game.years.map(year => year.plan)) == game
}

test "a replay stops at a plan that couldn't have passed" {
  expect replay(1, [
    plan.founding_plan,
    Plan { dividend: 9_000_000 },
    plan.founding_plan,
  ]).years.size == 1
}

test "the unchanged game is what a player gets by changing nothing" {
  expect replay(3, List.filled(8, plan.founding_plan)).history() == unchanged_game(3).history()[..9]

  // The chest first runs short after some twenty years.
  var idle = Game(3)
  for _ in 0..60 { expect idle.propose(idle.now.standing_plan()) }
  expect unchanged_game(3) == idle
}

test "fences add no bearing tree for fifteen years" {
  (fenced, unfenced) = (play_well(3, 16).history(), unchanged_game(3).history())
  for year in 0..=15 {
    expect fenced[year].grove.bearing() == unfenced[year].grove.bearing()
  }

  expect fenced[16].grove.bearing() > unfenced[16].grove.bearing()
}

// The proofs say nothing of a call that panics, so this takes the village to its extremes: no
// goats, no presses, idle presses, deep debt and a hoard.
test "last year's plan passes without a panic, through sixty years of lopsided budgets" {
  set_time_limit(120s)
  funded = Line.all.filter(_ => each(true, false))
  var now = village.founding()
  for passed in 0..60 {
    expect refusal(now, now.standing_plan()) is none
    var budget = Plan { sharing: Sharing.all[passed % 4] }
    for line in funded { budget.set(line, now.chest / funded.size) }
    expect vote.poll(now, budget).all(ballot => ballot.is_yes() or ballot.reason() is not none)
    now = Year(now, budget, weather.luck(7, now.year, spot_count)).end
  }
}
