import ./game
import ./steward { play_well }
import ./weather
import ./year { Year }

test "at the start, no hope is met" {
  expect Hope.all.map(hope => hope.progress(village.founding())) == [72, 200, 0]
  expect verdict(village.founding()) == :holding
}

test "changing nothing ruins the grove, and a good steward saves it" {
  seed: u32 = each(1, 2, 3, 4)
  expect verdict(game.unchanged_game(seed).history()[60]) == :bare
  expect Hope.grove.is_met(play_well(seed, 60).now)
}

test "all three hopes can be met, and the verdict notices each that isn't" {
  var end = play_well(3, 60).now
  expect verdict(end) == :golden
  end.households[13].savings = 11_000
  expect verdict(end) == :uneven
  end.press_capacity = 899
  expect verdict(end) == :green
}

// "How to play" says that both can.
test "the last year's rain can change the verdict, and so can a cut to the last budget" {
  dry = play_well(7, 60).years[59]
  luck = weather.luck(7, 60, dry.start.grove.spots.size)
  fair = Year(dry.start, dry.plan, weather.Luck { ..luck, rain: :fair })
  expect dry.rain == :dry
  expect (verdict(dry.end), verdict(fair.end)) == (:uneven, :golden)

  var cut = play_well(31, 59)
  mine = cut.now.last_plan
  expect cut.propose(cut.now.standing_plan()) and Hope.oil.progress(cut.now) == 862
  expect verdict(cut.now) == :green and verdict(Village { ..cut.now, last_plan: mine }) != :green
}
