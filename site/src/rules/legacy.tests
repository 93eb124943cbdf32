import ./game
import ./steward { play_well }

test "at the start, no hope is met" {
  expect Hope.all.map(hope => hope.progress(village.founding())) == [72, 200, 0]
  expect verdict(village.founding()) == :holding
}

test "the old ways ruin the grove, and a good steward saves it" {
  seed: u32 = each(1, 2, 3, 4)
  expect verdict(game.left_alone(seed).history()[60]) == :bare
  expect Hope.grove.is_met(play_well(seed, 60).now)
}

test "all three hopes can be met, and the verdict notices each that isn't" {
  var end = play_well(3, 60).now
  expect verdict(end) == :golden
  end.households[13].savings = 11_000
  expect verdict(end) == :uneven
  end.press_capacity = 899
  expect verdict(end) == :green
}
