test "droughts go from one year in ten to one in four" {
  rolls = List.filled_by(100, roll => roll)
  expect rolls.count(roll => rain_for(roll, 1) == :drought) == 10
  expect rolls.count(roll => rain_for(roll, 60) == :drought) == 25
}

test "a seed repeats its luck, and each year has its own" (seed: u32) {
  expect luck(seed, 7, 120) == luck(seed, 7, 120)
  expect luck(seed, 7, 120) != luck(seed, 8, 120)
}

// The saves in golden/ have too few years to notice one roll in a hundred that gives other rain.
// These counts were recorded with them, and if they change, so have players' games.
test "a hundred seeds have the rains that they had when games were saved" {
  rains = List.filled_by(100 * 60, n => luck(u32(n / 60), n % 60 + 1, 120).rain)
  expect Rain.all.map(rain => rains.count(other => other == rain)) == [1029, 1174, 2275, 1522]
}
