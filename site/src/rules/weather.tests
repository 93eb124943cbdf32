test "droughts go from one year in ten to one in four" {
  rolls = List.filled_by(100, roll => roll)
  expect rolls.count(roll => rain_for(roll, 1) == :drought) == 10
  expect rolls.count(roll => rain_for(roll, 60) == :drought) == 25
}

test "a seed repeats its luck, and each year has its own" (seed: u32) {
  expect luck(seed, 7, 120) == luck(seed, 7, 120)
  expect luck(seed, 7, 120) != luck(seed, 8, 120)
}
