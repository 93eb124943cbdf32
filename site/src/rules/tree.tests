fn aged(age: Size) -> Tree { Tree { age, lifespan: 130 } }

test "the crop follows a tree's age and the rain" {
  ages: List<Size> = [0, 14, 15, 29, 30, 99, 100]
  expect ages.map(age => aged(age).fruit(:fair)) == [0, 0, 12, 12, 22, 22, 14]
  expect Rain.all.map(rain => aged(50).fruit(rain)) == [11, 17, 22, 28]
}

test "goats can kill a tree of four, but not one of five" {
  expect a_year_later(aged(4), :fair, 60, 59) is none
  expect a_year_later(aged(4), :fair, 60, 60) == aged(5)
  expect a_year_later(aged(5), :fair, 100, 0) == aged(6)
}

test "seedlings come up more readily after rain" {
  expect a_year_later(none, :good, 0, 40) == aged(0)
  expect a_year_later(none, :fair, 0, 40) is none
}

expect a_year_later(aged(130), :good, 0, 99) is none
