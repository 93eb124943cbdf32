expect Scale([72, 16]) == Scale { low: 0, high: 80, step: 20 }
expect Scale([-1200, 9000]) == Scale { low: -2000, high: 10_000, step: 2000 }
expect Scale([]) == Scale { low: 0, high: 1, step: 1 }

test "a scale holds every value, in no more than seven steps" (values: List<i32>) {
  scale = Scale(values.map(value => Int(value)))
  expect values.all(value => scale.low <= value <= scale.high)
  expect 1 <= (scale.high - scale.low) / scale.step <= 7
}
