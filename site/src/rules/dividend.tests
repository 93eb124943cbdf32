expect divide(100, [1, 1, 1]) == [33, 33, 34]
expect divide(10, [1, 0, 2, 0]) == [3, 0, 7, 0]
expect divide(0, [4, 5]) == [0, 0]

test "if nobody has a claim, everyone gets the same" { expect divide(7, [0, 0]) == [3, 4] }

test "every dirham is paid out" (sum: u32, first: u8, others: List<u8>) {
  weights = ([first] + others).map(weight => Size(weight))
  expect divide(sum, weights).sum() == sum
}
