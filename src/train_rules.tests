test "a train's vessels are in the batch's order, and not the plant's" {
  expect vessels([2, 2, 0, 3, 3, 3, 1]) == [2, 0, 3, 1]
  expect vessels([1, 1]) == [1]
}
