expect split(1000, [3, 1]) == [750, 250]
expect split(100, [1, 1, 1]) == [33, 34, 33]
expect split(1, [0, 5, 0]) == [0, 1, 0]
expect split(0, [2, 7]) == [0, 0]

test "an odd cent goes to the nearer part, wherever it is in the list" {
  expect split(1, [9, 1]) == [1, 0]
  expect split(1, [1, 9]) == [0, 1]
}

test "a large amount is split by large readings, though their product is over 64 bits" {
  expect split(1_000_000_00, [92_233_719_908]) == [1_000_000_00]
  expect split(1_000_000_00, [2_000_000_000_000, 1_000_000_000_000]) == [666_666_67, 333_333_33]
}

test "a part of an amount is rounded to the nearest cent, on either side of zero" {
  expect prorate(100, 2, 3) == 67 and prorate(100, -2, 3) == -67 and prorate(100, -1, 3) == -33
  expect prorate(1_000_000_00, -2_000_000_000_000, 3_000_000_000_000) == -666_666_67
}
