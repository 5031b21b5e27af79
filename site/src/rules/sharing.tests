test "an amount is shared in proportion" {
  expect share(600, [100, 300, 800]) == [50, 150, 400]
  expect share(1200, [100, 300, 800]) == [100, 300, 800]
}

test "odd cents go to the largest remainders, wherever they are in the list" {
  // The exact shares are 1.43, 2.86 and 5.71.
  expect share(10, [10, 20, 40]) == [1, 3, 6]
  expect share(10, [40, 10, 20]) == [6, 1, 3]
}

test "a tie goes to the first, and never to a weight of nothing" {
  expect share(100, [0, 500, 500, 500]) == [0, 34, 33, 33]
}

test "the largest amounts don't overflow" {
  most = 99_999_999_999
  expect share(most, [most, most]) == [50_000_000_000, 49_999_999_999]
}
