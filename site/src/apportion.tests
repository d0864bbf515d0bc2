test "the votes left over go to the largest remainders" {
  // The exact parts are 3.29, 2.31 and 1.4.
  expect apportion(7, [470, 330, 200]) == [3, 2, 2]
}

test "a tie for the last vote goes to the earlier part" {
  expect apportion(101, [500, 500]) == [51, 50]
}

test "a weight of zero gets nothing, and so does everyone when there's nothing to split" {
  expect apportion(5, [0, 1, 1]) == [0, 3, 2]
  expect apportion(0, [3, 4]) == [0, 0]
}
