test "while the throne is empty, the front runner's column comes first" {
  expect candidates(Court().after(:press(60))) == (0, 5)
}
