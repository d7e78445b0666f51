const two_to_five = Players { fewest: 2, most: 5 }

expect two_to_five.counts() == [2, 3, 4, 5]
expect Players { fewest: 1, most: 1 }.counts() == [1]

test "a need that grows with the players peaks at the most players" {
  coins = Need { shared: 10, per_player: 12 }
  expect two_to_five.counts().map(count => coins.at(count)) == [34, 46, 58, 70]
  expect coins.to_order(two_to_five, none) == 70
}

test "an exception can put the peak in the middle of the range" {
  var ships = Need { per_player: 4 }
  ships.set_exception(3, 25)
  expect ships.to_order(two_to_five, none) == 25
  expect ships.counts_short_of(two_to_five, 16) == [3, 5]
  ships.set_exception(3, none)
  expect ships.to_order(two_to_five, none) == 20
}

test "an exception at an unsupported count is ignored" {
  var rival = Need {}
  rival.set_exception(1, 14)
  expect rival.to_order(two_to_five, none) == 0
  expect rival.to_order(Players { fewest: 1, most: 5 }, none) == 14
}

test "the parts list adds spares, but can't cut the order" {
  coins = Need { shared: 10, per_player: 12 }
  expect coins.to_order(two_to_five, 72) == 72
  expect coins.to_order(two_to_five, 58) == 70
  expect coins.to_order(two_to_five, 0) == 70
}
