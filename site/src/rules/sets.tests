import ./sample { workers }

const two_to_four = Players { fewest: 2, most: 4 }
const in_four = Lineup { players: two_to_four, colors: 4 }

test "the largest share is a set, even if fewer players have it" {
  var ships = Need { per_player: 4 }
  ships.set_exception(2, 22)
  totals = [(1, 5), (1, 6), (3, 5)].map(((fewest, most)) => {
    players = Players { fewest, most }
    needed(ships, players).total(players.most)
  })

  expect totals == [55, 66, 20]
}

test "a share is rounded up, once the neutral pieces are set aside" {
  expect needed(workers().need, two_to_four) == Split { each_color: 7, neutral: 3 }
}

test "no more are neutral than some supported count needs" {
  var need = Need { shared: 10, per_player: 1 }
  need.set_exception(2, 4)
  need.set_exception(3, 6)
  expect needed(need, Players { fewest: 2, most: 3 }) == Split { each_color: 0, neutral: 6 }
  expect needed(need, two_to_four) == Split { each_color: 1, neutral: 10 }
}

test "a longer list is rounded up, and its spares are never neutral" {
  splits = [0, 30, 31, 32, 35, 36, 15_000].map(
    listed => to_order(workers().need, in_four, Quantity(listed))
  )
  expect splits.map(split => split.total(4)) == [31, 31, 31, 35, 35, 39, 15_003]
  expect splits.all(split => split.neutral == 3)
}
