import ./need { Amount }
import ./parts { Deck, Design }
import ./sample { poker, with_parts }

fn spill_size(design: Design, count: Amount) -> Int {
  spilled(printing.jobs(with_parts([(design, count)]))[0].layout).size
}

test "up to a sixth of a sheet is a spill, but a lone sheet never is" {
  expect [2, 54, 55, 56, 63, 64, 108, 110].map(count => spill_size(poker, count))
    == [0, 0, 1, 2, 9, 0, 0, 2]
}

test "two extra cards are a spill even if a sheet holds just three" {
  giant = Design.deck(Deck { width: 200, height: 500 })
  expect [3, 4, 5, 6].map(count => spill_size(giant, count)) == [0, 1, 2, 0]
}
