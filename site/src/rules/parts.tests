// The claims take the numbers in the tables on trust, so these set each beside its label.

import ./wording

test "each fold leaves the pile that its name says" {
  boards = Fold.all.map(fold => Board { width: 600, height: 1200, fold })
  expect boards.map(board => (board.fold.label, board.folded().width, board.folded().height)) == [
    ("Not folded", 1200, 600),
    ("Folded in half", 600, 600),
    ("Folded in three", 400, 600),
    ("Folded in four", 600, 300),
    ("Folded in six", 400, 300),
    ("Folded in eight", 300, 300),
  ]
  expect boards.map(board => board.folded_microns()) == [2000, 4000, 6000, 8000, 12_000, 16_000]
}

test "each thickness is what its label says" {
  for thickness in Thickness.all {
    expect wording.millimeters(thickness.microns) == thickness.label
  }
}

test "a hexagon of 84 mm is under 97 mm from point to point" {
  expect Tokens { shape: :hexagon, width: 84 }.outline().height == 97
}
