import ./parts { Deck, Tokens }
import ./sample { bits_of, cube_of }

const classic = GameBox { length: 310, width: 220, depth: 65 }

fn board(width: parts.Length, height: parts.Length, fold: Fold) -> Design {
  :board(Board { width, height, fold })
}

test "a board fits up to the last millimeter, whichever way it was measured" {
  expect classic.holds(board(620, 440, :quarters)) and classic.holds(board(440, 620, :quarters))
  expect not classic.holds(board(621, 440, :quarters))
  expect not classic.holds(board(620, 441, :quarters))
}

test "a folded board may be turned to fit" {
  // This folds to 200 by 300.
  expect classic.holds(board(400, 300, :halves))
  expect not classic.holds(board(442, 300, :halves))
}

test "a board that folds too thick for the box doesn't fit" {
  thick = Design.board(Board { width: 400, height: 200, fold: :eighths, thickness: :chunky })
  expect GameBox { ..classic, depth: 24 }.holds(thick)
  expect not GameBox { ..classic, depth: 23 }.holds(thick)
}

test "the simplest fold that fits is found, if there is one" {
  expect classic.simplest_fold(Board { width: 300, height: 200 }) == Fold.flat
  expect classic.simplest_fold(Board { width: 900, height: 430 }) == Fold.sixths
  expect classic.simplest_fold(Board { width: 900, height: 900 }) is none
}

test "cards, tokens and bits have to fit the box" {
  tiny = GameBox { length: 90, width: 65, depth: 15 }
  expect tiny.holds(:deck(Deck {})) and not tiny.holds(:deck(Deck { width: 66 }))
  expect tiny.holds(cube_of(15)) and not tiny.holds(cube_of(16))
  expect not tiny.holds(:tokens(Tokens { width: 66 }))
}

test "a bit has to lie flat, in whatever order its sides were entered" {
  (a, b, c) = each((5, 20, 60), (5, 60, 20), (20, 5, 60), (20, 60, 5), (60, 5, 20), (60, 20, 5))
  rod = bits_of(a, b, c)
  expect StockBox.pocket.inside().holds(rod)
  expect GameBox { length: 60, width: 40, depth: 10 }.holds(rod)
  expect GameBox { length: 40, width: 60, depth: 10 }.holds(rod)
  expect not GameBox { length: 59, width: 59, depth: 100 }.holds(rod)
}

test "a bit's middle side has to fit the floor, and its shortest the depth" {
  box = GameBox { length: 60, width: 40, depth: 10 }
  expect box.holds(bits_of(40, 10, 60))
  expect not box.holds(bits_of(41, 10, 60)) and not box.holds(bits_of(40, 11, 60))
}

expect Tokens { shape: :hexagon, width: 52 }.outline() == Outline { width: 52, height: 61 }

expect Tokens { shape: :round, width: 30, height: 10 }.outline()
  == Outline { width: 30, height: 30 }
