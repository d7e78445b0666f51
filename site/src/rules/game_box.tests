import ./parts { Bits, Deck, Tokens }

const classic = GameBox { length: 310, width: 220, depth: 65 }

fn board(width: parts.Length, height: parts.Length, fold: Fold) -> Design {
  :board(Board { width, height, fold })
}

test "a board fits up to the last millimeter, whichever way it was measured" {
  expect classic.holds(board(620, 440, :quarters)) and classic.holds(board(440, 620, :quarters))
  expect not classic.holds(board(621, 440, :quarters))
  expect not classic.holds(board(620, 441, :quarters))
}

test "a folded board may be turned to fit" {
  // This folds to 200 by 300.
  expect classic.holds(board(400, 300, :halves))
  expect not classic.holds(board(442, 300, :halves))
}

test "a board that folds too thick for the box doesn't fit" {
  thick = Design.board(Board { width: 400, height: 200, fold: :eighths, thickness: :chunky })
  expect GameBox { ..classic, depth: 24 }.holds(thick)
  expect not GameBox { ..classic, depth: 23 }.holds(thick)
}

test "the simplest fold that fits is found, if there is one" {
  expect classic.simplest_fold(Board { width: 300, height: 200 }) == Fold.flat
  expect classic.simplest_fold(Board { width: 900, height: 430 }) == Fold.sixths
  expect classic.simplest_fold(Board { width: 900, height: 900 }) is none
}

test "cards, tokens and bits have to fit too" {
  tiny = GameBox { length: 90, width: 65, depth: 15 }
  expect tiny.holds(:deck(Deck {})) and not tiny.holds(:deck(Deck { width: 66 }))
  expect tiny.holds(:bits(Bits { size: 15 })) and not tiny.holds(:bits(Bits { size: 16 }))
  expect not tiny.holds(:tokens(Tokens { width: 66 }))
}

expect Tokens { shape: :hexagon, width: 52 }.outline() == Outline { width: 52, height: 61 }

expect Tokens { shape: :round, width: 30, height: 10 }.outline()
  == Outline { width: 30, height: 30 }
