import ./example
import ./parts { Deck, Tokens }
import ./sample { cube_of, with_parts }

test "the smallest box follows the board's fold" {
  var project = example.harbor_lights()
  expect smallest_box(project) == StockBox.long
  Fix.refold(7, :sixths).apply(edit project)
  expect smallest_box(project) == StockBox.big_square
  expect fit_in(project.box, project) == Fit.fits(70_000 - 51_980)
}

test "a box can be too shallow, or too small for a punchboard with a token on it" {
  pocket = StockBox.pocket.inside()
  expect fit_in(pocket, with_parts([(:deck(Deck {}), 110)])) == Fit.fits(35_000 - 34_100 - 720)
  expect fit_in(pocket, with_parts([(:deck(Deck {}), 111)])) == Fit.too_shallow
  expect fit_in(pocket, with_parts([(:tokens(Tokens { width: 69 }), 1)])) == Fit.too_small
}

test "a fix for a part that has gone changes nothing" {
  var project = example.harbor_lights()
  for fix in [Fix.refold(99, :flat), :remove(99), :relist([Listing { part_id: 99, listed: 1 }])] {
    fix.apply(edit project)
  }

  expect project == example.harbor_lights()
}

test "a deeper box needn't allow for a deck that it could hold whole" {
  mini = parts.Design.deck(Deck { width: 44, height: 67 })
  var project = with_parts([(mini, 34), (cube_of(5), 1)])
  project.box = GameBox { length: 90, width: 80, depth: 10 }

  // The halves and the bag on top are 11 mm with the rulebook, and at that depth it's still halved.
  expect enough_depth(project) == 11
}

test "a deeper box allows for a piece that only then goes in" {
  var project = with_parts([(:tokens(Tokens {}), 600), (cube_of(13), 1)])
  project.box.depth = 12
  expect enough_depth(project) == 26
}
