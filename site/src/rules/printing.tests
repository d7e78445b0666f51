import ./example
import ./game_box
import ./parts { Board, Tokens }
import ./sample { with_parts }

fn sheet_counts(project: Project) -> List<Int> { jobs(project).map(job => job.layout.sheet_count) }

test "the example takes five jobs" {
  found = jobs(example.harbor_lights())
  expect found.map(job => job.layout.spots.size) == [110, 70, 139, 1, 5]
  expect found.map(job => job.layout.sheet_count) == [3, 1, 3, 1, 1]
}

test "decks share sheets only if their size and stock are the same" {
  poker = Design.deck(Deck {})
  expect sheet_counts(with_parts([(poker, 30), (:deck(Deck { width: 88, height: 63 }), 24)])) == [1]
  expect sheet_counts(with_parts([(poker, 30), (poker, 25)])) == [2]
  expect sheet_counts(with_parts([(poker, 30), (:deck(Deck { stock: :black_core }), 1)])) == [1, 1]
  expect sheet_counts(with_parts([(poker, 30), (:deck(Deck { width: 62 }), 1)])) == [1, 1]
}

test "a smaller box has smaller punchboards" {
  // A coin with its bleed is 26 mm across, so 269 mm holds ten and 174 mm holds six.
  var project = with_parts([(:tokens(Tokens {}), 100)])
  expect sheet_counts(project) == [1]
  project.box = game_box.StockBox.small_square.inside()
  expect sheet_counts(project) == [3]
}

test "a part that's oversized, unprinted or not ordered makes no job" {
  project =
    with_parts([(:board(Board { width: 999 }), 1), (:bits(parts.Bits {}), 9), (:deck(Deck {}), 0)])
  expect jobs(project).is_empty()
  expect project.parts.map(part => is_oversized(part, project)) == [true, false, false]
  expect sheet_counts(with_parts([(:board(Board { width: 998 }), 1)])) == [1]
}
