import random
import ./example
import ./game_box
import ./need { Amount }
import ./parts { Board, Tokens }
import ./project { CardSheet }
import ./sample { coin_of, hex_tile, poker, with_parts }
import ./spill

fn sheet_counts(project: Project) -> List<Int> { jobs(project).map(job => job.layout.sheet_count) }

test "the example takes five jobs" {
  found = jobs(example.harbor_lights())
  expect found.map(job => job.layout.spots.size) == [110, 70, 139, 1, 5]
  expect found.map(job => job.layout.sheet_count) == [3, 1, 3, 1, 1]
}

test "decks share sheets only if their size and stock are the same" {
  expect sheet_counts(with_parts([(poker, 30), (:deck(Deck { width: 88, height: 63 }), 24)])) == [1]
  expect sheet_counts(with_parts([(poker, 30), (poker, 25)])) == [2]
  expect sheet_counts(with_parts([(poker, 30), (:deck(Deck { stock: :black_core }), 1)])) == [1, 1]
  expect sheet_counts(with_parts([(poker, 30), (:deck(Deck { width: 62 }), 1)])) == [1, 1]
}

test "a smaller box has smaller punchboards" {
  // A coin with its bleed is 26 mm across, so 269 mm holds ten and 174 mm holds six.
  var project = with_parts([(:tokens(Tokens {}), 100)])
  expect sheet_counts(project) == [1]
  project.box = game_box.StockBox.small_square.inside()
  expect sheet_counts(project) == [3]
}

test "a part that's oversized, unprinted or not ordered makes no job" {
  project =
    with_parts([(:board(Board { width: 999 }), 1), (:bits(parts.Bits {}), 9), (:deck(Deck {}), 0)])
  expect jobs(project).is_empty()
  expect project.parts.map(part => is_oversized(part, project)) == [true, false, false]
  expect sheet_counts(with_parts([(:board(Board { width: 998 }), 1)])) == [1]
}

// How many pieces are on each sheet of the first job.
fn pieces_by_sheet(project: Project) -> List<Int> {
  placed = jobs(project)[0].layout
  List.filled_by(placed.sheet_count, number => Int(placed.spots_on(number).size))
}

test "coins go at the ends of the rows of tiles, one above the other" {
  expect pieces_by_sheet(with_parts([(hex_tile, 16), (coin_of(20), 4)])) == [20]
  expect pieces_by_sheet(with_parts([(hex_tile, 16), (coin_of(20), 9)])) == [24, 1]

  placed = jobs(with_parts([(hex_tile, 16), (coin_of(20), 8)]))[0].layout
  expect placed.sheet_count == 1
  expect placed.spots.filter(spot => placed.part_at(spot) == 2).map(spot => (spot.x, spot.y))
    == [11, 37, 78, 104, 145, 171, 212, 238].map(y => (243, y))
}

test "a coin may fit the end of a row exactly" {
  expect pieces_by_sheet(with_parts([(hex_tile, 16), (coin_of(31), 4)])) == [20]
  expect pieces_by_sheet(with_parts([(hex_tile, 16), (coin_of(32), 4)])) == [16, 4]
}

test "coins also go under the last row of an earlier punchboard" {
  square = Design.tokens(Tokens { shape: :rectangle, width: 100, height: 100 })
  expect pieces_by_sheet(with_parts([(square, 8), (coin_of(20), 72)])) == [40, 40]
  expect pieces_by_sheet(with_parts([(square, 8), (coin_of(20), 73)])) == [40, 40, 1]
}

test "small boards go beside a large one" {
  var project = with_parts([
    (:board(Board { width: 600, height: 600 }), 2),
    (:board(Board { width: 290, height: 290, fold: :flat }), 2),
  ])
  project.box = game_box.GameBox { length: 310, width: 310, depth: 70 }
  expect pieces_by_sheet(project) == [3, 1]
  expect spill.spilled(jobs(project)[0].layout).is_empty()
}

test "no deck costs or saves a sheet by the way round that its size was entered" (seed: u64) {
  var rng = random.new(seed)
  for _ in 0..20 {
    (a, b) = (30 + rng.below(140), 30 + rng.below(140))
    var alike = with_parts([])
    alike.card_sheet = CardSheet.all[rng.below(CardSheet.all.size)]
    (alike.margin, alike.bleed) = (3 + rng.below(28), 1 + rng.below(10))
    alike.parts = with_parts(
      List.filled_by(3, _ => (Design.deck(Deck { width: a, height: b }), Amount(1 + rng.below(40))))
    ).parts

    var mixed = copy alike
    for edit part in mixed.parts {
      if rng.below(2) == 0 { part.design = :deck(Deck { width: b, height: a }) }
    }

    expect sheet_counts(mixed) == sheet_counts(alike)
    expect jobs(mixed)[0].layout.spots == jobs(alike)[0].layout.spots
  }
}
