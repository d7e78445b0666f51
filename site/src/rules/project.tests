import ./sample { game_with, workers }
import ./wording

test "each print run has the copies that it's saved under" {
  for run in PrintRun.all { expect run.name == "of_{run.copies}" }
}

test "the card sheets have their trade sizes" {
  expect CardSheet.all.map(sheet => "{sheet.label}: {wording.size(sheet.outline)}") == [
    "SRA3 digital: 450 × 320 mm",
    "Card press: 650 × 590 mm",
    "B2 offset: 707 × 500 mm",
    "B1 offset: 1000 × 707 mm",
  ]
}

test "a game comes in its number of colors, but never in fewer than its most players" {
  counts: List<ColorCount?> = [none, 1, 3, 4, 5, 6, 12]
  games = counts.map(color_count => Project { ..game_with(workers()), color_count })
  expect games.map(game => game.colors_in_use().size) == [4, 4, 4, 4, 5, 6, 12]
  expect games.map(game => workers().ordered(game.lineup())) == [31, 31, 31, 31, 38, 45, 87]
}
