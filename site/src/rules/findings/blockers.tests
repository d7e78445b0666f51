import random
import ../findings { findings_of, sheets_in, told }
import ../fixes { Fix }
import ../game_box { GameBox }
import ../parts { Board }
import ../project { BoardSheet }
import ../sample { with_parts }

test "a board that folds into the box is at most one fix from a price, if any sheet holds it" (
  seed: u64,
) {
  var rng = random.new(seed)
  for _ in 0..20 {
    (margin, bleed) = (3 + rng.below(28), 1 + rng.below(10))
    edges = 2 * (margin + bleed)

    // Each side is often within a millimeter of what one of the sheets holds.
    width = [720, 1020, 1420, 200 + rng.below(1200)][rng.below(4)] - edges + rng.below(3) - 1
    height = [720, 1020, 1420, 200 + rng.below(1200)][rng.below(4)] - edges + rng.below(3) - 1
    var project = Project {
      ..with_parts([(:board(Board { width, height, fold: :eighths }), 1)]),
      margin,
      bleed,
      box: GameBox { length: 700, width: 700, depth: 70 },
    }

    if not project.box.holds(project.parts[0].design) { continue }
    (long, short) = (max(width, height) + edges, min(width, height) + edges)
    (fits_standard, fits_large) = (long <= 1020 and short <= 720, long <= 1420 and short <= 1020)
    expect (finishing.finish(project) is not none) == fits_standard

    remedies = findings_of(project).flat_map(finding => finding.remedies)
    expect remedies.size == if fits_large and not fits_standard { 1 } else { 0 }
    for remedy in remedies { remedy.fix.apply(edit project) }
    expect (finishing.finish(project) is not none) == fits_large
  }
}

test "the large sheet is offered up to the last millimeter that it holds" {
  box = GameBox { length: 510, width: 360, depth: 70 }
  var largest = Project {
    ..with_parts([(:board(Board { width: 1398, height: 998, fold: :eighths }), 1)]),
    box,
  }

  expect told(largest) == [
    "Part 1 won't fit on a sheet | One piece is 1398 × 998 mm. The sheet is 1020 × 720 mm, and margin and bleed take 11 mm from each edge. | Use the large sheet",
  ]
  Fix.use_large_sheet.apply(edit largest)
  expect told(largest).is_empty() and sheets_in(largest) == 1

  too_long = with_parts([(:board(Board { width: 1399, height: 998, fold: :eighths }), 1)])
  for board_sheet in BoardSheet.all {
    expect findings_of(Project { ..too_long, box, board_sheet })
        .map(it => (it.title[..], it.remedies.size))
      == [("Part 1 won't fit on a sheet", 0)]
  }
}
