import ../findings { findings_of, told }
import ../game_box { GameBox }
import ../parts { Board, Tokens }
import ../sample { with_parts }

test "a board that only just fits is a warning" {
  severities = [576, 577, 580, 581].map(
    width => findings_of(with_parts([(:board(Board { width }), 1)]))
      .map(finding => finding.severity)
  )
  expect severities == [[], [:warning], [:warning], [:blocker]]
}

test "a box that's too shallow is a warning" {
  project = Project {
    ..with_parts([(:tokens(Tokens {}), 600)]),
    box: GameBox { length: 290, width: 290, depth: 12 },
  }

  expect told(project) == [
    "The lid may not close | Packed, the game is about 12.8 mm high, which is 0.8 mm more than the box holds. | Make it 13 mm deep | Use the Small square box",
  ]
  expect told(Project { ..project, rulebook_pages: 0 }).is_empty()
}
