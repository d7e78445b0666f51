import ../example
import ../findings { told }
import ../need { Need, Players }
import ../sample { game_with, in_six_colors, workers }

test "a deck that only solo play used is pointed out once solo play goes" {
  var project = example.harbor_lights()
  project.players = Players { fewest: 2, most: 4 }
  expect told(project).has(
    "Solo rival deck: not used with 2–4 players | Your list still has 18, so that's what is ordered. | Remove it"
  )
}

test "a list is short for the colors until it has a set in each, and the neutral pieces" {
  expect told(game_with(Part { ..workers(), listed: 30 })) == [
    "Workers: your list is short for 4 colors | It has 30, but it takes 31 to have 7 of each color, and 3 neutral, so that's what is ordered. | List 31",
  ]
  expect told(game_with(Part { ..workers(), listed: each(31, 32) })).is_empty()
}

test "with more colors than players, a list needs a set in every color" {
  expect told(in_six_colors(Part { ..workers(), listed: 44 })) == [
    "Workers: your list is short for 6 colors | It has 44, but it takes 45 to have 7 of each color, and 3 neutral, so that's what is ordered. | List 45",
  ]
  expect told(in_six_colors(Part { ..workers(), listed: each(45, 46) })).is_empty()
}

test "the most that a solo game can need, in twelve colors, still fits on the list" {
  part = Part { ..workers(), need: Need { shared: 999, per_player: 999 }, listed: 0 }
  solo = Project { ..game_with(part), players: Players { fewest: 1, most: 1 }, color_count: 12 }

  expect told(solo)[0].ends_with(" | List 12,987")
}

test "a part in colors that isn't used says what its list is rounded up to" {
  expect told(game_with(Part { ..workers(), need: Need {}, listed: 10 })) == [
    "Workers: not used with 2–4 players | Your list still has 10, so 12 are ordered, to have the same number in every color. | Remove it",
  ]
}
