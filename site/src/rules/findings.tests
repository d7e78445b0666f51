import ./example
import ./game_box { GameBox }
import ./model
import ./need { Need, Quantity }
import ./parts { Deck, Design }
import ./sample { coin_of, drawn_game, game_with, hex_tile, in_six_colors, with_parts, workers }

pub fn findings_of(project: Project) -> List<Finding> { check(project, printing.jobs(project)) }

// Each finding's title, detail and remedies, on one line.
pub fn told(project: Project) -> List<Text> {
  findings_of(project).map(
    finding => (
      [finding.title, finding.detail] + finding.remedies.map(remedy => remedy.label)
    ).join(" | ")
  )
}

test "the example has a blocker, two short lists and a spill" {
  expect told(example.harbor_lights()) == [
    "Harbor board won't fit in the box | It folds to 420 × 280 mm and 8 mm thick, but the box is 290 × 290 × 70 mm inside. | Fold it in six | Use the Long box",
    "Coins: your list runs out with 5 players | It has 58, but the rules need up to 70, so that's what is ordered. | List 70",
    "Ships: your list is short for 5 colors | It has 22, but it takes 55 to have 11 of each color, so that's what is ordered. | List 55",
    "2 extra cards cost a whole sheet | Poker cards, 300 gsm ivory core: the other 108 would take 2 sheets. Your list has spares that no player count needs. | Order 90 Voyage cards",
  ]
}

test "a spill that the rules need has no remedy" {
  expect told(with_parts([(:deck(Deck {}), 55)])) == [
    "1 extra card costs a whole sheet | Poker cards, 300 gsm ivory core: the other 54 would take 1 sheet. Trim the rules, or put the empty space to use.",
  ]
}

test "a deck that only solo play used is pointed out once solo play goes" {
  var project = example.harbor_lights()
  project.players = need.Players { fewest: 2, most: 4 }
  expect told(project).has(
    "Solo rival deck: not used with 2–4 players | Your list still has 18, so that's what is ordered. | Remove it"
  )
}

test "a list is short for the colors until it has a set in each, and the neutral pieces" {
  expect told(game_with(Part { ..workers(), listed: 30 })) == [
    "Workers: your list is short for 4 colors | It has 30, but it takes 31 to have 7 of each color, and 3 neutral, so that's what is ordered. | List 31",
  ]
  expect told(game_with(Part { ..workers(), listed: each(31, 32) })).is_empty()
}

test "with more colors than players, a list needs a set in each of those too" {
  expect told(in_six_colors(Part { ..workers(), listed: 44 })) == [
    "Workers: your list is short for 6 colors | It has 44, but it takes 45 to have 7 of each color, and 3 neutral, so that's what is ordered. | List 45",
  ]
  expect told(in_six_colors(Part { ..workers(), listed: each(45, 46) })).is_empty()
}

test "the most that a solo game can need, in twelve colors, still fits on the list" {
  part = Part { ..workers(), need: Need { shared: 999, per_player: 999 }, listed: 0 }
  solo = Project {
    ..game_with(part),
    players: need.Players { fewest: 1, most: 1 },
    color_count: 12,
  }

  expect told(solo)[0].ends_with(" | List 12,987")
}

test "a part in colors that isn't used says what its list is rounded up to" {
  expect told(game_with(Part { ..workers(), need: Need {}, listed: 10 })) == [
    "Workers: not used with 2–4 players | Your list still has 10, so 12 are ordered, to have the same number in every color. | Remove it",
  ]
}

data Entry { design: Design, needed: u8, listed: u8? }

test "every remedy puts right what it's offered for" (entries: [Entry], box: GameBox) {
  few = entries[..min(entries.size, 4)]
  var project = Project {
    ..with_parts(few.map(entry => (entry.design, need.Amount(entry.needed)))),
    box,
  }

  for i, entry in few {
    project.parts[i].listed = entry.listed.map(count => need.Quantity(count))
  }

  for finding in findings_of(project) {
    for remedy in finding.remedies {
      var fixed = copy project
      remedy.fix.apply(edit fixed)
      if finding.severity == :saving {
        expect sheets_in(fixed) == sheets_in(project) - 1
      } else {
        expect not findings_of(fixed).any(other => other.id == finding.id)
      }
    }
  }
}

pub fn sheets_in(project: Project) -> Int {
  printing.jobs(project).sum(job => job.layout.sheet_count)
}

// The number that follows some words in a note.
fn number_after(words: Str, text: Str) -> Text {
  (_, some(rest)) = text.cut_text(words) else panic("the note has those words")
  rest.cut(' ').0.replace(",", "")
}

// The game as it is once the designer has taken the pieces on a job's last sheet out of it.
fn without_last_sheet(job: Job, project: Project) -> Project {
  extra = job.layout.spots_on(job.layout.sheet_count - 1).map(spot => job.layout.part_at(spot))
  var trimmed = Project { ..project, parts: project.parts.filter(part => job.has_part(part.id)) }
  for edit part in trimmed.parts {
    part.listed = Quantity(part.ordered(project.lineup()) - extra.count(id => id == part.id))
    (part.need, part.is_in_colors) = (Need {}, false)
  }

  trimmed
}

test "the other pieces do take the sheets that the note says, if they're laid out alone" (
  seed: u64,
) {
  project = drawn_game(seed)
  for job in printing.jobs(project) {
    note = check_spill(job, project) else continue
    said = [number_after("the other ", note.detail), number_after("would take ", note.detail)]
    trimmed = without_last_sheet(job, project)
    expect model.figures(trimmed).jobs.map(row => row[1..]) == [said]
    expect printing.jobs(trimmed).map(it => ["{it.layout.spots.size}", "{it.layout.sheet_count}"])
      == [said]
  }
}

test "the note counts the coins in the rows' ends among the others" {
  // A thousand tiles fill 62 punchboards and half of one, and 550 coins fill the gaps. One tile is
  // spare.
  var project = with_parts([(hex_tile, 999), (coin_of(20), 551)])
  project.parts[0].listed = 1000
  expect told(project).last()
    == "1 extra token costs a whole punchboard | Tokens, 2 mm punchboard: the other 1,550 would take 63 punchboards. Your list has spares that no player count needs. | Order 999 Part 1"
}

test "dropping spares saves a sheet, and leaves what the rules need and the other jobs" (
  seed: u64,
) {
  project = drawn_game(seed)
  for job in printing.jobs(project) {
    remedy = check_spill(job, project)?.remedies.first() else continue
    var fixed = copy project
    remedy.fix.apply(edit fixed)

    // One piece of each color may be more than a sheet holds.
    if project.parts.any(part => part.is_in_colors and not fixed.parts.has(part)) {
      expect sheets_in(fixed) < sheets_in(project)
    } else {
      expect sheets_in(fixed) == sheets_in(project) - 1
    }

    for i, part in project.parts {
      if fixed.parts[i] == part { continue }
      listed = fixed.parts[i].listed else panic("a cut lists a number")
      expect job.has_part(part.id) and fixed.parts[i] == Part { ..part, listed }
      expect part.needed(project.lineup()) <= listed < part.ordered(project.lineup())
    }
  }
}
