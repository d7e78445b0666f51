import ../findings { sheets_in, told }
import ../model
import ../need { Need, Quantity }
import ../parts { Deck, Part }
import ../sample { coin_of, drawn_game, hex_tile, with_parts }

test "a spill that the rules need has no remedy" {
  expect told(with_parts([(:deck(Deck {}), 55)])) == [
    "1 extra card costs a whole sheet | Poker cards, 300 gsm ivory core: the other 54 would take 1 sheet. Trim the rules, or put the empty space to use.",
  ]
}

// The number that follows some words in a note.
fn number_after(words: Str, text: Str) -> Text {
  (_, some(rest)) = text.cut_text(words) else panic("the note has those words")
  rest.cut(' ').0.replace(",", "")
}

// The game as it is once the designer has taken the pieces on a job's last sheet out of it.
fn without_last_sheet(job: Job, project: Project) -> Project {
  extra = job.layout.spots_on(job.layout.sheet_count - 1).map(spot => job.layout.part_at(spot))
  var trimmed = Project { ..project, parts: project.parts.filter(part => job.has_part(part.id)) }
  for edit part in trimmed.parts {
    part.listed = Quantity(part.ordered(project.lineup()) - extra.count(id => id == part.id))
    (part.need, part.is_in_colors) = (Need {}, false)
  }

  trimmed
}

test "the other pieces do take the sheets that the note says, if they're laid out alone" (
  seed: u64,
) {
  project = drawn_game(seed)
  for job in printing.jobs(project) {
    note = check_spill(job, project) else continue
    said = [number_after("the other ", note.detail), number_after("would take ", note.detail)]
    trimmed = without_last_sheet(job, project)
    expect model.figures(trimmed).jobs.map(row => row[1..]) == [said]
    expect printing.jobs(trimmed).map(it => ["{it.layout.spots.size}", "{it.layout.sheet_count}"])
      == [said]
  }
}

test "a note about extra tokens counts the coins in the rows' ends among the others" {
  // A thousand tiles fill 62 punchboards and half of one, and 550 coins fill the gaps. One tile is
  // spare.
  var project = with_parts([(hex_tile, 999), (coin_of(20), 551)])
  project.parts[0].listed = 1000
  expect told(project).last()
    == "1 extra token costs a whole punchboard | Tokens, 2 mm punchboard: the other 1,550 would take 63 punchboards. Your list has spares that no player count needs. | Order 999 Part 1"
}

test "dropping spares saves a sheet, and leaves what the rules need and the other jobs" (
  seed: u64,
) {
  project = drawn_game(seed)
  for job in printing.jobs(project) {
    remedy = check_spill(job, project)?.remedies.first() else continue
    var fixed = copy project
    remedy.fix.apply(edit fixed)

    // One piece of each color may be more than a sheet holds.
    if project.parts.any(part => part.is_in_colors and not fixed.parts.has(part)) {
      expect sheets_in(fixed) < sheets_in(project)
    } else {
      expect sheets_in(fixed) == sheets_in(project) - 1
    }

    for i, part in project.parts {
      if fixed.parts[i] == part { continue }
      listed = fixed.parts[i].listed else panic("a cut lists a number")
      expect job.has_part(part.id) and fixed.parts[i] == Part { ..part, listed }
      expect part.needed(project.lineup()) <= listed < part.ordered(project.lineup())
    }
  }
}
